import test_tabs { css, open_tab }
import server/scenarios { Reply, anonymous, checkpoint, wait }
import ./helpers/accounts { invited, mailed_code, sign_in_by_form, signed_in }
import ./main { play }
import ./patterns
import ./people
import ./reset

fn post_join(name: Str, code: Text?) -> Reply {
  anonymous().post_call(Server.account.join(name, "{name}@example.com", "a-password", code))
}

test "signing in takes the right password, which its owner can change" with scenarios, test_tabs {
  play(() => {
    (_, tab) = (invited("ann"), open_tab("/"))
    sign_in_by_form(tab, "ann", "a-wrong-one")
    expect tab.is_visible("Those details don't match an account.")
    sign_in_by_form(tab, "ann", "a-password")
    tab.visit("/account")
    tab.type("Current password", "a-password")
    tab.type("New password", "another-password")
    tab.click("Change password")
    expect tab.is_visible("Your password has been changed.")
  })
}

test "asking to join is refused in words, and makes no account" with scenarios {
  play(() => {
    for code in [none, some("")] {
      expect post_join("bo", code).contains("You need an invitation to join.")
    }

    expect anonymous().send(Server.account.sign_in("bo@example.com", "a-password")) fails _
  })
}

test "a visitor can't join, and gets in by an instructor's invitation" with scenarios, test_tabs {
  play(() => {
    ida = invited("ida", :instructor)
    ida.send(Server.patterns.load_samples())
    (tab, since) = (open_tab("/"), checkpoint())
    expect tab.texts(css("button, a")) == ["Sign in", "Forgot your password?"]
    expect tab.is_visible("New here? Ask an instructor to invite you.")

    for code in [none, some("123456")] { expect post_join("ann", code).status() == 403 }
    anonymous().send(Server.reset.send_link("ann@example.com"))
    wait(1m)
    expect since.outgoing_calls("MAIL").is_empty()

    ida.send(Server.people.invite("Ann", "ann@example.com", :apprentice))
    tab.visit("/reset#{mailed_code("ann", since)}")
    tab.type("Password", "her-own-password")
    tab.click("Set password")
    tab.click("Sign in with it")
    sign_in_by_form(tab, "ann", "her-own-password")
    expect tab.count(css(".pattern-card")) == 8
  })
}

test "the first admin can put their own name in place of Admin" with scenarios, test_tabs {
  play(() => {
    admin = signed_in("admin")
    tab = admin.open_tab("/")
    tab.click("Your account")
    tab.type("Your name", "Ida")
    tab.click("Change name")
    expect admin.send(Server.account.my_name()) == "Ida"
  })
}
