import test_tabs { BrowserTab, css }
import server/scenarios { anonymous, checkpoint, kill, start, wait }
import ./account
import ./helpers/accounts { accept, code_from, id_of, invited, mailed_code, signed_in }
import ./main { play }
import ./people
import ./reset
import ./roles { Role }

// Returns the code in their link.
fn invite_by_form(office: BrowserTab, name: Str) -> Text {
  since = checkpoint()
  office.type("Their name", name)
  office.type("Their email", "{name}@example.com")
  office.click("Invite")
  mailed_code(name, since)
}

test "an admin invites an instructor, demotes them, and disables them" with scenarios, test_tabs {
  play(() => {
    office = signed_in("admin").open_tab("/account")
    office.click("People")
    office.type("Their role", "instructor")
    accept(invite_by_form(office, "ann"))

    ann = signed_in("ann")
    expect ann.send(Server.people.list()).size == 2
    office.click("Change ann@example.com")
    office.click("Make apprentice")
    expect ann.send(Server.people.list()) fails e and e.kind is :forbidden
    office.click("Change ann@example.com")
    office.click("Disable")
    expect ann.send(Server.people.list()) fails e and e.kind is :signed_out
  })
}

test "a withdrawn link stays dead when its address is invited again" with scenarios, test_tabs {
  play(() => {
    office = signed_in("admin").open_tab("/people")
    first_code = invite_by_form(office, "cy")
    expect office.texts(css(".list small"))[1..] == ["cy@example.com · apprentice, invited"]
    for label in ["Change cy@example.com", "Withdraw the invitation"] { office.click(label) }
    expect office.texts(css(".list small")) == ["admin@example.com · admin"]

    second_code = invite_by_form(office, "cy")
    expect accept(first_code) fails e and e.message == "This link has been used or has expired."
    accept(second_code)
    expect signed_in("cy").send(Server.account.my_name()) == "cy"
  })
}

test "instructors can't give a role, or change their equals or an admin" with scenarios {
  play(() => {
    (ann, _) = (invited("ann", :instructor), invited("bo", :instructor))
    inviting = Server.people.invite("cy", "cy@example.com", :instructor)
    expect ann.send(inviting) fails e and e.kind is :forbidden
    for person in ann.send(Server.people.list()) {
      expect ann.send(Server.people.set_disabled(person.id, true)) fails e and e.kind is :forbidden
    }
  })
}

test "an admin can disable another, even the first, but not themselves" with scenarios {
  play(() => {
    (ann, first) = (invited("ann", :admin), signed_in("admin"))
    ann_id = id_of(first, "ann")
    ann.send(Server.people.set_disabled(id_of(ann, "admin"), true))
    expect first.send(Server.people.list()) fails e and e.kind is :signed_out
    expect ann.send(Server.people.set_disabled(ann_id, true)) fails e and e.kind is :forbidden
  })
}

test "disabling or demoting an admin withdraws the invitations that they were the last to send"
    with scenarios {
  play(() => {
    (admin, ida) = (signed_in("admin"), invited("ida", :admin))
    ida_id = id_of(admin, "ida")
    jo_code = code_from(ida, "jo", :admin)
    accept(code_from(ida, "kit", :apprentice))
    _ = code_from(ida, "lu", :apprentice)
    lu_code = code_from(admin, "lu", :apprentice)
    if each(false, true) {
      kill()
      start([])
    }

    if each(true, false) {
      for is_disabled in [true, false] {
        admin.send(Server.people.set_disabled(ida_id, is_disabled))
      }
    } else {
      for role in [Role.instructor, Role.admin] { admin.send(Server.people.set_role(ida_id, role)) }
    }

    expect accept(jo_code) fails e and e.message == "This link has been used or has expired."
    wait(11m)  // Nobody is sent a second link sooner.
    since = checkpoint()
    anonymous().send(Server.reset.send_link("jo@example.com"))
    wait(1m)
    expect since.outgoing_calls("MAIL").is_empty()
    expect admin.send(Server.people.list()).map(it => it.name) == ["Admin", "ida", "kit", "lu"]

    accept(lu_code)
    for name in ["kit", "lu"] {
      expect signed_in(name).send(Server.account.my_name()) == name
    }
  })
}
