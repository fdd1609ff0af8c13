// An instructor signs out with patterns that aren't saved. test/shared_computer.py reads what a
// real browser then holds.
import test_server
import test_tabs { BrowserTab, open_tab, role }
import server/scenarios { wait }
import ../helpers/accounts { invited, sign_in_by_form }
import ../helpers/steps { published }
import ../helpers/weaves { twill }
import ../main { play }

with scenarios, test_tabs

const square = "Thread 3 on top in row 1"

// Each form's name, and whether the square is ticked.
fn contents(tab: BrowserTab, forms: [Text]) -> List<(Text, Bool)> {
  forms.map(path => {
    tab.visit(path)
    (tab.value("Name"), tab.attribute(square, "aria-pressed") == "true")
  })
}

test "Sign out asks before it erases unsaved patterns, and only then" {
  play(() => {
    (id, tab) = (published(invited("ida", :instructor), twill()), open_tab("/"))
    forms: List<Text> = ["/patterns/new", "/patterns/{id}/copy", "/patterns/{id}/edit"]
    sign_in_by_form(tab, "ida", "a-password")
    for at, path in forms {
      tab.visit(path)
      tab.press_in(square, "enter")
      if at == 0 {
        tab.type("Name", "Secret final")
        tab.click("Test piece")
      }
    }

    tab.click("Sign out")
    expect tab.has_text(role(:dialog), "3 unsaved patterns")
    tab.click("Stay signed in")
    expect contents(tab, forms) == [("Secret final", true), ("Twill", true), ("Twill", true)]

    for label in ["Sign out", "Erase and sign out"] { tab.click(label) }
    sign_in_by_form(tab, "ida", "a-password")
    expect contents(tab, forms) == [("", false), ("Twill", false), ("Twill", false)]
    tab.click("Sign out")
    expect tab.is_visible("Welcome")
  })
}

test "Sign out doesn't ask about a pattern that was saved, canceled or put back as it was" {
  play(() => {
    (id, tab) = (published(invited("ida", :instructor), twill()), open_tab("/"))
    sign_in_by_form(tab, "ida", "a-password")
    (form, save) =
      each(("new", "Save as a draft"), ("{id}/copy", "Save as a draft"), ("{id}/edit", "Save"))
    tab.visit("/patterns/{form}")
    tab.press_in(square, "enter")
    ending = each(save, "Cancel", "Undo")
    if ending == save { tab.type("Name", "Serge") }
    tab.click(ending)
    tab.click("Sign out")
    expect tab.is_visible("Welcome")
  })
}

test "a save that fails before the sign-out, or during it, leaves nothing behind" {
  play(() => {
    (id, tab) = (published(invited("ida", :instructor), twill()), open_tab("/"))
    sign_in_by_form(tab, "ida", "a-password")
    (form, save) = each(("new", "Save as a draft"), ("{id}/edit", "Save"))
    tab.visit("/patterns/{form}")
    tab.type("Name", "Secret final")
    expect not tab.stored_keys(:unsent).is_empty()
    tab.set_network(each(:offline, :lost_request(test_server.every_time)))
    tab.click(save)
    wait(each(10s, 1m))
    for label in ["Sign out", "Erase and sign out"] { tab.click(label) }
    wait(1m)

    tab.set_network(:ok)
    tab.visit("/")
    sign_in_by_form(tab, "ida", "a-password")
    expect tab.stored_keys(:unsent).is_empty()
  })
}
