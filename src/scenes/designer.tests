// An instructor makes patterns in the page.
import test_tabs { BrowserTab, css }
import server/scenarios { TestClient, wait }
import ../../share/cloth { Cloth }
import ../../share/design { Design }
import ../helpers/accounts { invited, signed_in }
import ../helpers/screens { square, ticks }
import ../helpers/steps { designs, published }
import ../helpers/weaves { twill }
import ../main { play }
import ../patterns

with scenarios, test_tabs

// Opens the designer on a blank grid of three threads and two rows.
fn small_grid(instructor: TestClient) -> BrowserTab {
  tab = instructor.open_tab("/")
  tab.click("New pattern")
  tab.type("Threads", "3")
  tab.type("Rows", "2")
  tab.type("Name", "Cord")
  tab
}

test "the grid that's ticked is the one that's saved, and its fewest shafts are shown" {
  play(() => {
    admin = signed_in("admin")
    tab = small_grid(admin)
    expect tab.texts(css(".facts strong")) == ["Fewest shafts: 1"]
    for name in [square(1, 1), square(3, 1), square(3, 2), square(3, 2)] { tab.click(name) }
    expect tab.is_visible("In real cloth, 1 thread would never be woven in.")
    tab.click(square(2, 2))
    expect tab.texts(css(".facts strong")) == ["Fewest shafts: 2"]

    tab.type("Dye", "moss")
    tab.click("Save as a draft")
    expect tab.texts(css("h1 .badge")) == ["Draft"]
    expect designs(admin)
      == [Design { title: "Cord", dye: :moss, cloth: Cloth.drawn(["#.#", ".#."]) }]
  })
}

test "a drag ticks every square that it crosses, and one Undo takes it back" {
  play(() => {
    tab = small_grid(signed_in("admin"))
    ticked = css(".squares [aria-pressed=true]")
    tab.point_at(square(1, 2), 5.0, 5.0)
    tab.pointer_down()
    for thread in 2..=3 { tab.point_at(square(thread, 2), 5.0, 5.0) }
    tab.pointer_up()
    tab.hover(square(3, 1))
    expect tab.count(ticked) == 3
    tab.click("Undo")
    expect tab.count(ticked) == 0
    tab.click("Redo")
    expect tab.count(ticked) == 3
  })
}

test "a flick along a row ticks every square of it, and one Undo takes them back" {
  play(() => {
    tab = signed_in("admin").open_tab("/patterns/new")
    tab.point_at(square(1, 1), 5.0, 5.0)
    tab.pointer_down()
    tab.point_at(square(8, 1), 5.0, 5.0)
    tab.pointer_up()
    expect ticks(tab, ".paper", 8) == ["########"] + List<Text>.filled(7, "........")
    tab.click("Undo")
    expect ticks(tab, ".paper", 8) == List<Text>.filled(8, "........")
  })
}

test "the grid works from the keyboard, and with its tools" {
  play(() => {
    admin = signed_in("admin")
    tab = small_grid(admin)
    tab.focus(square(1, 1))
    for key in ["space", "right", "down", "down", "space", "right", "space", "ctrl+z"] {
      tab.press(key)
    }

    tab.click("Mirror")
    tab.click("Save as a draft")
    expect designs(admin)[0].cloth == Cloth.drawn(["#....#", ".#..#.", ".#..#.", "#....#"])
  })
}

test "a pattern needs a name, and its ticks outlast that mistake and a reload" {
  play(() => {
    admin = signed_in("admin")
    tab = small_grid(admin)
    tab.click(square(2, 1))
    tab.type("Name", " ")
    tab.click("Save as a draft")
    expect tab.is_visible("Enter a name of up to 60 characters.")
    wait(2s)
    tab.reload()
    tab.type("Name", "Cord")
    tab.click("Save as a draft")
    expect designs(admin).map(design => design.cloth) == [Cloth.drawn([".#.", "..."])]
  })
}

test "a pattern can be edited, and a copy leaves the original alone" {
  play(() => {
    admin = signed_in("admin")
    tab = admin.open_tab("/patterns/{published(admin, twill())}")
    tab.click("Edit")
    tab.click(square(3, 1))
    tab.click("Save")
    tab.click("More actions")
    tab.click("Make a copy")
    tab.click("Invert")
    tab.click("Save as a draft")
    expect designs(admin).map(design => design.cloth)
      == [Cloth.drawn(["####", ".##.", "#.##"]), Cloth.drawn(["....", "#..#", ".#.."])]
  })
}

fn make_a_copy(tab: BrowserTab, title: Str) {
  for target in ["Patterns", title, "More actions", "Make a copy"] { tab.click(target) }
}

test "a copy opens with no notice, and an unsaved new pattern waits" {
  play(() => {
    admin = signed_in("admin")
    admin.send(Server.patterns.load_samples())
    satin = copy designs(admin)[4]
    tab = admin.open_tab("/")
    tab.click("New pattern")
    tab.type("Name", "Half done")
    wait(2s)

    make_a_copy(tab, "Satin")
    wait(2s)
    expect not tab.screen().contains("put back") and not tab.screen().contains("Half done")
    expect Cloth.drawn(ticks(tab, ".paper", 10).map(row => row[..])) == satin.cloth
    tab.click("Save as a draft")
    expect designs(admin)[8..] == [satin]

    tab.click("Patterns")
    tab.click("New pattern")
    expect tab.value("Name") == "Half done"
  })
}

table Form   | title: Str {
  new        | ""
  twill_copy | "Twill"
  serge_copy | "Serge"
  twill_edit | "Twill"
  serge_edit | "Serge"
}

fn open_form(tab: BrowserTab, form: Form) {
  match form {
    :new => for target in ["Patterns", "New pattern"] { tab.click(target) }
    :twill_copy | :serge_copy => make_a_copy(tab, form.title)
    :twill_edit | :serge_edit => for target in ["Patterns", form.title, "Edit"] {
      tab.click(target)
    }
  }

  wait(2s)
}

test "what's left unsaved in any of the designer's forms waits there, and troubles no other" {
  set_time_limit(2m)
  play(() => {
    admin = signed_in("admin")
    for title in ["Twill", "Serge"] { _ = published(admin, twill(title)) }
    (tab, left) = (admin.open_tab("/"), each(Form.new, Form.twill_copy, Form.twill_edit))
    others = Form.all.filter(form => form != left)
    untroubled = others.map(form => {
      open_form(tab, form)
      tab.texts(css("main"))
    })

    open_form(tab, left)
    tab.type("Name", "Half done")
    tab.click(square(3, 1))
    wait(2s)
    for at, form in others {
      open_form(tab, form)
      expect tab.texts(css("main")) == untroubled[at] and tab.value("Name") == form.title
      tab.type("Name", "Second thoughts")
      tab.click("Cancel")
    }

    open_form(tab, left)
    expect tab.value("Name") == "Half done"
      and tab.attribute(square(3, 1), "aria-pressed") == "true"
  })
}

test "an apprentice isn't offered the designer, and is refused at its address" {
  play(() => {
    (ann, id) = (invited("ann"), published(signed_in("admin"), twill()))
    tab = ann.open_tab("/")
    expect not tab.is_visible("New pattern")
    tab.visit("/patterns/{each("new", "{id}/edit", "{id}/copy")}")
    expect tab.texts(css("h1")) == ["You don't have permission to do that."]
  })
}
