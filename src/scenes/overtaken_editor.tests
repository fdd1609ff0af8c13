// An editor is overtaken when its pattern is published, started or attempted while it has unsaved
// changes to the grid or the terms.
import test_tabs { BrowserTab, css, role }
import server/scenarios { wait }
import ../../share/cloth { Cloth }
import ../../share/design { Design }
import ../../share/terms { Shafts, Terms }
import ../helpers/accounts { invited, signed_in }
import ../helpers/screens { drawing, square, ticks }
import ../helpers/steps { designs, handing_in, move_to, published, starting }
import ../helpers/weaves { four_shaft_terms, trial, trial_terms, twill, twill_lean, with_its_grid }
import ../main { play }
import ../patterns
import ../sittings

with scenarios, test_tabs

// What the instructor does while Twill's editor is being overtaken.
type Absence =
  | stays
  | reloads
  | leaves_and_loads_it
  | leaves_and_presses_edit
  | leaves_and_goes_back

fn Absence.begin(self, tab: BrowserTab) {
  match self {
    :stays | :reloads => {}
    :leaves_and_loads_it => tab.click("Patterns")
    :leaves_and_presses_edit | :leaves_and_goes_back => tab.click("Class")
  }
}

// The editor is open again after this, and has heard the news.
fn Absence.end(self, tab: BrowserTab, pattern_id: Str) {
  wait(5s)
  match self {
    :stays => {}
    :reloads => tab.reload()
    :leaves_and_loads_it => tab.visit("/patterns/{pattern_id}/edit")
    :leaves_and_presses_edit => for label in ["Patterns", "Twill", "Edit"] { tab.click(label) }
    :leaves_and_goes_back => tab.back()
  }

  wait(2s)
}

const without_terms = "Only a draft's terms can change, and this pattern has been published. Your grid and the rest can be saved without the new terms."
const with_terms = "Only a draft's terms can change, and this pattern has been published. Your grid needs more shafts than its terms give, but it can be saved with yours as a new draft."
const was_started = "Someone has started this test piece, so its grid and terms can't change. For a new version, make a copy."
const while_redrawing = "Someone started a sitting while you were redrawing the grid, so it can't change. Yours is below, and can be saved as a new pattern."

// What's locked, and then the notices and the buttons.
fn editor_shows(tab: BrowserTab) -> List<Text> {
  var shown = List<Text>()
  if tab.count(css(".fixed-grid")) == 1 { shown.push("locked grid") }
  if tab.is_disabled("Test piece") { shown.push("locked terms") }
  shown + tab.texts(css("form :is(.alert, footer button)"))
}

// ## By the first attempt

test "a grid that's being redrawn isn't lost when the first attempt comes in" {
  play(() => {
    admin = signed_in("admin")
    id = published(admin, twill())
    tab = admin.open_tab("/patterns/{id}/edit")
    tab.click("Invert")
    _ = invited("ann").send(handing_in(id, twill(), twill_lean()))
    wait(5s)
    expect drawing(tab, ".fixed-grid", 4) == ["..#.", "#..#", ".#.."]
  })
}

test "a first attempt fixes the grid under an open editor, and a new name is still saved" {
  play(() => {
    admin = signed_in("admin")
    id = published(admin, twill())
    tab = admin.open_tab("/patterns/{id}/edit")
    tab.click("Invert")
    tab.type("Name", "Serge")
    _ = invited("ann").send(handing_in(id, twill(), twill_lean()))
    wait(5s)
    expect tab.has_text(css(".alert"), "so it can't change") and not tab.is_visible("Invert")
    tab.click("Put the old grid back")
    tab.click("Save")
    expect admin.send(Server.patterns.to_edit(id)).design == twill("Serge")
    tab.click("More actions")
    expect tab.texts(css("[role=menuitem]")) == ["Make a copy"]
  })
}

test "whenever the first attempt comes, an edit can be saved, with its grid or without" {
  play(() => {
    admin = signed_in("admin")
    id = published(admin, twill())
    tab = admin.open_tab("/patterns/{id}/edit")
    tab.click("Invert")
    tab.type("Name", "Serge")
    wait(2s)

    absence = each(Absence.stays, Absence.reloads, Absence.leaves_and_loads_it)
    absence.begin(tab)
    _ = invited("ann").send(handing_in(id, twill(), twill_lean()))
    absence.end(tab, id)

    expect tab.has_text(css(".designer .alert"), "while you were redrawing")
    if each(true, false) {
      tab.click("Save as a new draft")
      inverted = Design { title: "Serge", cloth: Cloth.drawn(["..#.", "#..#", ".#.."]) }
      expect designs(admin) == [twill(), inverted] and tab.texts(css("h1 .badge")) == ["Draft"]
    } else {
      tab.click("Put the old grid back")
      expect drawing(tab, ".fixed-grid", 4) == ["##.#", ".##.", "#.##"]
      tab.click("Save")
      expect designs(admin) == [twill("Serge")]
    }

    // Nothing is left over to be saved a second time.
    tab.visit("/patterns/{id}/edit")
    expect tab.value("Name") == designs(admin)[0].title and tab.is_visible("Save")
  })
}

// ## By the first sitting

test "a grid that's being redrawn as someone starts can be saved as a new draft, on new terms" {
  play(() => {
    admin = signed_in("admin")
    id = published(admin, trial())
    tab = admin.open_tab("/patterns/{id}/edit")
    tab.click("Invert")
    invited("ann").send(starting(id, trial_terms))
    wait(5s)
    expect tab.has_text(css(".alert"), "Someone started a sitting while you were redrawing")
    tab.type("Shafts", "8")
    tab.click("Save as a new draft")
    listed = admin.send(Server.patterns.list())
    expect listed[0].design == with_its_grid(trial())
    expect listed[1].design.terms?.shafts == 8 and listed[1].design.cloth != trial().cloth
  })
}

test "a redrawn grid and its raised shafts come back, to be saved as a new draft" {
  play(() => {
    (ida, ann, original) =
      (signed_in("admin"), invited("ann"), Design { ..twill(), terms: four_shaft_terms })
    id = published(ida, original)
    tab = ida.open_tab("/patterns/{id}")
    for label in ["Edit", "Repeat", square(3, 1), square(4, 1)] { tab.click(label) }
    ann.send(starting(id, four_shaft_terms))
    sitting = ann.send(Server.sittings.at_pattern(id))
    wait(5s)
    tab.type("Shafts", "5")
    if each(true, false) {
      tab.reload()
    } else {
      tab.click("Class")
      tab.back()
    }

    tab.click("Save as a new draft")
    cloth = Cloth.drawn(["###.##.#", ".##..##.", "#.###.##", "##.###.#", ".##..##.", "#.###.##"])
    expect designs(ida)
      == [original, Design { ..original, cloth, terms: Terms { ..four_shaft_terms, shafts: 5 } }]
    expect ida.send(Server.patterns.list()).map(it => it.stage) == [:open, :draft]
    expect ann.send(Server.sittings.at_pattern(id)) == sitting
  })
}

test "putting the old grid back leaves the new terms overtaken, and the rest is saved without them" {
  play(() => {
    (ida, original) = (invited("ida", :instructor), Design { ..twill(), terms: four_shaft_terms })
    id = ida.send(Server.patterns.add(original))
    tab = ida.open_tab("/patterns/{id}/edit")
    tab.click("Invert")
    tab.type("Name", "Serge")
    tab.type("Minutes", "45")
    move_to(ida, id, :open)
    invited("ann").send(starting(id, four_shaft_terms))
    wait(5s)
    expect editor_shows(tab)
      == ["locked grid", while_redrawing, "Save as a new draft", "Put the old grid back", "Cancel"]
    tab.click("Put the old grid back")
    expect editor_shows(tab)
      == ["locked grid", without_terms, was_started, "Save without the new terms", "Cancel"]

    tab.click("Save without the new terms")
    expect designs(ida) == [Design { ..original, title: "Serge" }]
    expect ida.send(Server.patterns.get(id)).stage is :open
  })
}

// ## By publishing

test "terms that were being changed as the pattern was published can be put back" {
  play(() => {
    admin = signed_in("admin")
    id = admin.send(Server.patterns.add(trial()))
    tab = admin.open_tab("/patterns/{id}/edit")
    tab.type("Name", "Final")
    tab.type("Minutes", each("45", ""))
    move_to(admin, id, :open)
    wait(5s)
    tab.type("Minutes", "30")
    expect tab.is_disabled("Minutes")
    tab.click("Save")
    expect admin.send(Server.patterns.to_edit(id)).design == Design { ..trial(), title: "Final" }
  })
}

test "a draft's unsaved grid comes back once it's published, and is saved without its new terms" {
  play(() => {
    ida = signed_in("admin")
    id = ida.send(Server.patterns.add(twill()))
    tab = ida.open_tab("/patterns/{id}")
    tab.resize(1366, 768)
    for label in ["Edit", square(3, 1), "Test piece"] { tab.click(label) }
    tab.type("Shafts", "6")
    for label in ["Patterns", "Twill", "Publish", "Edit"] { tab.click(label) }

    expect ticks(tab, ".paper", 4) == ["####", ".##.", "#.##"]
    for target in [css(".paper"), css(".alert", showing: "Only a draft's terms can change")] {
      box = tab.bounding_box(target)
      expect box.y >= 0.0 and box.y + box.height <= 768.0
    }

    tab.click("Save without the new terms")
    expect designs(ida) == [Design { ..twill(), cloth: Cloth.drawn(["####", ".##.", "#.##"]) }]
    expect ida.send(Server.patterns.get(id)).stage is :open
  })
}

test "saving without the new terms still takes a name, and then leaves nothing unsaved" {
  play(() => {
    ida = signed_in("admin")
    id = ida.send(Server.patterns.add(twill()))
    tab = ida.open_tab("/patterns/{id}/edit")
    tab.click("Test piece")
    tab.type("Name", "")
    move_to(ida, id, :open)
    wait(5s)
    tab.click("Save without the new terms")
    expect designs(ida) == [twill()] and tab.count(css(".field-error")) == 1

    tab.type("Name", "Serge")
    tab.click("Save")
    expect designs(ida) == [twill("Serge")] and tab.stored_keys(:unsent).is_empty()
  })
}

// ## By any of those, after any edit to the terms

type TermsEdit = untouched | switched | raised | half_typed | put_back
type Fate = published | closed | begun

// Returns the terms that the form then has, if they're whole.
fn edit_terms(tab: BrowserTab, was: Terms?, change: TermsEdit) -> Terms? {
  if change is :untouched { return was }
  if was is none or change is :switched { tab.press_in("Test piece", "space") }
  if was is not none and change is :switched { return none }

  tab.type("Shafts", "5")
  if change is :put_back {
    if was is some(terms) {
      tab.type("Shafts", "{terms.shafts}")
    } else {
      tab.press_in("Test piece", "space")
    }

    return was
  }

  tab.type(role(:field, "Attempts"), "2")
  tab.type("Minutes", if change is :half_typed { "" } else { "45" })
  Terms { shafts: 5, attempts: 2, minutes: 45 }
}

fn play_fate(shafts: Shafts?, change: TermsEdit, fate: Fate, absence: Absence) {
  play(() => {
    (ida, ann) = (signed_in("admin"), invited("ann"))
    was = Design {
      ..twill(),
      terms: shafts.map(count => Terms { ..four_shaft_terms, shafts: count }),
    }

    id = ida.send(Server.patterns.add(was))
    tab = ida.open_tab("/patterns/{id}/edit")
    tab.press_in(square(1, 2), "enter")
    cloth = Cloth.drawn(["##.#", "###.", "#.##"])  // It needs four shafts.
    terms = edit_terms(tab, was.terms, change)

    absence.begin(tab)
    move_to(ida, id, :open)
    if fate is :closed { move_to(ida, id, :closed) }
    if fate is :begun {
      if was.terms is some(given) { ann.send(starting(id, given)) }
      _ = ann.send(handing_in(id, was, twill_lean()))
    }

    absence.end(tab, id)
    shown = if fate is :begun { drawing(tab, ".fixed-grid", 4) } else { ticks(tab, ".paper", 4) }
    expect shown == ["##.#", "###.", "#.##"] and not tab.screen().contains("couldn't be put back")

    // The grid goes in the pattern if that can take it, and otherwise in a new draft.
    (in_place, as_new) = (Design { ..was, cloth }, Design { ..was, cloth, terms })
    goes_in_place = fate is not :begun and in_place.has_enough_shafts()
    if change is :half_typed and not goes_in_place { tab.type("Minutes", "45") }
    tab.click(css("form .primary"))
    if goes_in_place {
      expect designs(ida) == [in_place]
    } else if as_new.has_enough_shafts() {
      expect designs(ida) == [was, as_new]
    } else {
      expect designs(ida) == [was] and tab.has_text(css("form"), "This grid needs 4 shafts")
    }
  })
}

const all_shafts: List<Shafts?> = [none, 3, 4]

// Every edit is tried at every kind of pattern, and the fates and absences take turns.
test "whatever was done to the terms and becomes of the pattern, the grid comes back and is saved" {
  set_time_limit(5m)
  (change, kind, round) = (each(0..5), each(0..3), each(0..2))
  fate = Fate.all[(change + kind + round) % 3]
  absences: List<Absence> = [:stays, :reloads, :leaves_and_presses_edit, :leaves_and_goes_back]
  absence = absences[(change * 2 + kind + round * 3) % 4]
  play_fate(all_shafts[kind], TermsEdit.all[change], fate, absence)
}

test "a grid that needs the raised shafts of a published test piece is saved as a new draft" {
  play_fate(3, :raised, :published, :reloads)
}

test "one editor goes through each of its states, with their locks, notices and buttons" {
  play(() => {
    (ida, terms) = (signed_in("admin"), Terms { ..four_shaft_terms, shafts: 3 })
    id = ida.send(Server.patterns.add(Design { ..twill(), terms }))
    tab = ida.open_tab("/patterns/{id}/edit")
    tab.type("Shafts", "4")
    expect editor_shows(tab) == ["Save", "Cancel"]

    move_to(ida, id, :open)
    wait(5s)
    expect editor_shows(tab) == [without_terms, "Save without the new terms", "Cancel"]
    tab.press_in(square(1, 2), "enter")  // It now needs four shafts.
    expect editor_shows(tab) == [with_terms, "Save as a new draft", "Cancel"]
    tab.type("Shafts", "3")
    expect editor_shows(tab) == ["locked terms", "Save", "Cancel"]

    invited("ann").send(starting(id, terms))
    wait(5s)
    expect editor_shows(tab)
      == ["locked grid", while_redrawing, "Save as a new draft", "Put the old grid back", "Cancel"]
    tab.type("Shafts", "4")
    tab.click("Put the old grid back")
    expect editor_shows(tab)
      == ["locked grid", without_terms, was_started, "Save without the new terms", "Cancel"]
    tab.type("Shafts", "3")
    expect editor_shows(tab) == ["locked grid", "locked terms", was_started, "Save", "Cancel"]
  })
}
