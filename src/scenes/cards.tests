// The cards say how many of the class have passed. Ann, Bo, Cy and Di work on the classic weaves.
import test_tabs { BrowserTab, css }
import server/scenarios { TestClient, becomes_true, kill, start }
import ../../share/design { Design, Stage }
import ../../share/grading { Grade, leanest_setup }
import ../../share/setup
import ../helpers/accounts { accept, code_from, id_of, invited, sign_in_by_form, signed_in }
import ../helpers/screens { drawing, table_rows }
import ../helpers/steps { handing_in, move_to, published, sat_trial }
import ../helpers/weaves { plain, plain_pass, trial, trial_lean, trial_miss, twill }
import ../main { play }
import ../pass_counts
import ../patterns
import ../people

with scenarios, test_tabs

// Returns the instructor and Di.
fn new_class() -> (TestClient, TestClient) {
  admin = signed_in("admin")
  admin.send(Server.patterns.load_samples())
  for name in ["ann", "bo", "cy"] { _ = invited(name) }
  (admin, invited("di"))
}

fn pattern_id(person: TestClient, title: Str) -> Text {
  listed = person.send(Server.patterns.list())
  copy (listed.first_where(it => it.design.title == title) else panic("not listed")).id
}

// A plain pass has one shaft to spare, which at Satin makes six.
fn earn(name: Str, title: Str, grade: Grade) {
  apprentice = signed_in(name)
  id = pattern_id(apprentice, title)
  cloth = apprentice.send(Server.patterns.get(id)).design.cloth else panic("it's hidden")
  var setup = leanest_setup(cloth)
  if grade is :passed {
    setup.lifts.push(copy cloth.columns[0])
    setup.threading[0] = setup.lifts.size - 1
  } else if grade is :no_match {
    setup.threading.fill(some(0))
  }

  expect apprentice.send(handing_in(id, Design { title, cloth }, setup)).grade == grade
}

fn try_satin(passer: Str = "bo", misser: Str = "cy") {
  earn("ann", "Satin", :passed)
  earn("ann", "Satin", :extra_credit)
  earn(passer, "Satin", :passed)
  earn(misser, "Satin", :no_match)
}

const chosen = css("[aria-pressed=true]")

fn titles(tab: BrowserTab) -> List<Text> { tab.texts(css(".pattern-card h2")) }

// A card's line, and then what's under it.
fn card(tab: BrowserTab, title: Str) -> List<Text> {
  at = titles(tab).find(title) else return ["There's no card."]
  tab.texts(css(".pattern-card:nth-child({at + 1}) :is(.pass-count, .standing > *)"))
}

fn comes_to_say(tab: BrowserTab, title: Str, texts: List<Text>) -> Bool {
  becomes_true(5s, () => card(tab, title) == texts)
}

test "someone who has tried nothing sees how many have passed, whoever they are" {
  play(() => {
    (admin, di) = new_class()
    (passer, misser) = each(("bo", "cy"), ("cy", "bo"))
    try_satin(passer, misser)
    tab = di.open_tab("/")
    expect card(tab, "Satin") == ["2 of 4 have passed", "Not handed in"]
    expect tab.count(css(".pass-count", text: "0 of 4 have passed")) == 7
    expect di.send(Server.pass_counts.list()).all(it => it.breakdown is none)

    desk = admin.open_tab("/")
    expect card(desk, "Satin") == ["2 of 4 have passed", "1 with extra credit", "1 still trying"]
    expect card(desk, "Waffle") == ["0 of 4 have passed"]
  })
}

fn try_three_weaves() {
  try_satin()
  earn("cy", "Waffle", :passed)
  earn("bo", "Even twill", :passed)
}

fn most_passed_first(person: TestClient) -> BrowserTab {
  tab = person.open_tab("/")
  tab.click("Most passed first")
  tab
}

const classics: List<Text> = [
  "Plain weave", "Basket weave", "Even twill", "Herringbone", "Satin", "Goose eye", "Waffle",
  "Twill blocks",
]

test "the most passed come first for whoever chooses that, through a reload and a visit to a loom" {
  play(() => {
    (_, di) = new_class()
    try_three_weaves()
    tab = most_passed_first(di)
    for title in ["Even twill", "Waffle"] { expect card(tab, title)[0] == "1 of 4 has passed" }
    expected: List<Text> = [
      "Satin", "Even twill", "Waffle", "Plain weave", "Basket weave", "Herringbone", "Goose eye",
      "Twill blocks",
    ]
    expect titles(tab) == expected
    tab.reload()
    expect titles(tab) == expected
    tab.click("Satin")
    tab.click("Patterns")
    expect titles(tab) == expected and tab.texts(chosen) == ["Most passed first"]

    // Bo is next at the same device.
    tab.click("Sign out")
    sign_in_by_form(tab, "bo", "a-password")
    expect titles(tab) == classics and tab.texts(chosen) == ["Oldest first"]
  })
}

// Counts the rows of the class table, and the badges in each pattern's column.
fn expect_to_agree_with_the_table(admin: TestClient) {
  (desk, table) = (admin.open_tab("/"), admin.open_tab("/class"))
  for at, title in classics {
    cells: Text = "tbody tr > :nth-child({at + 5})"
    extra_credit = table.count(css("{cells} .gold"))
    passed = extra_credit + table.count(css("{cells} .success"))
    still_trying = table.count(css("{cells} .badge")) - passed
    numbers = card(desk, title).flat_map(text => text.words().list().filter_map(it => it.to_int()))
    expect numbers
      == [passed, table.count(css(cells))] + [extra_credit, still_trying].filter(it => it > 0)
  }
}

test "open cards follow passes and changes to the class, and are the same after a restart" {
  play(() => {
    (admin, di) = new_class()
    try_three_weaves()
    (tab, desk) = (most_passed_first(di), admin.open_tab("/"))

    // Ann's pass comes last, so once it shows, so does all that came before it.
    move_to(admin, pattern_id(admin, "Satin"), :closed)
    code = code_from(admin, "ed", :apprentice)
    earn("ann", "Waffle", :passed)
    expect comes_to_say(tab, "Waffle", ["2 of 4 have passed", "Not handed in"])
    expect card(tab, "Satin")[0] == "2 of 4 have passed"
    expect titles(tab)[..3] == ["Satin", "Waffle", "Even twill"]
    expect_to_agree_with_the_table(admin)
    accept(code)
    expect comes_to_say(tab, "Satin", ["2 of 5 have passed", "Not handed in"])

    admin.send(Server.people.set_disabled(id_of(admin, "ann"), true))
    expect comes_to_say(tab, "Satin", ["1 of 4 has passed", "Not handed in"])
    expect comes_to_say(desk, "Satin", ["1 of 4 has passed", "1 still trying"])
    expect titles(tab)[..3] == ["Even twill", "Satin", "Waffle"]
    expect_to_agree_with_the_table(admin)

    admin.send(Server.people.set_disabled(id_of(admin, "ann"), false))
    admin.send(Server.people.set_role(id_of(admin, "bo"), :instructor))
    expect comes_to_say(tab, "Even twill", ["0 of 4 have passed", "Not handed in"])
    expect card(tab, "Satin")[0] == "1 of 4 has passed"
    expect titles(tab)[..3] == ["Waffle", "Satin", "Plain weave"]
    expect_to_agree_with_the_table(admin)

    before = tab.texts(css(".pattern-card"))
    kill()
    start([])
    tab.reload()
    expect tab.texts(css(".pattern-card")) == before
  })
}

test "someone who is disabled leaves the counts and the class table, while their attempts stay" {
  play(() => {
    (admin, ann, bo) = (signed_in("admin"), invited("ann"), invited("bo"))
    id = published(admin, plain())
    for apprentice in [copy ann, bo] { _ = apprentice.send(handing_in(id, plain(), plain_pass())) }
    admin.send(Server.people.set_disabled(id_of(admin, "bo"), true))

    tab = ann.open_tab("/")
    expect card(tab, "Plain") == ["1 of 1 has passed", "Extra credit", "2 shafts"]
    for label in ["Plain", "Classmates"] { tab.click(label) }
    expect tab.is_visible("bo's setup") and drawing(tab, ".lift_plan", 4) == ["#...", ".#.."]

    desk = admin.open_tab("/")
    expect card(desk, "Plain") == ["1 of 1 has passed", "1 with extra credit"]
    desk.click("Class")
    expect table_rows(desk, 1) == ["ann ann@example.com"]
    desk.click("Attempts")
    expect table_rows(desk, 1) == ["bo bo@example.com", "ann ann@example.com"]
  })
}

test "a draft has no line, and so comes after a newer pattern that nobody has passed" {
  play(() => {
    (admin, di) = new_class()
    try_three_weaves()
    _ = admin.send(Server.patterns.add(twill("Serge")))
    _ = published(admin, twill("Denim"))
    desk = most_passed_first(admin)
    expect titles(desk)[8..] == ["Denim", "Serge"]
    expect card(desk, "Denim") == ["0 of 4 have passed"] and card(desk, "Serge").is_empty()
    desk.click("Oldest first")
    expect titles(desk) == classics + ["Serge", "Denim"]
    expect titles(di.open_tab("/")) == classics + ["Denim"]
  })
}

test "while the class is empty, no card has a line, and both orders are the same" {
  play(() => {
    admin = signed_in("admin")
    admin.send(Server.patterns.load_samples())
    if each(false, true) {
      _ = invited("ann")
      earn("ann", "Satin", :extra_credit)
      admin.send(Server.people.set_disabled(id_of(admin, "ann"), true))
    }

    desk = admin.open_tab("/")
    for choice in ["Most passed first", "Oldest first"] {
      desk.click(choice)
      expect titles(desk) == classics and desk.count(css(".pass-count, .standing > *")) == 0
    }
  })
}

test "for apprentices, a test piece has no line and comes last, until it's released" {
  play(() => {
    admin = signed_in("admin")
    (id, _) = (published(admin, trial()), published(admin, twill()))
    (tab, _) =
      (most_passed_first(sat_trial("ann", id, [trial_lean()])), sat_trial("bo", id, [trial_miss()]))
    _ = sat_trial("cy", id, [])
    expect card(admin.open_tab("/"), "Trial")
      == ["1 of 3 has passed", "1 with extra credit", "1 still trying"]
    expect card(tab, "Trial") == ["Extra credit", "4 shafts"] and titles(tab) == ["Twill", "Trial"]

    for stage in [Stage.closed, Stage.released] { move_to(admin, id, stage) }
    expect comes_to_say(tab, "Trial", ["1 of 3 has passed", "Extra credit", "4 shafts"])
    expect titles(tab) == ["Trial", "Twill"]
  })
}
