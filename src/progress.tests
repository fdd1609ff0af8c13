import calls { Edit }
import test_tabs { css }
import server/scenarios { TestClient }
import ./feedback
import ./helpers/accounts { id_of, invited, signed_in }
import ./helpers/screens { table_rows }
import ./helpers/steps { handing_in, plain_weave_id, published }
import ./helpers/weaves {
  plain_weave, plain_weave_on, twill, twill_lean, twill_miss, twill_other_miss, twill_wasteful,
}
import ./main { play }
import ./patterns
import ./people

with scenarios, test_tabs

// Ann earns extra credit at Twill and then does worse, and passes Serge. Bo passes Twill, and has
// failed twice at Serge. Cy hasn't begun, nobody has tried Denim, and Tweed is a draft.
fn a_week_in(admin: TestClient) {
  ids = ["Twill", "Serge", "Denim"].map(title => published(admin, twill(title)))
  _ = admin.send(Server.patterns.add(twill("Tweed")))
  (ann, bo, _) = (invited("ann"), invited("bo"), invited("cy"))
  for setup in [twill_wasteful(), twill_lean(), twill_wasteful(), twill_miss()] {
    _ = ann.send(handing_in(ids[0], twill(), setup))
  }

  _ = ann.send(handing_in(ids[1], twill(), twill_wasteful()))
  _ = bo.send(handing_in(ids[0], twill(), twill_wasteful()))
  for setup in [twill_miss(), twill_other_miss()] {
    _ = bo.send(handing_in(ids[1], twill(), setup))
  }

  _ = admin.send(Server.feedback.write(ids[1], id_of(admin, "bo"), 2, Edit.of("", "More shafts.")))
  _ = admin.send(Server.feedback.write(ids[0], id_of(admin, "ann"), 1, Edit.of("", "Fewer.")))
}

test "an apprentice's cards show their own best result, and any feedback that's waiting" {
  play(() => {
    a_week_in(signed_in("admin"))
    (ann, bo) = (signed_in("ann").open_tab("/"), signed_in("bo").open_tab("/"))
    expect ann.is_visible("2 of 3 passed, 1 with extra credit")
    expect ann.texts(css(".standing > *"))
      == ["Extra credit", "3 shafts", "Feedback", "Passed", "4 shafts", "Not handed in"]
    expect bo.is_visible("1 of 3 passed, 0 with extra credit")
    expect bo.texts(css(".standing > *"))
      == ["Passed", "4 shafts", "Still trying", "2 attempts", "Feedback", "Not handed in"]
    expect ann.attribute(css("progress"), "value") == "2"
      and ann.attribute(css("progress"), "max") == "3"

    // The pattern's own screen works the result out for itself, and Ann's last attempt was a miss.
    ann.click("Twill")
    expect ann.texts(css("h1 .badge")) == ["Extra credit"]
  })
}

test "an instructor's cards count apprentices, and not attempts" {
  play(() => {
    admin = signed_in("admin")
    a_week_in(admin)
    expect admin.open_tab("/").texts(css(".pass-count, .standing > *")) == [
      "2 of 3 have passed",
      "1 with extra credit",
      "1 of 3 has passed",
      "1 still trying",
      "0 of 3 have passed",
    ]
  })
}

test "the class table has each current apprentice's best attempt at each published pattern" {
  play(() => {
    admin = signed_in("admin")
    tab = admin.open_tab("/class")
    expect tab.has_text(css("main"), "No apprentices have joined yet.")
    a_week_in(admin)
    _ = invited("di")
    admin.send(Server.people.set_disabled(id_of(admin, "di"), true))
    admin.send(Server.people.invite("ed", "ed@example.com", :apprentice))
    tab.reload()

    expect tab.texts(css("thead th"))
      == ["Apprentice", "Passed", "Extra credit", "Test pieces passed", "Twill", "Serge", "Denim"]
    expect table_rows(tab, 7) == [
      "ann ann@example.com | 2 | 1 | 0 | 3 shafts after a pass | 4 shafts | –",
      "bo bo@example.com | 1 | 0 | 0 | 4 shafts | 2 attempts | –",
      "cy cy@example.com | 0 | 0 | 0 | – | – | –",
    ]
    tab.click("Extra credit, 3 shafts")
    expect tab.has_text(css("hgroup"), "Attempt 2 of 4")
    tab.back()
    tab.click("2 attempts")
    expect tab.has_text(css("hgroup"), "Attempt 2 of 2")
    tab.back()
    expect tab.name_of(css("tbody tr:first-child a.success")) == "Passed, 4 shafts"

    expect signed_in("ann").open_tab("/class").texts(css("h1"))
      == ["You don't have permission to do that."]
  })
}

test "the class table marks just the results that came after a pass, and counts them all the same" {
  play(() => {
    admin = signed_in("admin")
    id = plain_weave_id(admin)
    courses: List<(Str, List<Str>)> = [
      ("ann", ["123456", "121212"]),
      ("bo", ["111111", "121212", "123212"]),
      ("cy", ["123456", "123412"]),
    ]
    for (name, threadings) in courses {
      apprentice = invited(name)
      for threading in threadings {
        _ = apprentice.send(handing_in(id, plain_weave(), plain_weave_on(threading)))
      }
    }

    tab = admin.open_tab("/class")
    expect table_rows(tab, 5) == [
      "ann ann@example.com | 1 | 1 | 0 | 2 shafts after a pass",
      "bo bo@example.com | 1 | 1 | 0 | 2 shafts",
      "cy cy@example.com | 1 | 0 | 0 | 4 shafts after a pass",
    ]
    expect tab.count("Extra credit, 2 shafts") == 2 and tab.count("Passed, 4 shafts") == 1
    expect tab.has_text(css(".legend"), "classmates' setups were open by then")
  })
}
