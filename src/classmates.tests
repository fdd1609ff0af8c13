import test_tabs { css }
import server/scenarios { TestClient, becomes_true, wait }
import ../share/setup { setup_of }
import ./attempts
import ./helpers/accounts { id_of, invited, signed_in }
import ./helpers/screens { drawing, set_up_twill_pass }
import ./helpers/steps { handing_in, move_to, published }
import ./helpers/weaves { twill, twill_lean, twill_miss, twill_renumbered, twill_wasteful }
import ./main { play }

with scenarios

fn seen_by(person: TestClient, pattern_id: Str) -> List<(Text, Setup)>? {
  person.send(Server.classmates.solutions(pattern_id))?.map(it => (it.apprentice, it.setup))
}

test "only passing that same pattern opens classmates' setups" {
  play(() => {
    (admin, ann, bo) = (signed_in("admin"), invited("ann"), invited("bo"))
    (id, other_id) = (published(admin, twill()), published(admin, twill("Serge")))
    _ = ann.send(handing_in(id, twill(), twill_lean()))
    expect seen_by(bo, id) is none
    _ = bo.send(handing_in(id, twill(), twill_miss()))
    _ = bo.send(handing_in(other_id, twill(), twill_lean()))
    move_to(admin, id, :closed)
    expect seen_by(bo, id) is none

    move_to(admin, id, :open)
    _ = bo.send(handing_in(id, twill(), twill_wasteful()))
    expect seen_by(bo, id) == some([("ann", twill_lean())])
    _ = bo.send(handing_in(id, twill(), twill_miss()))
    expect seen_by(bo, id) == some([("ann", twill_lean())])
  })
}

test "each classmate's best pass is shown, and never an attempt that failed" {
  play(() => {
    admin = signed_in("admin")
    id = published(admin, twill())
    (ann, bo, cy, di) = (invited("ann"), invited("bo"), invited("cy"), invited("di"))
    _ = ann.send(handing_in(id, twill(), twill_lean()))
    for setup in [twill_miss(), twill_wasteful()] { _ = bo.send(handing_in(id, twill(), setup)) }
    for setup in [twill_wasteful(), twill_lean(), twill_wasteful()] {
      _ = cy.send(handing_in(id, twill(), setup))
    }

    _ = di.send(handing_in(id, twill(), twill_miss()))

    expect seen_by(ann, id) == some([("cy", twill_lean()), ("bo", twill_wasteful())])
    expect ann.send(Server.attempts.get(id, id_of(admin, "di"), 1)) fails e and e.kind is :not_found
  })
}

test "of two passes on as few shafts, the first is shown, and any pass of one's own can be alike" {
  play(() => {
    (id, ann, bo) = (published(signed_in("admin"), twill()), invited("ann"), invited("bo"))
    for setup in [twill_lean(), twill_renumbered()] { _ = bo.send(handing_in(id, twill(), setup)) }

    // Ann's miss has Bo's threading, and doesn't count.
    for setup in [setup_of("1231", ["...", "...", "..."]), twill_wasteful()] {
      _ = ann.send(handing_in(id, twill(), setup))
    }

    asking = Server.classmates.solutions(id)
    expect ann.send(asking)?.map(it => (it.setup, it.is_like_mine)) == some([(twill_lean(), false)])
    for setup in [twill_renumbered(), twill_wasteful()] {
      _ = ann.send(handing_in(id, twill(), setup))
    }

    expect ann.send(asking)?.map(it => (it.setup, it.is_like_mine)) == some([(twill_lean(), true)])
  })
}

test "the classmates tab opens at a pass, and tells a renumbering from a new idea" with test_tabs {
  play(() => {
    id = published(signed_in("admin"), twill())
    _ = invited("bo").send(handing_in(id, twill(), twill_renumbered()))
    tab = invited("ann").open_tab("/patterns/{id}")
    set_up_twill_pass(tab)
    tab.click("Classmates")
    expect tab.is_visible("Pass this pattern to see how your classmates set up their looms.")
    expect not tab.received_text().contains(`"threading":`)

    tab.click("Loom")
    tab.click("Hand in")
    tab.click("See classmates' setups")
    expect tab.received_text().contains(`"threading":`)
    expect drawing(tab, ".threading", 4) == ["..#.", "#..#", ".#.."]
    expect tab.has_text(css(".comparison"), "The same threads share a shaft")

    _ = invited("al").send(handing_in(id, twill(), twill_wasteful()))
    expect becomes_true(
      5s,
      () => tab.texts(css(".classmate :is(strong, small)")) == ["bo", "3 shafts", "al", "4 shafts"],
    )
    wait(1s)
    tab.click("al's setup")
    expect tab.has_text(css(".comparison"), "shared out differently")
    expect drawing(tab, ".threading", 4) == ["#...", ".#..", "..#.", "...#"]
    expect tab.texts(css("h2 .badge")) == ["Passed"]
  })
}
