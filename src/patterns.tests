import test_tabs { css }
import server/scenarios { TestClient, anonymous, becomes_true }
import ../share/cloth { Cloth }
import ../share/design
import ./helpers/accounts { invited, signed_in }
import ./helpers/steps { move_to, published }
import ./helpers/weaves { twill, with_its_grid }
import ./main { play }

fn titles_for(person: TestClient) -> List<Text> {
  person.send(Server.patterns.list()).map(pattern => Text(pattern.design.title))
}

test "a new class has no patterns, and a visitor can't ask for them" with scenarios, test_tabs {
  play(() => {
    expect invited("ann").open_tab("/").is_visible("There are no patterns yet.")
    expect anonymous().send(Server.patterns.list()) fails e and e.kind is :signed_out
  })
}

test "an apprentice sees a pattern once it's published, and still when it's closed" with scenarios {
  play(() => {
    (ida, ann) = (invited("ida", :instructor), invited("ann"))
    id = ida.send(Server.patterns.add(twill()))
    expect titles_for(ida) == ["Twill"] and titles_for(ann).is_empty()
    expect ann.send(Server.patterns.get(id)) fails e and e.kind is :not_found

    move_to(ida, id, each(:open, :closed))
    expect titles_for(ann) == ["Twill"]
      and ann.send(Server.patterns.get(id)).design == with_its_grid(twill())
  })
}

test "an apprentice can't add, change, close or delete a pattern" with scenarios {
  play(() => {
    (ann, id) = (invited("ann"), published(signed_in("admin"), twill()))
    seen = Seen.of(ann.send(Server.patterns.get(id)))
    change = Edit.of(twill(), twill("Mine"))
    expect ann.send(Server.patterns.add(twill())) fails e and e.kind is :forbidden
    expect ann.send(Server.patterns.load_samples()) fails e and e.kind is :forbidden
    expect ann.send(Server.patterns.update(id, change)) fails e and e.kind is :forbidden
    expect ann.send(Server.patterns.set_stage(seen, :closed)) fails e and e.kind is :forbidden
    expect ann.send(Server.patterns.delete(seen)) fails e and e.kind is :forbidden
  })
}

test "an instructor can't overwrite, publish or delete what another has since changed"
    with scenarios {
  play(() => {
    (ida, admin) = (invited("ida", :instructor), signed_in("admin"))
    id = ida.send(Server.patterns.add(twill()))
    seen = Seen.of(ida.send(Server.patterns.get(id)))
    _ = admin.send(Server.patterns.update(id, Edit.of(twill(), twill("Serge"))))

    change = Edit.of(twill(), twill("Denim"))
    expect ida.send(Server.patterns.update(id, change)) fails e and e.code == "changed_elsewhere"
    expect ida.send(Server.patterns.set_stage(seen, :open)) fails e
      and e.code == "changed_elsewhere"
    expect ida.send(Server.patterns.delete(seen)) fails e and e.code == "changed_elsewhere"

    ida.send(Server.patterns.delete(Seen.of(ida.send(Server.patterns.get(id)))))
    expect titles_for(admin).is_empty()
  })
}

test "the samples are published in order, and only once" with scenarios {
  play(() => {
    admin = signed_in("admin")
    for _ in 0..2 { admin.send(Server.patterns.load_samples()) }
    expect titles_for(invited("ann")) == samples.all.map(design => Text(design.title))
  })
}

test "a ragged grid that's sent straight to the server is refused" with scenarios {
  play(() => {
    admin = signed_in("admin")
    adding = Server.patterns.add(twill())
    expect admin.post_call(adding).status() == 200
    ragged = calls.ExportCall {
      ..adding,
      body: adding.body.replace("[true,true,false]", "[true,true]"),
    }

    expect admin.send(ragged) fails e and e.kind is :invalid
  })
}

// ## Through the page

test "the samples appear in an apprentice's open tab" with scenarios, test_tabs {
  play(() => {
    ann = invited("ann").open_tab("/")
    signed_in("admin").open_tab("/").click("Start with the classic weaves")
    expect becomes_true(5s, () => ann.count(css(".pattern-card")) == 8)
    expect ann.texts(css(".pattern-card h2"))[3] == "Herringbone"
    expect ann.texts(css(".caption small"))[3] == "12 threads × 8 rows"
  })
}

test "an instructor publishes a pattern, closes it, and deletes it" with scenarios, test_tabs {
  play(() => {
    (admin, ann) = (signed_in("admin"), invited("ann"))
    tab = admin.open_tab("/patterns/{admin.send(Server.patterns.add(twill()))}")
    expect tab.texts(css("h1 .badge")) == ["Draft"]
    tab.click("Publish")
    expect titles_for(ann) == ["Twill"] and tab.count(css("h1 .badge")) == 0
    tab.click("Close to attempts")
    expect tab.texts(css("h1 .badge")) == ["Closed"]

    tab.click("More actions")
    tab.click("Delete this pattern")
    tab.click("Delete")
    expect tab.address() == "/" and tab.is_visible("There are no patterns yet.")
  })
}

test "a card's swatch has a stroke down each float" with scenarios, test_tabs {
  play(() => {
    admin = signed_in("admin")
    _ = published(admin, Design { title: "Cord", cloth: Cloth.drawn([".#", ".#", ".."]) })
    strokes = admin.open_tab("/").attribute(css(".swatch .along"), "d") else ""

    // The first thread never rises, and the second floats over rows 1 and 2 of each repeat.
    expect strokes.starts_with("M15 3V17M15 33V47")
  })
}
