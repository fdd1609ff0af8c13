import server/scenarios { TestClient, anonymous }
import ../share/design { Stage }
import ./helpers/accounts { invited, signed_in }
import ./helpers/steps { handing_in, move_to, published, sat_trial }
import ./helpers/weaves {
  trial, trial_lean, trial_miss, twill, twill_lean, twill_miss, twill_wasteful,
}
import ./main { play }
import ./patterns

with scenarios

fn counts_for(person: TestClient) -> List<(Text, Int, Int)> {
  person.send(Server.pass_counts.list()).map(it => (it.pattern_id, it.passed, it.class_size))
}

test "each person counts once, a draft has no count, and a visitor is refused" {
  play(() => {
    admin = signed_in("admin")
    (id, other_id) = (published(admin, twill()), published(admin, twill("Serge")))
    _ = admin.send(Server.patterns.add(twill("Tweed")))
    expect counts_for(admin).is_empty()

    (ann, bo, cy) = (invited("ann"), invited("bo"), invited("cy"))
    for setup in [twill_wasteful(), twill_lean(), twill_miss()] {
      _ = ann.send(handing_in(id, twill(), setup))
    }

    _ = bo.send(handing_in(id, twill(), twill_lean()))
    _ = cy.send(handing_in(id, twill(), twill_miss()))
    for reader in [admin, ann, cy] { expect counts_for(reader) == [(id, 2, 3), (other_id, 0, 3)] }

    expect anonymous().send(Server.pass_counts.list()) fails e and e.kind is :signed_out
  })
}

test "until a test piece's release, only instructors are sent its count" {
  play(() => {
    admin = signed_in("admin")
    id = published(admin, trial())
    apprentices = [
      sat_trial("ann", id, [trial_lean()]),
      sat_trial("bo", id, [trial_miss()]),
      invited("cy"),
    ]
    for next in [Stage.closed, Stage.released] {
      expect counts_for(admin) == [(id, 1, 3)]
      for apprentice in apprentices { expect counts_for(apprentice).is_empty() }
      move_to(admin, id, next)
    }

    for apprentice in apprentices { expect counts_for(apprentice) == [(id, 1, 3)] }
  })
}
