// These call the server directly, as anyone could.
import calls { Edit, ExportCall }
import tasks
import server/scenarios { TestClient, anonymous, kill, start }
import ../share/design { Design }
import ../share/setup { setup_of }
import ./helpers/accounts { invited, signed_in }
import ./helpers/steps { handing_in, miss_plain_weave, move_to, plain_weave_id, published }
import ./helpers/weaves {
  plain_weave, plain_weave_on, twill, twill_lean, twill_miss, twill_other_miss, twill_renumbered,
  twill_wasteful,
}
import ./main { play }
import ./patterns

with scenarios

fn grades_seen_by(person: TestClient, pattern_id: Str) -> List<(Text, Int, Grade)> {
  listed = person.send(Server.attempts.at_pattern(pattern_id))
  listed.map(it => (it.apprentice, it.number, it.verdict.grade)).sorted_by(it => (it.0, it.1))
}

test "an instructor sees every attempt, and an apprentice only their own" {
  play(() => {
    (admin, ann, bo) = (signed_in("admin"), invited("ann"), invited("bo"))
    id = published(admin, twill())
    expect ann.send(handing_in(id, twill(), twill_miss()))
      == Verdict { grade: :no_match, wrong_crossings: 2, shafts: 3 }
    _ = bo.send(handing_in(id, twill(), twill_wasteful()))
    _ = ann.send(handing_in(id, twill(), twill_lean()))

    expect grades_seen_by(ann, id) == [("ann", 1, :no_match), ("ann", 2, :extra_credit)]
    expect grades_seen_by(bo, id) == [("bo", 1, :passed)]
    expect grades_seen_by(admin, id) == grades_seen_by(ann, id) + grades_seen_by(bo, id)
  })
}

fn refusal(person: TestClient, call: ExportCall<Verdict>) -> Text {
  _ = person.send(call) catch error { return error.message }
  "It was accepted."
}

test "a setup that's unfinished, the wrong size or a repeat is refused with a reason" {
  play(() => {
    (ann, id) = (invited("ann"), published(signed_in("admin"), twill()))
    expect refusal(ann, handing_in(id, twill(), setup_of("12-1", ["##.", ".##", "#.#"])))
      == "Put every thread on a shaft first."
    expect refusal(ann, handing_in(id, twill(), setup_of("123", ["##.", ".##", "#.#"])))
      == "That setup isn't the same size as the pattern."
    _ = ann.send(handing_in(id, twill(), twill_lean()))
    expect refusal(ann, handing_in(id, twill(), twill_lean()))
      == "You've already handed in this setup, as attempt 1."
    expect grades_seen_by(ann, id).size == 1
  })
}

test "only an apprentice can hand in, and only at an open pattern" {
  play(() => {
    (admin, ann) = (signed_in("admin"), invited("ann"))
    id = admin.send(Server.patterns.add(twill()))
    call = handing_in(id, twill(), twill_lean())
    expect ann.send(call) fails e and e.kind is :not_found
    move_to(admin, id, :closed)
    expect refusal(ann, call) == "This pattern is closed, so it takes no more attempts."
    move_to(admin, id, :open)
    expect admin.send(call) fails e and e.kind is :forbidden
    expect anonymous().send(call) fails e and e.kind is :signed_out
    expect ann.send(call).grade is :extra_credit
  })
}

fn redrawn() -> Design {
  Design { ..twill(), cloth: Cloth.drawn(["####", ".##.", "#.##"]) }
}

test "a pattern that has an attempt can be renamed, but not redrawn, hidden or deleted" {
  play(() => {
    admin = signed_in("admin")
    id = published(admin, twill())
    seen = Seen.of(admin.send(Server.patterns.get(id)))
    _ = invited("ann").send(handing_in(id, twill(), twill_miss()))

    reason = "Someone has handed in an attempt"
    expect admin.send(Server.patterns.update(id, Edit.of(twill(), redrawn()))) fails e
      and e.message.starts_with(reason)
    expect admin.send(Server.patterns.set_stage(seen, :draft)) fails e
      and e.message.starts_with(reason)
    expect admin.send(Server.patterns.delete(seen)) fails e and e.message.starts_with(reason)
    expect admin.send(Server.patterns.update(id, Edit.of(twill(), twill("Serge")))).title == "Serge"
  })
}

test "of an attempt and a new grid that race, exactly one is saved" {
  play(() => {
    simulate(only: [], () => {
      (admin, ann) = (signed_in("admin"), invited("ann"))
      id = published(admin, twill())
      replies = tasks.map_index(2, i => {
        if i == 0 { return ann.post_call(handing_in(id, twill(), twill_lean())) }
        admin.post_call(Server.patterns.update(id, Edit.of(twill(), redrawn())))
      })

      expect replies.count(reply => reply.status() == 200) == 1
      is_redrawn = admin.send(Server.patterns.to_edit(id)).design == redrawn()
      expect grades_seen_by(admin, id).is_empty() == is_redrawn
    })
  })
}

test "attempts that are sent at once from three devices each get a number" {
  play(() => {
    simulate(only: [], () => {
      (ann, id) = (invited("ann"), published(signed_in("admin"), twill()))
      setups = [twill_lean(), twill_wasteful(), twill_miss()]
      _ = tasks.map_index(3, i => ann.post_call(handing_in(id, twill(), setups[i])))
      expect grades_seen_by(ann, id).map(it => it.1) == [1, 2, 3]
    })
  })
}

test "an attempt is saved once, through crashes, disk failures and a restart" {
  play(() => {
    (ann, id) = (invited("ann"), published(signed_in("admin"), twill()))
    same_call = ann.with_header("idempotency-key", "first-attempt")
    _ = simulate(() => same_call.post_call(handing_in(id, twill(), twill_lean())))
    expect same_call.send(handing_in(id, twill(), twill_lean())).grade is :extra_credit
    kill()
    start([])
    expect grades_seen_by(ann, id) == [("ann", 1, :extra_credit)]
  })
}

test "made-up ids and numbers get a plain refusal" {
  play(() => {
    (ann, id) = (invited("ann"), each("", "\0", "x".repeat(100_000)))
    expect ann.send(handing_in(id, twill(), twill_lean())) fails e and e.kind is :not_found
    expect ann.send(Server.attempts.get(id, id, each(-1, 0))) fails e and e.kind is :not_found
    expect ann.send(Server.attempts.last_setup(id)) is none
  })
}

// These are for the largest pattern, in which each of the 256 crossings has its thread on top.
fn with_lifts_ticked(ticks: Int) -> Setup {
  Setup {
    threading: List.filled_by(16, thread => some(thread)),
    lifts: List.filled_by(16, shaft => List.filled_by(16, row => shaft * 16 + row < ticks)),
  }
}

test "an apprentice can hand in after every tick of the largest pattern" {
  play(() => {
    design = Design { title: "Satin", cloth: Cloth { columns: with_lifts_ticked(256).lifts } }
    (ann, id) = (invited("ann"), published(signed_in("admin"), design))
    for ticks in 0..=256 {
      verdict = ann.send(handing_in(id, design, with_lifts_ticked(ticks)))
      expect verdict.wrong_crossings == 256 - ticks
    }
  })
}

const only_a_pass = "You're at the limit on attempts at this pattern, so only a setup that passes can still be handed in."
const only_the_fewest = "You're at the limit on attempts at this pattern, so only a setup with the fewest shafts can still be handed in. It has to pass, too."
const nothing = "You have no attempts left at this pattern."

test "after 300 misses there's only room for a pass, and then for extra credit" {
  play(() => {
    (admin, ann) = (signed_in("admin"), invited("ann"))
    (id, other_id) = (published(admin, twill()), published(admin, twill("Serge")))
    misses = [twill_miss(), twill_other_miss()]
    for number in 0..300 { _ = ann.send(handing_in(id, twill(), misses[number % 2])) }

    expect refusal(ann, handing_in(id, twill(), twill_miss())) == only_a_pass
    expect ann.send(handing_in(id, twill(), twill_wasteful())).grade is :passed
    expect refusal(ann, handing_in(id, twill(), setup_of("4231", ["##.#", ".##.", "#.##"])))
      == only_the_fewest
    expect ann.send(handing_in(id, twill(), twill_lean())).grade is :extra_credit
    expect refusal(ann, handing_in(id, twill(), twill_renumbered())) == nothing
    expect grades_seen_by(admin, id).size == 302

    // The count is her own, and this pattern's.
    expect ann.send(handing_in(other_id, twill(), twill_miss())).grade is :no_match
    expect invited("bo").send(handing_in(id, twill(), twill_miss())).grade is :no_match
  })
}

test "a leaner pass that's refused at the limit is told what would be accepted" {
  play(() => {
    (ann, id) = (invited("ann"), plain_weave_id(signed_in("admin")))
    miss_plain_weave(ann, id, times: 300)
    expect ann.send(handing_in(id, plain_weave(), plain_weave_on("123456"))).grade is :passed
    expect refusal(ann, handing_in(id, plain_weave(), plain_weave_on("123412"))) == only_the_fewest
    expect ann.send(handing_in(id, plain_weave(), plain_weave_on("121212"))).grade is :extra_credit
    another = plain_weave_on(each("343434", "121212"))
    expect refusal(ann, handing_in(id, plain_weave(), another)) == nothing
  })
}

test "however the last places were used, a refusal names just what's then accepted" {
  earlier: List<Str> = each([], ["123456"], ["343434"], ["123456", "343434"], ["565656", "343434"])
  play(() => {
    (ann, id) = (invited("ann"), plain_weave_id(signed_in("admin")))
    miss_plain_weave(ann, id, times: 300)
    for threading in earlier {
      _ = ann.send(handing_in(id, plain_weave(), plain_weave_on(threading)))
    }

    // A refusal changes nothing, so this finds the worst setup that's accepted. The first may be a
    // repeat.
    var told = List<Text>(), truth = nothing
    for (threading, promise) in [
      ("222222", ""),
      ("333333", ""),
      ("123412", only_a_pass),
      ("121212", only_the_fewest),
    ] {
      _ = ann.send(handing_in(id, plain_weave(), plain_weave_on(threading))) catch error {
        told.push(error.message)
        continue
      }

      truth = promise
      break
    }

    expect told.size >= 2 and told == List.filled(told.size, Text(truth))
  })
}
