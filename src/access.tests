import calls { Edit, Seen }
import server/access_test { Customer }
import server/scenarios { Reply, TestClient, anonymous, checkpoint }
import server/two_worlds
import ../share/cloth { Cloth }
import ../share/design { Design, Stage }
import ../share/setup { Setup }
import ../share/terms { Terms }
import ./attempts
import ./classmates
import ./feedback
import ./helpers/accounts { accept, id_of, invited, mailed_code, signed_in }
import ./helpers/steps { handing_in, move_to, published, starting }
import ./helpers/weaves {
  trial, trial_lean, trial_miss, trial_terms, twill, twill_lean, twill_miss, twill_renumbered,
  twill_wasteful, with_its_grid,
}
import ./main { play }
import ./patterns
import ./people
import ./reset

// This fails if a user can see or change what's another's, or use what's only for staff. It finds
// each export by itself, so whatever the class is meant to share has to be listed here.
test "each route keeps users apart" with scenarios {
  set_time_limit(5m)
  access_test.run(play, set_up_users, [
    :shared("/_calls/account/join"),
    :shared("/_calls/reset/*"),
    :shared("/_calls/patterns/list"),
    :shared("/_calls/patterns/get"),
    :shared_reply("/_calls/pass_counts/list"),
    :shared_input("/_calls/attempts/*", "pattern_id"),
    :shared_input("/_calls/sittings/* except /_calls/sittings/all", "pattern_id"),
    :shared_input("/_calls/classmates/solutions", "pattern_id"),
  ])
}

// two_worlds can't make up a grid or a mailed code, so each scene has its outsiders send these. It
// compares the replies. An outsider has been invited, so it has also seen a code that works.
fn pry(
  outsider: TestClient,
  id: Str,
  pattern: state.Pattern = state.Pattern { design: twill(), stage: :open },
) {
  seen =
    Seen.of(patterns.Pattern { id, design: with_its_grid(pattern.design), stage: pattern.stage })
  other_terms = Terms { shafts: 1, attempts: 1, minutes: 5 }
  for person in [copy outsider, anonymous()] {
    _ = person.post_call(handing_in(id, twill(), twill_miss()))
    expect person.send(starting(id, other_terms)) fails _
    expect person.send(Server.patterns.add(pattern.design)) fails _
    expect person.send(Server.patterns.update(id, Edit.of(pattern.design, twill()))) fails _
    expect person.send(Server.patterns.set_stage(seen, :open)) fails _
    expect person.send(Server.patterns.delete(seen)) fails _
    expect person.send(Server.reset.set_password(id, "a-password")) fails _
  }
}

// The access test lets a `:shared` route send anything. Each of these plays a scene twice, changing
// only a secret, and fails if any route then sends an outsider something different.
test "only instructors can tell what an apprentice's email address is" with scenarios {
  set_time_limit(5m)
  two_worlds.run(play, worlds => {
    (admin, bo) = (signed_in("admin"), invited("bo"))
    id = published(admin, twill())
    _ = worlds.secretly_either(
      owner: admin,
      outsiders: [bo, anonymous()],
      () => admin.post_call(Server.people.invite("Ann", "ann@example.com", :apprentice)),
      () => admin.post_call(Server.people.invite("Ann", "amy@example.com", :apprentice)),
    )
    pry(bo, id)
  })
}

// Ann is invited under one of two addresses, and passes. Signing in is left out, since the test
// would lend Bo her password for that.
test "even after passing, nothing tells an apprentice a classmate's address" with scenarios {
  set_time_limit(5m)
  two_worlds.run(play, except: ["POST /_calls/account/sign_in"], worlds => {
    (admin, bo) = (signed_in("admin"), invited("bo"))
    id = published(admin, twill())
    _ = bo.send(handing_in(id, twill(), twill_lean()))
    _ = worlds.secretly_either(
      owner: admin,
      outsiders: [bo, anonymous()],
      () => passing_as_ann(admin, id, "ann"),
      () => passing_as_ann(admin, id, "amy"),
    )
    expect bo.send(Server.classmates.solutions(id))?.map(it => it.apprentice) == some(["Ann"])
    pry(bo, id)
  })
}

fn passing_as_ann(admin: TestClient, pattern_id: Str, mailbox: Str) -> Reply {
  since = checkpoint()
  admin.send(Server.people.invite("Ann", "{mailbox}@example.com", :apprentice))
  accept(mailed_code(mailbox, since))
  signed_in(mailbox).post_call(handing_in(pattern_id, twill(), twill_lean()))
}

test "only instructors can tell that there's a draft" with scenarios {
  set_time_limit(5m)
  two_worlds.run(play, worlds => {
    (admin, ann) = (signed_in("admin"), invited("ann"))
    adding = Server.patterns.add(twill("Exam piece"))
    reply =
      worlds.secretly(owner: admin, outsiders: [ann, anonymous()], () => admin.post_call(adding))

    id = adding.result_in(reply.body) else panic("the draft was added")
    expect ann.send(handing_in(id, twill(), twill_lean())) fails _
    pry(ann, id, state.Pattern { design: twill("Exam piece"), stage: :draft })
  })
}

// Bo has passed another pattern with the same grid, and fails at this one.
test "until they pass, nothing tells an apprentice what a classmate's setup is" with scenarios {
  set_time_limit(5m)
  two_worlds.run(play, worlds => {
    (admin, ann, bo) = (signed_in("admin"), invited("ann"), invited("bo"))
    id = published(admin, twill())
    _ = bo.send(handing_in(published(admin, twill("Serge")), twill(), twill_lean()))
    _ = worlds.secretly_either(
      owner: ann,
      outsiders: [bo, anonymous()],
      () => ann.post_call(handing_in(id, twill(), twill_lean())),
      () => ann.post_call(handing_in(id, twill(), twill_wasteful())),
    )
    _ = bo.send(handing_in(id, twill(), twill_miss()))
    expect bo.send(Server.attempts.get(id, id_of(admin, "ann"), 1)) fails _
    pry(bo, id)
  })
}

// Bo hands in `own`. Ann hands in `earlier` and `later` in both worlds, and between them `secret`
// in just one, so that it shifts her numbers, her count and the index of passes.
fn expect_hidden(own: Setup, earlier: [Setup], secret: Setup, later: [Setup]) {
  two_worlds.run(play, worlds => {
    (admin, ann, bo) = (signed_in("admin"), invited("ann"), invited("bo"))
    (id, ann_id) = (published(admin, twill()), id_of(admin, "ann"))
    _ = bo.send(handing_in(id, twill(), own))
    for setup in earlier { _ = ann.send(handing_in(id, twill(), setup)) }
    _ = worlds.secretly(
      owner: ann,
      outsiders: [bo, anonymous()],
      () => ann.post_call(handing_in(id, twill(), secret)),
    )
    for setup in later { _ = ann.send(handing_in(id, twill(), setup)) }
    for number in 1..=3 {
      expect bo.send(Server.attempts.get(id, ann_id, number)) fails _
    }

    pry(bo, id)
  })
}

// Ann passes and Cy misses, or else the other way round.
test "until they pass, nothing tells an apprentice which classmate has" with scenarios {
  set_time_limit(5m)
  two_worlds.run(play, worlds => {
    (admin, ann, cy, bo) = (signed_in("admin"), invited("ann"), invited("cy"), invited("bo"))
    id = published(admin, twill())
    _ = bo.send(handing_in(id, twill(), twill_miss()))
    _ = worlds.secretly_either(
      owner: ann,
      outsiders: [bo, anonymous()],
      () => missing_and_passing(cy, ann, id),
      () => missing_and_passing(ann, cy, id),
    )
    for name in ["ann", "cy"] {
      expect bo.send(Server.attempts.get(id, id_of(admin, name), 1)) fails _
    }

    pry(bo, id)
  })
}

fn missing_and_passing(misser: TestClient, passer: TestClient, pattern_id: Str) -> Reply {
  _ = misser.send(handing_in(pattern_id, twill(), twill_miss()))
  passer.post_call(handing_in(pattern_id, twill(), twill_lean()))
}

test "until they pass, nothing tells an apprentice that a classmate has missed" with scenarios {
  set_time_limit(5m)
  expect_hidden(own: twill_miss(), earlier: [], secret: twill_miss(), later: [])
}

test "even after passing, nothing tells an apprentice of a classmate's failed attempt"
    with scenarios {
  set_time_limit(5m)
  later: List<Setup> = if each(true, false) { [twill_lean()] } else { [] }
  expect_hidden(own: twill_lean(), earlier: [], secret: twill_miss(), later: later)
}

test "even after passing, nothing tells an apprentice of a classmate's other passes"
    with scenarios {
  set_time_limit(5m)
  if each(true, false) {
    // The hidden pass is like Bo's own, and the best isn't.
    expect_hidden(own: twill_wasteful(), earlier: [], secret: twill_wasteful(), later: [
      twill_lean(),
    ])
  } else {
    expect_hidden(own: twill_lean(), earlier: [twill_lean()], secret: twill_renumbered(), later: [])
  }
}

test "even after passing, nothing tells an apprentice of a classmate's feedback" with scenarios {
  set_time_limit(5m)
  two_worlds.run(play, worlds => {
    (admin, ann, bo) = (signed_in("admin"), invited("ann"), invited("bo"))
    id = published(admin, twill())
    for apprentice in [copy ann, copy bo] {
      _ = apprentice.send(handing_in(id, twill(), twill_lean()))
    }

    writing = Server.feedback.write(id, id_of(admin, "ann"), 1, Edit.of("", "Too slow."))
    _ = worlds.secretly(owner: ann, outsiders: [bo], () => admin.post_call(writing))
    expect bo.send(writing) fails _
    pry(bo, id)
  })
}

// Ann has started another test piece, and Bo has started this one. Starting is left out, since
// that's how she may learn the grid.
test "until they start, nothing tells an apprentice what a test piece's grid is" with scenarios {
  set_time_limit(5m)
  two_worlds.run(play, except: ["POST /_calls/sittings/start"], worlds => {
    (admin, ann, bo) = (signed_in("admin"), invited("ann"), invited("bo"))
    other_id = published(admin, trial())
    ann.send(starting(other_id, trial_terms))
    _ = ann.send(handing_in(other_id, trial(), trial_lean()))
    adding = Server.patterns.add(trial())
    reply = worlds.secretly_either(
      owner: admin,
      outsiders: [ann, anonymous()],
      () => admin.post_call(adding),
      () => admin.post_call(Server.patterns.add(Design { ..trial(), cloth: twill().cloth })),
    )

    id = adding.result_in(reply.body) else panic("the draft was added")
    move_to(admin, id, :open)
    bo.send(starting(id, trial_terms))
    _ = bo.post_call(handing_in(id, trial(), trial_lean()))
    expect ann.send(handing_in(id, trial(), trial_lean())) fails _
    for name in ["ann", "bo"] {
      expect ann.send(Server.attempts.get(id, id_of(admin, name), 1)) fails _
    }

    pry(ann, id, state.Pattern { design: trial(), stage: :open })
  })
}

test "nothing tells an apprentice that a classmate has started a test piece" with scenarios {
  set_time_limit(5m)
  has_started = each(true, false)
  two_worlds.run(play, worlds => {
    (admin, ann, bo) = (signed_in("admin"), invited("ann"), invited("bo"))
    id = published(admin, trial())
    if has_started { bo.send(starting(id, trial_terms)) }
    _ = worlds.secretly(
      owner: ann,
      outsiders: [bo, anonymous()],
      () => ann.post_call(starting(id, trial_terms)),
    )
    _ = bo.send(handing_in(published(admin, twill()), twill(), twill_lean()))
    pry(bo, id, state.Pattern { design: trial(), stage: :open })
  })
}

test "until its release, passing a test piece tells an apprentice nothing of a classmate's attempts"
    with scenarios {
  set_time_limit(5m)
  stage = each(Stage.open, Stage.closed)
  two_worlds.run(play, worlds => {
    (admin, ann, bo) = (signed_in("admin"), invited("ann"), invited("bo"))
    id = published(admin, trial())
    for apprentice in [copy ann, copy bo] { apprentice.send(starting(id, trial_terms)) }
    _ = bo.send(handing_in(id, trial(), trial_lean()))
    _ = worlds.secretly(
      owner: ann,
      outsiders: [bo, anonymous()],
      () => ann.post_call(handing_in(id, trial(), trial_lean())),
    )
    _ = bo.send(handing_in(id, trial(), trial_miss()))
    move_to(admin, id, stage)
    expect bo.send(Server.attempts.get(id, id_of(admin, "ann"), 1)) fails _
    pry(bo, id, state.Pattern { design: trial(), stage })
  })
}

// List what a lower role may use after `except`, so that a route that's added later is refused too.
const only_for_admins = """
  /_calls/people/* except /_calls/people/list /_calls/people/invite /_calls/people/withdraw
  /_calls/people/set_disabled
  """

// This is called for each of two users, on one server. If the test can't make an export work, it
// prints a line to add here, and a release waits for that.
fn set_up_users(name: Str) -> Customer {
  (user, signed_out, admin) = (invited(name), invited("old-{name}"), signed_in("admin"))
  expect signed_out.post("/_calls/sign_out", "").status() == 204
  (clerk, leaver) = (invited("clerk-{name}", :instructor), invited("left-{name}", :instructor))
  pattern_id = published(admin, twill(name))
  _ = user.send(handing_in(pattern_id, twill(), twill_lean()))
  _ = user.send(handing_in(pattern_id, twill(), twill_renumbered()))
  user.send(starting(published(admin, trial()), trial_terms))
  (user_id, leaver_id) = (id_of(admin, name), id_of(admin, "left-{name}"))

  // The test needs an example of each stage, and of grids whose first square is ticked and isn't.
  // These work only once, so they come last, where it can have the others try them first. It
  // can't do that for a release, which needs a closing first, so scenes/test_piece_release.tests
  // does.
  reversed = Design { title: name, cloth: Cloth.drawn([".#", "#."]) }
  move_to(admin, admin.send(Server.patterns.add(reversed)), :closed)
  admin.send(Server.people.invite("no-show", "no-show-{name}@example.com", :apprentice))
  admin.send(Server.people.withdraw(id_of(admin, "no-show-{name}")))
  _ = admin.send(Server.feedback.write(pattern_id, user_id, 1, Edit.of("", "Neat, {name}.")))
  Customer {
    people: [user],
    staff: [copy admin, copy clerk],  // They may see every user's data.
    staff_only: [
      "/_calls/people/*",
      "/_calls/feedback/*",
      "/_calls/sittings/all",
      "/_calls/patterns/* except /_calls/patterns/list /_calls/patterns/get",
    ],
    refused: [(signed_out, "/_calls/account/my_name"), (clerk, only_for_admins)],
    leavers: [(leaver, admin.new_call(Server.people.set_disabled(leaver_id, true)))],
  }
}
