// The first screen, which has a card for each pattern.
import icons { Icon }
import json { Json }
import storage
import ../../src/account
import ../../src/pass_counts { Breakdown, PassCount }
import ../../src/patterns { Pattern }
import ../../src/progress { Standing }
import ./badges { GradeBadge, StageBadge, TestPieceBadge, size_text, terms_text }
import ./layout { Shell }
import ./swatch { Covered, Swatch }
import ./tally { Tally }

table Order   | label: Str {
  oldest      | "Oldest first"
  most_passed | "Most passed first"
}

Order is Json

// `patterns` are oldest first, and ties stay that way.
fn Order.arrange(self, patterns: List<Pattern>, counts: Map<Text, PassCount>) -> List<Pattern> {
  match self {
    :oldest => patterns
    :most_passed =>
      patterns.sorted_by(it => (not counts.has(it.id), -(counts.get(it.id)?.passed else 0)))
  }
}

view Gallery() at "/" in Shell {
  live listed = await Server.patterns.list()
  live standings = await Server.progress.standings()
  live is_instructor = await Server.account.is_instructor()
  live counts = await Server.pass_counts.list()

  live by_pattern = Map.of(@counts, it => (it.pattern_id, it))
  live order = storage.slot("card order", Order.oldest)

  <header>
    <hgroup>
      <h1>"Patterns"</h1>
      if @is_instructor {
        <p>"The cloths that you've set for the class."</p>
      } else {
        <p>"Pick a cloth, and work out how to set up the loom for it."</p>
      }
    </hgroup>
    if @is_instructor {
      <a class="button primary" href="/patterns/new"><Icon name={icons.plus}/>"New pattern"</a>
    } else if not @listed.is_empty() {
      <OwnProgress tally={Tally(@standings)} pattern_count={@listed.size}/>
    }
  </header>
  if @listed.is_empty() {
    <NoPatterns is_instructor={@is_instructor}/>
  } else {
    <div class="segmented" role="group" aria-label="Order of the patterns">
      for choice in Order.all {
        <button aria-pressed={choice == @order.value} on.click={@order.set(choice)}>
          {choice.label}
        </button>
      }
    </div>
  }
  <ul class="gallery">
    for pattern in @order.value.arrange(@listed, @by_pattern) {
      count = @by_pattern.get(pattern.id)
      <PatternCard pattern={pattern} count={count}>
        if not @is_instructor {
          <OwnStanding standing={@standings.first_where(it => it.pattern_id == pattern.id)}/>
        } else if count?.breakdown is some(breakdown) {
          <ClassStanding breakdown={breakdown}/>
        }
      </PatternCard>
    }
  </ul>
}

view OwnProgress(tally: Tally, pattern_count: Int) {
  <div class="own-progress">
    <p>"{tally.passed} of {pattern_count} passed, {tally.extra_credit} with extra credit"</p>
    <progress aria-label="Patterns passed" value={tally.passed} max={pattern_count}></progress>
  </div>
}

view NoPatterns(is_instructor: Bool) {
  <div class="empty">
    <p>"There are no patterns yet."</p>
    if is_instructor {
      <button on.click={await Server.patterns.load_samples()}>
        "Start with the classic weaves"
      </button>
    } else {
      <p>"They'll appear here as soon as your instructor publishes one."</p>
    }
  </div>
}

// `children` say how it's going.
view PatternCard(pattern: Pattern, count: PassCount?, children: view()) {
  live design = pattern.design

  <li class="pattern-card">
    <div class="sample">
      if @design.cloth is some(cloth) {
        <Swatch cloth={cloth} dye={@design.dye}/>
      } else {
        <Covered/>
      }
    </div>
    <div class="caption">
      <h2><a href="/patterns/{pattern.id}">{@design.title}</a></h2>
      <StageBadge stage={pattern.stage}/>
      if @design.cloth is some(cloth) { <small class="muted">{size_text(cloth)}</small> }
      if @design.terms is some(terms) {
        <small class="row terms"><TestPieceBadge/><span>{terms_text(terms)}</span></small>
      }
      if count is some(known) { <p class="pass-count">{count_text(known)}</p> }
    </div>
    <div class="row standing">children()</div>
  </li>
}

fn count_text(count: PassCount) -> Text {
  "{count.passed} of {count.class_size} {if count.passed == 1 { "has" } else { "have" }} passed"
}

view OwnStanding(standing: Standing?) {
  if standing is not some(own) {
    <span class="muted">"Not handed in"</span>
    return
  }

  if own.verdict.grade.is_pass() {
    <GradeBadge grade={own.verdict.grade}/>
    <span class="muted">{own.verdict.shafts.with_noun("shaft", "shafts")}</span>
  } else {
    <span class="badge">"Still trying"</span>
    <span class="muted">{own.attempt_count.with_noun("attempt", "attempts")}</span>
  }
  if own.has_new_feedback { <span class="badge primary">"Feedback"</span> }
}

view ClassStanding(breakdown: Breakdown) {
  if breakdown.extra_credit > 0 {
    <span class="badge warning">"{breakdown.extra_credit} with extra credit"</span>
  }
  if breakdown.still_trying > 0 {
    <span class="badge">"{breakdown.still_trying} still trying"</span>
  }
}
