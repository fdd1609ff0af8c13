// The list of all attempts, and one attempt with its chart.
import icons { Icon }
import locale
import ../../share/design
import ../../src/account
import ../../src/attempts { Detail, Summary }
import ./attempt_table { AttemptTable }
import ./badges { GradeBadge }
import ./chart { Chart }
import ./feedback_note { FeedbackForm, FeedbackNote }
import ./layout { BackLink, Shell }
import ./links { attempt_address }
import ./outcome { Outcome }

view AllAttempts() at "/attempts" in Shell {
  live listed = await Server.attempts.all()
  live addresses = await Server.account.addresses()
  live is_instructor = await Server.account.is_instructor()

  <title>"Attempts"</title>
  <header>
    <hgroup>
      <h1>"Attempts"</h1>
      <p>
        if @is_instructor {
          "Every setup that the class has handed in."
        } else {
          "Every setup that you've handed in."
        }
      </p>
    </hgroup>
  </header>
  <AttemptTable
    attempts={@listed}
    addresses={@addresses}
    has_apprentice={@is_instructor}
    has_pattern={true}
  />
}

view OneAttempt(
  pattern_id: Text,
  apprentice_id: Text,
  number: Int,
) at "/patterns/{pattern_id}/attempts/{apprentice_id}/{number}" in Shell {
  live attempt = await Server.attempts.get(pattern_id, apprentice_id, number)
  live is_instructor = await Server.account.is_instructor()
  live addresses = await Server.account.addresses()
  live summary = @attempt.summary
  live cloth = @attempt.design.cloth
  live is_under_test = design.is_under_test(@attempt.design.terms, @attempt.stage)

  <title>"{@summary.apprentice}, attempt {number} at {@summary.pattern}"</title>
  <BackLink href="/patterns/{pattern_id}?tab=attempts">{@summary.pattern}</BackLink>
  <header>
    <hgroup>
      <h1 class="with-badge">{@summary.apprentice} <GradeBadge grade={@summary.verdict.grade}/></h1>
      if @is_instructor and @addresses.get(apprentice_id) is some(email) { <p>{email}</p> }
      <p>
        "Attempt {number} of {@attempt.attempt_count}, handed in {locale.date_time(@summary.handed_in)}"
      </p>
      if @is_instructor and @attempt.sitting_started is some(started) {
        <p>"{minutes_and_seconds(@summary.handed_in - started)} into the sitting"</p>
      }
    </hgroup>
    <Neighbors attempt={@attempt}/>
  </header>
  if not @is_instructor and @summary.feedback is some(note) { <FeedbackNote note={note}/> }
  <div class="card stack full-bleed dye-{@attempt.design.dye.name}">
    <Outcome
      cloth={@cloth}
      setup={@attempt.setup}
      tells_fewest={@is_instructor or not @is_under_test}
    />
    <Chart cloth={@cloth} setup={@attempt.setup}/>
    if @is_instructor and @attempt.follows_a_pass {
      <p class="muted">
        "{@summary.apprentice} had already passed, so classmates' setups were open to them."
      </p>
    }
  </div>
  if @is_instructor { <FeedbackForm attempt={@summary}/> }
}

fn minutes_and_seconds(time: Duration) -> Text {
  (minutes, seconds) = (time.seconds() / 60, time.seconds() % 60)
  "{minutes.with_noun("minute", "minutes")} {seconds.with_noun("second", "seconds")}"
}

// Links to the same apprentice's attempts before and after this one.
view Neighbors(attempt: Detail) {
  Summary { pattern_id, apprentice_id, number, .. } = attempt.summary

  <div class="row">
    if number > 1 {
      <a class="button" href={attempt_address(pattern_id, apprentice_id, number - 1)}>
        <Icon name={icons.chevron_left}/>"Earlier"
      </a>
    }
    if number < attempt.attempt_count {
      <a class="button" href={attempt_address(pattern_id, apprentice_id, number + 1)}>
        "Later"<Icon name={icons.chevron_right}/>
      </a>
    }
  </div>
}
