// One pattern, with the loom and the attempts at it.
import icons { Icon }
import widgets/tabs
import ../../share/cloth { Cloth }
import ../../share/design
import ../../share/grading { fewest_shafts, leanest_setup }
import ../../src/account
import ../../src/attempts
import ../../src/classmates
import ../../src/patterns { Pattern }
import ../../src/sittings
import ./attempt_table { AttemptTable }
import ./badges { GradeBadge, StageBadge, TestPieceBadge, size_text, terms_text }
import ./chart { Chart }
import ./classmates_panel { Classmates }
import ./feedback_note { FeedbackNote }
import ./hand_in_button { HandInButton }
import ./hand_in_news { HandInNews }
import ./layout { Shell }
import ./pattern_actions { PatternActions }
import ./sitting_loom { SittingLoom }
import ./start_panel { StartPanel }
import ./swatch { Covered, Swatch }
import ./workbench { Workbench }

table Tab    | label: Str {
  loom       | "Loom"
  attempts   | "Attempts"
  classmates | "Classmates"
  answer     | "Answer"
}

fn tabs_for(is_instructor: Bool) -> List<Tab> {
  if is_instructor { [:attempts, :answer, :loom] } else { [:loom, :attempts, :classmates] }
}

view PatternScreen(id: Text, edit tab: Tab? = none) at "/patterns/{id}" in Shell {
  live pattern = await Server.patterns.get(id)
  live is_instructor = await Server.account.is_instructor()
  live listed = await Server.attempts.at_pattern(id)
  live addresses = await Server.account.addresses()
  live last_handed_in = await Server.attempts.last_setup(id)
  live solutions = await Server.classmates.solutions(id)
  live known_sittings = await Server.sittings.at_pattern(id)

  live is_under_test = design.is_under_test(@pattern.design.terms, @pattern.stage)
  live offered = tabs_for(@is_instructor)
  live usual: Tab = if @is_instructor and @listed.is_empty() { :answer } else { @offered[0] }
  live selected = @offered.first_where(it => it == @tab) else @usual
  live with_new_notes = @listed.filter(it => not @is_instructor and it.feedback?.is_new == true)
  live best = @listed.map(attempt => attempt.verdict.grade).max_by(grade => Int(grade))

  <title>{@pattern.design.title}</title>
  <header>
    <Heading pattern={@pattern}>
      if not @is_instructor and @best is some(grade) and grade.is_pass() {
        <GradeBadge grade={grade}/>
      }
    </Heading>
    if @is_instructor {
      <PatternActions
        pattern={@pattern}
        is_begun={not @listed.is_empty() or not @known_sittings.is_empty()}
      />
    }
  </header>
  if @pattern.design.cloth is not some(cloth) {
    if @pattern.design.terms is some(terms) { <StartPanel pattern={@pattern} terms={terms}/> }
    return
  }

  for attempt in @with_new_notes key attempt.number {
    note = attempt.feedback else continue
    <FeedbackNote note={note}>" on attempt {attempt.number}"</FeedbackNote>
  }
  <tabs.Tabs
    id="pattern"
    aria-label="This pattern"
    items={@offered}
    selected={@selected}
    on.select={@tab = value}
  >
    view label(item) {
      if item is :classmates and @solutions is none { <Icon name={icons.lock}/> }
      {item.label}
      if item is :attempts and not @listed.is_empty() { " ({@listed.size})" }
    }
  </tabs.Tabs>
  <tabs.Panel id="pattern" class="panel dye-{@pattern.design.dye.name}">
    match @selected {
      :loom if @is_under_test and not @is_instructor => if (
        @pattern.design.terms,
        @known_sittings.first(),
      ) is (some(terms), some(sitting)) {
        <SittingLoom
          pattern={@pattern}
          cloth={cloth}
          terms={terms}
          sitting={sitting}
          attempt_count={@listed.size}
          last_handed_in={@last_handed_in}
        />
      }
      // A new grid starts the workbench over, so that Undo can't go back to another size.
      :loom => <Workbench
        key={cloth}
        pattern_id={id}
        cloth={cloth}
        last_handed_in={@last_handed_in}
      >
        view buttons(setup) {
          if not @is_instructor {
            <HandInButton
              pattern={@pattern}
              cloth={cloth}
              setup={setup}
              last_handed_in={@last_handed_in}
            />
            <HandInNews pattern={@pattern} cloth={cloth} on.see_classmates={@tab = :classmates}/>
          }
        }
      </Workbench>
      :attempts => <AttemptTable
        attempts={@listed}
        addresses={@addresses}
        has_apprentice={@is_instructor}
        has_pattern={false}
      />
      :classmates => <Classmates
        cloth={cloth}
        solutions={@solutions}
        is_under_test={@is_under_test}
      />
      :answer => <Answer cloth={cloth}/>
    }
  </tabs.Panel>
}

// `children` go after the title.
view Heading(pattern: Pattern, children: view()) {
  live design = pattern.design

  <div class="heading">
    <div class="thumbnail">
      if @design.cloth is some(cloth) {
        <Swatch cloth={cloth} dye={@design.dye} threads={16} rows={16}/>
      } else {
        <Covered/>
      }
    </div>
    <hgroup class.with-terms={@design.terms is not none}>
      <h1 class="with-badge">
        {@design.title}
        if @design.terms is not none { <TestPieceBadge/> }
        <StageBadge stage={pattern.stage}/>
        children()
      </h1>
      if @design.terms is some(terms) { <p class="terms">{terms_text(terms)}</p> }
      if not @design.brief.is_blank() {
        <p>{@design.brief}</p>
      } else if @design.cloth is some(cloth) {
        <p>{size_text(cloth)}</p>
      }
    </hgroup>
  </div>
}

view Answer(cloth: Cloth) {
  <div class="card stack full-bleed">
    <p>
      <strong>"Fewest shafts: {fewest_shafts(cloth)}."</strong>
      " This is one way to do it. Any setup that weaves the same cloth passes."
    </p>
    <Chart cloth={cloth} setup={leanest_setup(cloth)}/>
  </div>
}
