// The instructors' table of every apprentice against every published pattern.
import fields
import extra/data_table { Column }
import ../../src/patterns { Pattern }
import ../../src/people { Person }
import ../../src/progress { Standing }
import ../../src/sittings { Sitting }
import ./badges { GradeBadge, GradeLink, NameAndAddress }
import ./layout { Shell }
import ./links { attempt_address }
import ./side_scroller { SideScroller }
import ./tally { Tally }

data Row {
  id: Text,
  name: Text,
  email: Text,
  passed: Int,
  extra_credit: Int,
  test_pieces_passed: Int,
}

Row is fields.Fields

fn Row.new(person: Person, standings: [Standing]) -> Row {
  Tally { passed, extra_credit, test_pieces_passed, .. } =
    Tally(standings.filter(it => it.apprentice_id == person.id))
  Row {
    id: person.id,
    name: person.name,
    email: person.email,
    passed,
    extra_credit,
    test_pieces_passed,
  }
}

// A pattern's column has the pattern's id as its field.
fn columns_for(patterns: [Pattern]) -> List<Column> {
  var columns: List<Column> = [
    data_table.column("name", "Apprentice"),
    data_table.column("passed", "Passed"),
    data_table.column("extra_credit", "Extra credit"),
    data_table.column("test_pieces_passed", "Test pieces passed"),
  ]
  for pattern in patterns {
    if pattern.stage is :draft { continue }
    kind = if pattern.design.terms is none { "" } else { " (test piece)" }
    columns.push(data_table.column(pattern.id, "{pattern.design.title}{kind}", has_data: false))
  }

  columns
}

// For an apprentice who has no attempt at this test piece.
fn sitting_text(test_piece: Pattern, sitting: Sitting?) -> Text {
  begun = sitting else return "Not started"
  if begun.is_time_up or test_piece.stage is :released { "Nothing handed in" } else { "Started" }
}

view ClassScreen() at "/class" in Shell {
  live everyone = await Server.people.list()
  live listed = await Server.patterns.list()
  live standings = await Server.progress.standings()
  live all_sittings = await Server.sittings.all()

  live by_square = Map.of(@standings, it => ((it.apprentice_id, it.pattern_id), it))
  live sittings_by_square = Map.of(@all_sittings, it => ((it.apprentice_id, it.pattern_id), it))
  live test_pieces = Map.of(@listed.filter(it => it.design.terms is not none), it => (it.id, it))
  live rows = @everyone.filter(it => it.is_in_class).map(person => Row(person, @standings))
  live columns = columns_for(@listed)
  live table = data_table.table(@rows, row => row.id, @columns, default_sort: "name")

  <title>"Class"</title>
  <header>
    <hgroup>
      <h1>"Class"</h1>
      <p>"Each apprentice's best pass, or else their latest attempt. Choose one to open it."</p>
    </hgroup>
    <div class="row legend">
      <GradeBadge grade={:extra_credit}/>
      <GradeBadge grade={:passed}/>
      <span class="badge">"Still trying"</span>
      <small>
        <span class="after-a-pass">"after a pass"</span>
        ": they had already passed that pattern, so classmates' setups were open by then."
      </small>
    </div>
  </header>
  <SideScroller class="class-table">
    <data_table.Table
      table={@table}
      label="Class"
      class="pin-first"
      cards={false}
      empty="No apprentices have joined yet. You can invite them from People."
    >
      view cell(row, field) {
        if field == "name" {
          <span class="name-cell"><NameAndAddress name={row.name} email={row.email}/></span>
        } else if field is "passed" | "extra_credit" | "test_pieces_passed" {
          {@table.cell_text(row, field)}
        } else if @by_square.get((row.id, field)) is some(standing) {
          <StandingLink standing={standing}/>
          if standing.follows_a_pass { <small class="after-a-pass">"after a pass"</small> }
        } else if @test_pieces.get(field) is some(test_piece) {
          <span class="muted">
            {sitting_text(test_piece, @sittings_by_square.get((row.id, field)))}
          </span>
        } else {
          <span class="muted">"–"</span>
        }
      }
    </data_table.Table>
  </SideScroller>
  if @table.page_count > 1 { <data_table.Footer table={@table}/> }
}

view StandingLink(standing: Standing) {
  live address = attempt_address(standing.pattern_id, standing.apprentice_id, standing.best_number)
  live grade = standing.verdict.grade
  live shafts = standing.verdict.shafts.with_noun("shaft", "shafts")

  if @grade.is_pass() {
    <GradeLink grade={@grade} href={@address} aria-label="{@grade.label}, {@shafts}">
      {@shafts}
    </GradeLink>
  } else {
    <a class="badge" href={@address}>{standing.attempt_count.with_noun("attempt", "attempts")}</a>
  }
}
