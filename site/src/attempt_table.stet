// A table of attempts, newest first. Each row opens its attempt.
import fields
import extra/data_table { Column, FilterOption }
import widgets/relative_time { RelativeTime }
import ../../share/grading { Grade }
import ../../src/attempts { Summary }
import ./badges { GradeBadge, NameAndAddress }
import ./links { attempt_address }

data Row {
  pattern_id: Text,
  apprentice_id: Text,
  name: Text,
  email: Text,
  apprentice: Text,  // The filter goes by this, so it has both.
  pattern: Text,
  number: Int,
  grade: Grade,
  wrong_crossings: Int,
  shafts: Int,
  handed_in: Moment,
  feedback: Text,
}

Row is fields.Fields

fn Row.new(attempt: Summary, email: Str) -> Row {
  Summary { pattern_id, apprentice_id, apprentice, pattern, number, verdict, handed_in, feedback } =
    attempt
  Row {
    pattern_id,
    apprentice_id,
    name: apprentice,
    email,
    apprentice: "{apprentice} ({email})",
    pattern,
    number,
    grade: verdict.grade,
    wrong_crossings: verdict.wrong_crossings,
    shafts: verdict.shafts,
    handed_in,
    feedback: feedback?.text else "",
  }
}

fn columns_for(has_apprentice: Bool, has_pattern: Bool) -> List<Column> {
  grades = Grade.all.map(grade => FilterOption { value: grade.name, label: grade.label })
  var columns = List<Column>()
  if has_apprentice {
    columns.push(data_table.column("apprentice", "Apprentice", filter: true))
  }

  if has_pattern {
    columns.push(data_table.column("pattern", "Pattern", filter: true))
  }

  columns + [
    data_table.column("number", "Attempt"),
    data_table.column("grade", "Result", options: grades, cell_class: "card-top"),
    data_table.column("wrong_crossings", "Wrong crossings", cell_class: "wide-only"),
    data_table.column("shafts", "Shafts"),
    data_table.column("handed_in", "Handed in"),
    data_table.column("feedback", "Feedback", width: 240),
  ]
}

pub view AttemptTable(
  attempts: [Summary],
  addresses: Map<Text, Text>,
  has_apprentice: Bool,
  has_pattern: Bool,
) {
  live columns = columns_for(has_apprentice, has_pattern)
  live rows = attempts.map(attempt => Row(attempt, addresses.get(attempt.apprentice_id) else ""))
  live table = data_table.table(
    @rows,
    row => "{row.pattern_id} {row.apprentice_id} {row.number}",
    @columns,
    default_sort: "-handed_in",
  )

  if attempts.is_empty() {
    <p class="empty">"Nothing has been handed in yet."</p>
    return
  }

  <div class="stack">
    if has_apprentice or has_pattern { <data_table.Toolbar table={@table}/> }
    <data_table.Table table={@table} label="Attempts">
      view cell(row, field) {
        if field == @columns[0].field {
          <a
            class="row-link name-cell"
            href={attempt_address(row.pattern_id, row.apprentice_id, row.number)}
          >
            match field {
              "apprentice" => <NameAndAddress name={row.name} email={row.email}/>
              "number" => "Attempt {row.number}"
              else => "{@table.cell_text(row, field)}"
            }
          </a>
        } else if field == "pattern" {
          <span class="name-cell">{row.pattern}</span>
        } else if field == "grade" {
          <GradeBadge grade={row.grade}/>
        } else if field == "handed_in" {
          <RelativeTime at={row.handed_in} is_past={true}/>
        } else {
          {@table.cell_text(row, field)}
        }
      }
    </data_table.Table>
    if @table.page_count > 1 { <data_table.Footer table={@table}/> }
  </div>
}
