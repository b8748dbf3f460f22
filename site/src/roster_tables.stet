// The mentors' tables of sowings. Each row opens its sowing.
import avatar { Avatar }
import fields
import time { Date }
import extra/data_table { Column, DataTable, column }
import ../../src/roster { Ended, Growing }
import ./wording

// A column that sorts by a field, but whose cells say something else. The search reads `words`, and
// not the field.
fn worded_column(
  field: Str,
  label: Str,
  words: List<Text>,
  cell_class: HtmlName? = none,
) -> Column {
  column(field, label, cell_class: cell_class, searchable: false, also_shows: words)
}

// The table would otherwise search the columns that the mentor has hidden.
fn searched_if_shown(columns: [Column]) -> List<Column> {
  columns.map(it => if it.hidden { Column { ..it, searchable: false, also_shows: [] } } else { it })
}

// A sowing, with the words that its cells say.
data GrowingRow { sowing: Growing, attempt: Text, stage: Text, accepted: Text, standing: Text }

GrowingRow is fields.Fields

fn growing_row(sowing: Growing, today: Date) -> GrowingRow {
  var standing = [verdict(sowing).words] + remarks(sowing, today)
  if sowing.stall is not none { standing.push("Stalled") }  // even if it says its days behind
  GrowingRow {
    sowing,
    attempt: attempt_words(sowing.attempt),
    stage: stage_words(sowing),
    accepted: "{sowing.accepted} of {sowing.task_count}",
    standing: standing.join(" "),
  }
}

pub view GrowingTable(rows: List<Growing>, today: Date) {
  live choices = data_table.column_choices()
  live columns = searched_if_shown(@choices.arrange([
    column("sowing.learner", "Learner", cell_class: "wrap"),
    column("sowing.crop", "Crop", filter: true, cell_class: "wrap", also_shows: ["attempt"]),
    worded_column("sowing.stage", "Stage", ["stage"], cell_class: "wrap"),
    worded_column("sowing.accepted", "Accepted", ["accepted"]),
    worded_column("sowing.days_behind", "Behind by", ["standing"]),
    column("sowing.late_tasks", "Late tasks", sortable: false, cell_class: "wrap"),
  ]))

  // The table leaves rows that tie in the order that it's given them.
  live ranked = rows.sorted_by(it => rank(it)).map(it => growing_row(it, today))
  live table = data_table.table(
    @ranked,
    row => row.sowing.id,
    @columns,
    default_sort: "-sowing.days_behind",
    choices: @choices,
  )

  <div class="roster">
    <data_table.Toolbar table={@table} class="roster-tools"/>
    <data_table.Table
      table={@table}
      label="Growing"
      class="in-pane roster-table"
      empty="Nobody is growing anything yet."
    >
      view cell(row, field) {
        match field {
          "sowing.learner" => <Learner id={row.sowing.id} name={row.sowing.learner}/>
          "sowing.crop" => <CropName name={row.sowing.crop} attempt={row.attempt}/>
          "sowing.stage" => "{row.stage}"
          "sowing.accepted" => "{row.accepted}"
          "sowing.days_behind" => <Standing sowing={row.sowing} today={today}/>
          else => "{row.sowing.late_tasks}"
        }
      }
    </data_table.Table>
    <data_table.Footer table={@table}/>
  </div>
}

// Those who are furthest behind come first, then the longest stalled, and then any moved date.
fn rank(row: Growing) -> (Int, Int) {
  if row.days_behind > 0 { return (0, -row.days_behind) }
  if row.stall is some(stall) { return (1, stall.expected_by.day_number()) }
  if row.moved_dates.is_empty() { (3, 0) } else { (2, 0) }
}

data EndedRow { sowing: Ended, attempt: Text, ended_on: Text }

EndedRow is fields.Fields

fn ended_row(sowing: Ended) -> EndedRow {
  EndedRow { sowing, attempt: attempt_words(sowing.attempt), ended_on: "{sowing.ended_on}" }
}

pub view EndedTable(rows: List<Ended>) {
  live choices = data_table.column_choices()
  live columns = searched_if_shown(@choices.arrange([
    column("sowing.learner", "Learner", cell_class: "wrap"),
    column("sowing.crop", "Crop", filter: true, cell_class: "wrap", also_shows: ["attempt"]),
    column("sowing.outcome", "Outcome"),
    worded_column("sowing.ended_on", "Ended", ["ended_on"]),
    column("sowing.note", "In their words", sortable: false, cell_class: "wrap"),
  ]))
  live worded = rows.map(it => ended_row(it))
  live table = data_table.table(
    @worded,
    row => row.sowing.id,
    @columns,
    default_sort: "-sowing.ended_on",
    choices: @choices,
  )

  <DataTable
    table={@table}
    label="Ended"
    class="in-pane roster-table"
    empty="No sowing has ended yet."
  >
    view cell(row, field) {
      match field {
        "sowing.learner" => <Learner id={row.sowing.id} name={row.sowing.learner}/>
        "sowing.crop" => <CropName name={row.sowing.crop} attempt={row.attempt}/>
        "sowing.outcome" => <span class="badge" class.success={row.sowing.outcome is :finished}>
          {row.sowing.outcome.label}
        </span>
        "sowing.ended_on" => "{row.ended_on}"
        else => "{row.sowing.note}"
      }
    }
  </DataTable>
}

view Learner(id: Str, name: Str) {
  <span class="learner">
    <Avatar name={name}/><a class="row-link" href="/sowings/{id}">{name}</a>
  </span>
}

fn attempt_words(attempt: Int) -> Text {
  if attempt > 1 { " · attempt {attempt}" } else { "" }
}

view CropName(name: Str, attempt: Str) {
  {name}
  if not attempt.is_empty() { <span class="muted">{attempt}</span> }
}

fn stage_words(sowing: Growing) -> Text {
  match (sowing.stage, sowing.days_at_stage) {
    (some(stage), 0) => "{stage.label} today"
    (some(stage), days) => "{stage.label} {wording.days(days)} ago"
    (none, 0) => "Not sown yet"
    (none, days) => "Not sown after {wording.days(days)}"
  }
}

data Verdict { words: Text, tone: Literal }

fn verdict(sowing: Growing) -> Verdict {
  if sowing.days_behind > 0 {
    Verdict { words: wording.days(sowing.days_behind), tone: "danger" }
  } else if sowing.stall is not none {
    Verdict { words: "Stalled", tone: "warning" }
  } else if sowing.moved_dates.is_empty() {
    Verdict { words: "On track", tone: "success" }
  } else {
    Verdict { words: "Date changed", tone: "warning" }
  }
}

fn remarks(sowing: Growing, today: Date) -> List<Text> {
  marks =
    sowing.moved_dates.map(it => wording.date_change(it.milestone, it.earliest, it.current, today))
  stall = sowing.stall else return marks
  [wording.expected_by(stall, today), wording.last_look(stall, today)] + marks
}

view Standing(sowing: Growing, today: Date) {
  live badge = verdict(sowing)

  <div class="standing">
    <span class="badge {@badge.tone}">{@badge.words}</span>
    for i, remark in remarks(sowing, today) key i { <small>{remark}</small> }
  </div>
}
