// The mentors' tables of sowings. Each row opens its sowing.
import avatar { Avatar }
import fields
import time { Date }
import extra/data_table { Column, DataTable, column }
import ../../share/milestones { Milestone }
import ../../share/reporting { Outcome }
import ../../src/roster { Ended, Growing }
import ./wording

// ## What both tables have

// Whose sowing a row is, and of what. The suffix is " · attempt 2", or blank for a first attempt.
data RowHead { id: Text, learner: Text, crop: Text, crop_suffix: Text }

RowHead is fields.Fields

fn row_head(id: Str, learner: Str, crop: Str, attempt: Int) -> RowHead {
  RowHead { id, learner, crop, crop_suffix: if attempt > 1 { " · attempt {attempt}" } else { "" } }
}

// Each row needs a RowHead in a field called `head`, which gives the first two columns.
helper sowing_table<T: fields.Fields + Owned + Copy>(
  rows: List<T>,
  id_of: fn(T) -> Text,
  default_sort: Str,
  other_columns: List<Column>,
) {
  live choices = data_table.column_choices()
  live columns = searched_if_shown(@choices.arrange(head_columns() + other_columns))
  pub live table =
    data_table.table(rows, id_of, @columns, default_sort: default_sort, choices: @choices)
}

fn head_columns() -> List<Column> {
  [
    column("head.learner", "Learner", cell_class: "wrap"),
    column("head.crop", "Crop", filter: true, cell_class: "wrap", also_shows: ["head.crop_suffix"]),
  ]
}

view HeadCell(head: RowHead, field: Str) {
  if field == "head.learner" {
    <span class="learner">
      <Avatar name={head.learner}/><a class="row-link" href="/sowings/{head.id}">{head.learner}</a>
    </span>
  } else {
    {head.crop}
    if not head.crop_suffix.is_empty() { <span class="muted">{head.crop_suffix}</span> }
  }
}

// A column that sorts by a field, but whose cells say something else. The search reads `words`, and
// not the field.
fn worded_column(
  field: Str,
  label: Str,
  words: List<Text>,
  cell_class: HtmlName? = none,
) -> Column {
  column(field, label, cell_class: cell_class, searchable: false, also_shows: words)
}

// The table would otherwise search the columns that the mentor has hidden.
fn searched_if_shown(columns: [Column]) -> List<Column> {
  columns.map(it => if it.hidden { Column { ..it, searchable: false, also_shows: [] } } else { it })
}

// ## Growing

// Three columns sort by a field of the sowing's, and are searched by the words that follow it here.
data GrowingRow {
  head: RowHead,
  stage: Milestone?,
  stage_words: Text,
  accepted: Int,
  accepted_words: Text,
  days_behind: Int,
  standing_words: Text,
  standing: Standing,
  remarks: List<Text>,
  late_tasks: Text,
}

GrowingRow is fields.Fields

fn growing_row(sowing: Growing, today: Date) -> GrowingRow {
  (standings, remarks) = (standings_of(sowing), remarks_on(sowing, today))
  GrowingRow {
    head: row_head(sowing.id, sowing.learner, sowing.crop, sowing.attempt),
    stage: sowing.stage,
    stage_words: stage_words(sowing),
    accepted: sowing.accepted,
    accepted_words: "{sowing.accepted} of {sowing.task_count}",
    days_behind: sowing.days_behind,
    standing_words: (standings.map(it => it.label()) + remarks).join(" "),
    standing: standings[0],
    remarks,
    late_tasks: sowing.late_tasks,
  }
}

pub view GrowingTable(rows: List<Growing>, today: Date) {
  // The table leaves rows that tie in the order that it's given them.
  live ranked = rows.map(it => growing_row(it, today)).sorted_by(it => it.standing.rank())
  live growing = sowing_table(@ranked, row => row.head.id, "-days_behind", [
    worded_column("stage", "Stage", ["stage_words"], cell_class: "wrap"),
    worded_column("accepted", "Accepted", ["accepted_words"]),
    worded_column("days_behind", "Behind by", ["standing_words"]),
    column("late_tasks", "Late tasks", sortable: false, cell_class: "wrap"),
  ])

  <div class="roster">
    <data_table.Toolbar table={@growing.table} class="roster-tools"/>
    <data_table.Table
      table={@growing.table}
      label="Growing"
      class="in-pane roster-table"
      empty="Nobody is growing anything yet."
    >
      view cell(row, field) {
        match field {
          "stage" => "{row.stage_words}"
          "accepted" => "{row.accepted_words}"
          "days_behind" => <StandingCell standing={row.standing} remarks={row.remarks}/>
          "late_tasks" => "{row.late_tasks}"
          else => <HeadCell head={row.head} field={field}/>
        }
      }
    </data_table.Table>
    <data_table.Footer table={@growing.table}/>
  </div>
}

fn stage_words(sowing: Growing) -> Text {
  match (sowing.stage, sowing.days_at_stage) {
    (some(stage), 0) => "{stage.label} today"
    (some(stage), days) => "{stage.label} {wording.days(days)} ago"
    (none, 0) => "Not sown yet"
    (none, days) => "Not sown after {wording.days(days)}"
  }
}

// ## A growing sowing's standing

type Standing = behind(days: Int) | stalled(expected_by: Date) | date_changed | on_track

// A sowing has one standing, or two if it's both behind and stalled. The first gives its badge and
// its place, and a search finds it by either.
fn standings_of(sowing: Growing) -> List<Standing> {
  var found = List<Standing>()
  if sowing.days_behind > 0 { found.push(:behind(sowing.days_behind)) }
  if sowing.stall is some(stall) { found.push(:stalled(stall.expected_by)) }
  if found.is_empty() {
    found.push(if sowing.moved_dates.is_empty() { :on_track } else { :date_changed })
  }

  found
}

table Standing.label(self) -> Text {
  :behind(days) => wording.days(days)
  :stalled(_)   => "Stalled"
  :date_changed => "Date changed"
  :on_track     => "On track"
}

table Standing.tone(self) -> Literal {
  :behind(_)                   => "danger"
  :stalled(_) or :date_changed => "warning"
  :on_track                    => "success"
}

// Those who are furthest behind come first, then the longest stalled, and then any moved date.
table Standing.rank(self) -> (Int, Int) {
  :behind(days)         => (0, -days)
  :stalled(expected_by) => (1, expected_by.day_number())
  :date_changed         => (2, 0)
  :on_track             => (3, 0)
}

fn remarks_on(sowing: Growing, today: Date) -> List<Text> {
  marks =
    sowing.moved_dates.map(it => wording.date_change(it.milestone, it.earliest, it.current, today))
  stall = sowing.stall else return marks
  [wording.expected_by(stall, today), wording.last_look(stall, today)] + marks
}

view StandingCell(standing: Standing, remarks: [Text]) {
  <div class="standing">
    <span class="badge {standing.tone()}">{standing.label()}</span>
    for i, remark in remarks key i { <small>{remark}</small> }
  </div>
}

// ## Ended

data EndedRow { head: RowHead, outcome: Outcome, ended_on: Date, ended_on_words: Text, note: Text }

EndedRow is fields.Fields

fn ended_row(sowing: Ended) -> EndedRow {
  Ended { id, learner, crop, attempt, outcome, note, ended_on } = sowing
  head = row_head(id, learner, crop, attempt)
  EndedRow { head, outcome, ended_on, ended_on_words: "{ended_on}", note }
}

pub view EndedTable(rows: List<Ended>) {
  live worded = rows.map(it => ended_row(it))
  live ended = sowing_table(@worded, row => row.head.id, "-ended_on", [
    column("outcome", "Outcome"),
    worded_column("ended_on", "Ended", ["ended_on_words"]),
    column("note", "In their words", sortable: false, cell_class: "wrap"),
  ])

  <DataTable
    table={@ended.table}
    label="Ended"
    class="in-pane roster-table"
    empty="No sowing has ended yet."
  >
    view cell(row, field) {
      match field {
        "outcome" => <span class="badge" class.success={row.outcome is :finished}>
          {row.outcome.label}
        </span>
        "ended_on" => "{row.ended_on_words}"
        "note" => "{row.note}"
        else => <HeadCell head={row.head} field={field}/>
      }
    }
  </DataTable>
}
