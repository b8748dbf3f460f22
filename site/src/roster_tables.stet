// The mentors' tables of sowings. Each row opens its sowing.
import avatar { Avatar }
import time { Date }
import extra/data_table { DataTable, column }
import ../../src/roster { Ended, Growing }
import ./wording

pub view GrowingTable(rows: List<Growing>, today: Date) {
  live columns = [
    column("learner", "Learner", cell_class: "wrap"),
    column("crop", "Crop", filter: true, cell_class: "wrap"),
    column("stage", "Stage", cell_class: "wrap"),
    column("accepted", "Accepted"),
    column("days_behind", "Behind by"),
    column("late_tasks", "Late tasks", sortable: false, cell_class: "wrap"),
  ]

  // The table leaves rows that tie in the order that it's given them.
  live ranked = rows.sorted_by(row => rank(row))
  live table = data_table.table(@ranked, row => row.id, @columns, default_sort: "-days_behind")

  <div class="roster">
    <data_table.Toolbar table={@table} class="roster-tools"/>
    <data_table.Table table={@table} label="Growing" class="in-pane roster-table" empty="Nobody is growing anything yet.">
      view cell(row, field) {
        match field {
          "learner" => <Learner id={row.id} name={row.learner}/>
          "crop" => <CropName name={row.crop} attempt={row.attempt}/>
          "stage" => <Stage row={row}/>
          "accepted" => "{row.accepted} of {row.task_count}"
          "days_behind" => <Standing row={row} today={today}/>
          else => "{row.late_tasks}"
        }
      }
    </data_table.Table>
    <data_table.Footer table={@table}/>
  </div>
}

// Those who are furthest behind come first, then the longest stalled, and then any moved date.
fn rank(row: Growing) -> (Int, Int) {
  if row.days_behind > 0 { return (0, -row.days_behind) }
  if row.stall is some(stall) { return (1, stall.expected_by.day_number()) }
  if row.moved_dates.is_empty() { (3, 0) } else { (2, 0) }
}

pub view EndedTable(rows: List<Ended>) {
  live columns = [
    column("learner", "Learner", cell_class: "wrap"),
    column("crop", "Crop", filter: true, cell_class: "wrap"),
    column("outcome", "Outcome"),
    column("ended_on", "Ended"),
    column("note", "In their words", sortable: false, cell_class: "wrap"),
  ]
  live table = data_table.table(rows, row => row.id, @columns, default_sort: "-ended_on")

  <DataTable table={@table} label="Ended" class="in-pane roster-table" empty="No sowing has ended yet.">
    view cell(row, field) {
      match field {
        "learner" => <Learner id={row.id} name={row.learner}/>
        "crop" => <CropName name={row.crop} attempt={row.attempt}/>
        "outcome" => <span class="badge" class.success={row.outcome is :finished}>
          {row.outcome.label}
        </span>
        else => "{@table.cell_text(row, field)}"
      }
    }
  </DataTable>
}

view Learner(id: Str, name: Str) {
  <span class="learner">
    <Avatar name={name}/><a class="row-link" href="/sowings/{id}">{name}</a>
  </span>
}

view CropName(name: Str, attempt: Int) {
  {name}
  if attempt > 1 { <span class="muted">" · attempt {attempt}"</span> }
}

view Stage(row: Growing) {
  match (row.stage, row.days_at_stage) {
    (some(stage), 0) => "{stage.label} today"
    (some(stage), days) => "{stage.label} {wording.days(days)} ago"
    (none, 0) => "Not sown yet"
    (none, days) => "Not sown after {wording.days(days)}"
  }
}

view Standing(row: Growing, today: Date) {
  <div class="standing">
    if row.days_behind > 0 {
      <span class="badge danger">{wording.days(row.days_behind)}</span>
    } else if row.stall is not none {
      <span class="badge warning">"Stalled"</span>
    } else if row.moved_dates.is_empty() {
      <span class="badge success">"On track"</span>
    } else {
      <span class="badge warning">"Date changed"</span>
    }
    if row.stall is some(stall) {
      <small>{wording.expected_by(stall, today)}</small>
      <small>{wording.last_look(stall, today)}</small>
    }
    for it in row.moved_dates {
      <small>{wording.date_change(it.milestone, it.earliest, it.current, today)}</small>
    }
  </div>
}
