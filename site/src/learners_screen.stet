// A mentor's first screen: how everyone is getting on.
import avatar { Avatar }
import locale
import widgets/tabs
import ../../src/roster { Roster }
import ./layout { Shell }
import ./roster_tables { EndedTable, GrowingTable }

table Group   | label: Str {
  growing     | "Growing"
  ended       | "Ended"
  not_started | "Not started"
}

table size_of(roster: Roster, group: Group) -> Int {
  _ | :growing     => roster.growing.size
  _ | :ended       => roster.ended.size
  _ | :not_started => roster.not_started.size
}

view LearnersScreen(edit show: Group = :growing) at "/learners" in Shell {
  live overview = await Server.roster.overview()

  <title>"Learners"</title>
  <hgroup><h1>"Learners"</h1><p>{locale.date(@overview.today, :full)}</p></hgroup>
  <dl class="stats">
    <div><dt>"People growing"</dt><dd>"{@overview.learners_growing}"</dd></div>
    <div>
      <dt>"People behind"</dt>
      <dd class.danger={@overview.learners_behind > 0}>"{@overview.learners_behind}"</dd>
    </div>
    <div>
      <dt>"Crops finished"</dt>
      <dd>"{@overview.ended.count(it => it.outcome is :finished)}"</dd>
    </div>
  </dl>
  <tabs.Tabs
    id="groups"
    aria-label="Sowings"
    items={Group.all}
    selected={@show}
    on.select={@show = value}
  >
    view label(group) { "{group.label} ({size_of(@overview, group)})" }
  </tabs.Tabs>
  <tabs.Panel id="groups">
    match @show {
      :growing => <GrowingTable rows={@overview.growing}/>
      :ended => <EndedTable rows={@overview.ended}/>
      :not_started => <NotStarted names={@overview.not_started}/>
    }
  </tabs.Panel>
}

view NotStarted(names: [Text]) {
  if names.is_empty() { <p class="empty">"Every learner has started a crop."</p> }
  <ul class="list">
    for i, name in names key i { <li><Avatar name={name}/><div>{name}</div></li> }
  </ul>
}
