// A mentor's first screen: how everyone is getting on.
import avatar { Avatar }
import icons { Icon }
import locale
import widgets/tabs
import ../../src/account
import ../../src/garden
import ../../src/roster { Roster }
import ./layout { Shell }
import ./roster_tables { EndedTable, GrowingTable }

table Group   | label: Str {
  growing     | "Growing"
  ended       | "Ended"
  not_started | "Not started"
}

table size_of(roster: Roster, group: Group) -> Int {
  _ | :growing     => roster.growing.size
  _ | :ended       => roster.ended.size
  _ | :not_started => roster.not_started.size
}

view LearnersScreen(edit show: Group = :growing) at "/learners" in Shell {
  live overview = await Server.roster.overview()
  live me = await Server.account.me()
  live settings = await Server.garden.settings()

  <title>"Learners"</title>
  <header>
    <hgroup><h1>"Learners"</h1><p>{locale.date(@overview.today, :full)}</p></hgroup>
    <a class="button" href="/people"><Icon name={icons.user_plus}/>"Invite someone"</a>
  </header>
  if @me.is_admin and @settings.zone is none {
    <p class="alert warning">
      <span>
        "Deadlines end at midnight UTC until you "
        <a href="/garden">"set the garden's time zone"</a> "."
      </span>
    </p>
  }
  <dl class="stats">
    <div><dt>"People growing"</dt><dd>"{@overview.learners_growing}"</dd></div>
    <div>
      <dt>"People behind"</dt>
      <dd class.danger={@overview.learners_behind > 0}>"{@overview.learners_behind}"</dd>
    </div>
    <div>
      <dt>"People stalled"</dt>
      <dd class.warning={@overview.learners_stalled > 0}>"{@overview.learners_stalled}"</dd>
    </div>
    <div>
      <dt>"Crops finished"</dt>
      <dd>"{@overview.ended.count(it => it.outcome is :finished)}"</dd>
    </div>
  </dl>
  <tabs.Tabs
    id="groups"
    aria-label="Sowings"
    items={Group.all}
    selected={@show}
    on.select={@show = value}
  >
    view label(group) { "{group.label} ({size_of(@overview, group)})" }
  </tabs.Tabs>
  <tabs.Panel id="groups">
    match @show {
      :growing => <GrowingTable rows={@overview.growing} today={@overview.today}/>
      :ended => <EndedTable rows={@overview.ended}/>
      :not_started => <NotStarted names={@overview.not_started}/>
    }
  </tabs.Panel>
}

view NotStarted(names: [Text]) {
  if names.is_empty() { <p class="empty">"Every learner has started a crop."</p> }
  <ul class="list">
    for i, name in names key i { <li><Avatar name={name}/><div>{name}</div></li> }
  </ul>
}
