# Notes

## Rules that must always hold

### Who may see and do what
- A **visitor** sees only the forms for signing in and joining. Anyone may join, as a learner.
- A **learner** sees the open crops and their own sowings. They start a sowing, record its dates, report on its tasks and end it. They never see another learner's sowing.
- A **mentor** also writes crops and tasks, sees every sowing and who is behind, accepts reports or sends them back, and gives more time. They may invite learners and disable them.
- An **admin** is a mentor who also gives out roles, and sets the garden's name and time zone.
- Nobody becomes a mentor or an admin by accepting an invitation whose sponsor has since been disabled or demoted. An invitation's *sponsor* is whoever most recently sent it or set its role.

### Deadlines
- A task has no deadline, and can't be late, until its milestone is recorded.
- Its usual deadline is then the milestone's date plus the task's days. If it has been given more time, the later of the two days is its deadline. It's late from the day after that.
- Nobody is late with a task that's waiting for a mentor, that's accepted, or that belongs to a sowing that has ended.
- Only a mentor gives or takes back more time, and never on their own sowing.
- More time changes just that task's deadline in that sowing, and never makes it earlier than the usual one.

### Dates
- Only the learner records, corrects or clears their dates. Not even an admin can.
- A date locks once a mentor accepts a task that depends on it.
- A crop is sown before it sprouts, and sprouts before it flowers, though two may fall on one day.
- No date is recorded in the future, and no change of time zone puts one there.
- A date that's corrected or cleared stays on record.
- No growing sowing says "On track" while a date that its tasks follow is unlocked, and is cleared or later than before.

### Forecasts and stalls
- A forecast is never a deadline. No range or "Not yet" changes a date, a deadline or who is late.
- No stalled sowing says "On track", whatever its learner answers.
- Moving a date doesn't hide a stall: the sowing stays stalled, or the date is marked.
- Only the learner says "Not yet".

### Reports
- Only the learner reports on their tasks, and only once the milestone is recorded.
- Only a mentor accepts a report or sends it back, and never their own.
- A mentor never accepts a report, or locks a date, that has changed since they saw it.
- A report keeps the task as it was when it was first reported on.
- Each message says truly who sent it, on which day and what they did. None is ever changed or removed.
- An accepted task stays accepted, just as it was.
- On Reports, no report comes ahead of one that has waited longer.

### Photos
- No newly sent photo is kept or given out with a location in its data.

### Starting again
- A restart never carries anything over: a new sowing has no dates, no looks, no extra time and no finished tasks.
- An old sowing stays on record. It's never removed, and never changes once it has ended.
- A learner has at most one sowing of a crop growing at a time.
- A learner can always stop a crop that they're growing.

## Other rules

### People and invitations
- Mentors work as a team, so any of them may edit any crop. A mentor can grow crops too. Their calendar also has what everyone else owes, but its download has only their own.
- Admins can demote or disable each other, but not themselves.
- People sign in again every 30 days.
- Someone whose account is disabled leaves the Learners screen and the mentors' calendars, and their reports leave the Reports screen and every count of waiting reports. Those can still be reviewed on their sowing.
- Disabling or demoting an admin withdraws each unused invitation to be a mentor or an admin that they sponsor, even if it has expired or is disabled. Restoring the admin doesn't bring it back, but the address can be invited afresh. Someone who is only invited to be an admin isn't one yet, so disabling or demoting them withdraws nothing.
- An invitation that an earlier release sent has no known sponsor until it's sent again, even if its role is set meanwhile. If it's to be a mentor or an admin, it works until any admin is next disabled or demoted, even if the admin who sent it was removed before the upgrade.

### The garden's day
- A day ends at midnight in the garden's time zone, which is UTC until an admin sets one.
- After a move to a zone that's behind, a garden where anyone has started a crop stays on the day that it had reached, until that day ends in the new zone, which can be up to 26 hours later.
- If the server's clock is set back, the garden follows it, even to before such a move. Anything dated meanwhile stays in the future, and a learner can correct such a date unless it has locked.

### Crops and tasks
- A crop begins closed. It can have 60 tasks, each due 0 to 365 days after its milestone.
- A mentor who tries to remove an open crop's last task is told to close the crop first, and can then remove it. A crop that an earlier release left open with no task stays open.
- Closing a crop stops new sowings. Those who are growing it carry on, and may start again if it fails.
- Writing, editing or removing a task applies at once to every growing sowing that hasn't reported on it, so it can make someone late at once.

### Sowings and their dates
- A date can be up to a year before the day that the learner started that sowing in the app. They may move it until it locks, even to a day after their report.
- The dates that a milestone had before it was corrected are shown on its sowing, and in the form where a mentor would lock it.
- Accepting a task locks only its own milestone, for good, and the page first says which date will lock. So the day of sowing can still move after a task that follows sprouting is accepted.
- A sowing that has ended keeps the tasks that it had, and its waiting reports are never reviewed.
- A day has its year if it's over 300 days from today, wherever it's a milestone's day or an earlier day of one, or is in a mark, a forecast, a stall or "More time until". Any day that would have its weekday, as in "Mon, Mar 1", also has its year if that isn't this one, and the year then takes the weekday's place.

### Reports and their queue
- A report needs words, and so does sending one back. A learner can add to one that's waiting, until the task has 50 messages.
- A mentor's reply is on the learner's first screen for a week, or until they answer it.
- If a date is cleared, the reports that depend on it leave the queue until it's recorded again.
- The Reports screen shows the 50 reports that have waited longest, and counts the rest. Each has waited since its first unanswered message came, within a day too, and even if the server's clock has been set back. So it keeps its place when it's added to, or comes back after a cleared date or a disabled account, and takes a new place after being sent back. Reports from an earlier release have only their day, so they come before all the others: by day, and then by who joined first, the crop and the task's place in the course.

### Photos and room
- A JPEG, PNG, WebP or GIF keeps only its picture, its colors and which way up it goes. The picture is unchanged, and an animation still plays. A color profile is kept whole. The file's name is dropped too, since that can tell a place.
- A photo that's cut off, or too damaged to tell its picture from the rest, is refused with its report. The message is at the photo field, and the words stay in the form. If only its Exif can't be read, it loses that, and so isn't turned.
- A photo may have 10 MB.
- One person's sowings may take 10 MB, apart from photos. That counts their text, the tasks that they keep, and 10 KB for each sowing, and holds about 70 crops of 20 tasks, with 2,000 plain letters in each task and each report. Nothing frees room, so the owner of a full record needs a new account or a higher limit. There's no limit on the number of accounts or of requests.
- Stopping or finishing, with its note, is never refused for lack of room, so each crop that's still growing can take a record further over. "Not yet" and more time take no room. Any other step of the learner's that would go over is refused, including starting again, though a mentor can still review them.

### More time
- A mentor gives it on the sowing, while that's growing, for a task that has a deadline and isn't accepted. The day is from today to 60 days ahead, and later than the usual deadline. For a task that has been reported on, that's counted from the task as it was then.
- Any mentor but the learner can replace the day, even with an earlier one, and is then named as having given it. They can take it back until the task is accepted or the sowing ends. If another mentor has changed the day since they saw it, nothing is saved, and they're told.
- It counts for "Came on time" even if it's given after the report came.
- It stays when the task is handed in, sent back, edited or accepted, and when the sowing ends. The task says "More time until Mar 8" and who gave it, on the sowing and on the Reports screen.
- If the usual deadline moves past the day, the task says that too. If the milestone is cleared, the task has no deadline, and the day counts again once it's recorded.

### Usual times, forecasts and stalls
- A crop has two ranges, which a mentor edits with its name: the days from sowing to sprouting, and from sprouting to flowering. Each is blank, or two whole numbers from 1 to 365, the first no greater than the second. An edit applies at once.
- A growing sowing awaits its first unrecorded milestone, provided that one of its tasks has no deadline. Otherwise it has no forecast or question, and can't stall.
- An unrecorded milestone is expected within its range, counted from the previous milestone's day. If that's only expected too, first is added to first and last to last. A task with no deadline is likely due within its milestone's forecast, plus its days.
- There's no forecast without a sowing day, or one that would be counted across a blank range. Once sprouting is recorded, flowering needs only its own range.
- Forecasts are on the sowing, and on its learner's calendar on their first days, after that day's deadlines. They're not in the download, the to-do list or anyone else's calendar. One that's a single day reads "Expected Mar 10". In the month grid, an expected milestone takes as many lines as its words need, except on a phone, where it's a dot.
- A sowing is stalled from the day after its awaited milestone's last expected day. For the day of sowing, that's 14 days after starting, on any crop. A stalled sowing has no forecasts. It and its row on Learners say when the milestone was expected by, and the latest look for it or "No word".
- My plot asks about the awaited milestone from its first expected day, or about the day of sowing once it's stalled. Once stalled, the question says when the milestone was expected by, and offers starting again if the crop is sown.
- "Not yet" saves today as the latest *look* for the awaited milestone, even if nothing is being asked, and is refused for any other. It hides that question today and for two more days, and doesn't limit which day can be recorded later. A look is kept if its milestone is recorded and then cleared.

### The Learners screen
- Someone is behind if they have a late task, by as many days as the oldest has been late. "People stalled" counts those with a stalled sowing. Neither a stall nor a mark counts as being behind, though someone may be both behind and stalled.
- A growing sowing has a *mark* for each milestone that's unlocked, and cleared or later than it once was, if one of its tasks follows it. It also does if the sowing awaits a milestone, and an unrecorded one has a range that's counted from this one. The mark gives the earliest day that it has had, and changes no deadline.
- A row says its days behind if it has a late task, or else "Stalled", or else "Date changed" if it's marked, or else "On track". It keeps its marks whichever it says. By default the rows go in that order too, with the most days behind first, the longest stalled first, and ties by name. Rows that tie in a column that's chosen instead keep this order.
- Under Growing and Ended, a search finds just the rows that show each word typed, or a word that contains it, whatever its capitals and accents. A stalled sowing counts as showing "Stalled" even if its row says its days behind. A column that the mentor has hidden isn't searched, and nor are the headings or the initials beside a name.
- From 320 wide, and with any names, every column is in view without scrolling sideways, and names are given in full. Below about 850, the rows are cards. The top bar may shorten the garden's name, and shorten or leave out one's own.
- On a phone of 390 by 800, once the zone is set, the first row shows without scrolling, unless its list of late tasks is very long.
