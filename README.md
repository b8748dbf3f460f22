# Homework from Sowing Day

A beginners' course for a community garden, in which each deadline follows from the learner's own plot. It's a web page and its server, written in Stet.

- **Learners** choose a crop, record when it's sown, sprouts and flowers, and report on each task, with a photo if they like. They get a to-do list, a calendar and forecasts of what's coming, and are asked when a milestone is expected. If a sowing fails they start again, and the old attempt stays on record.
- **Mentors** write each crop's tasks and usual times, accept reports or send them back, give a learner more time on a task, and see who is behind, has stalled or has put a date off.

NOTES.md has the rules in full.

The server removes a photo's location, and its other details, before saving it. **Photos that an earlier release saved stay as they are,** so a mentor may still be able to read where those were taken.

Disabling or demoting an admin withdraws their unused invitations to be a mentor or an admin. **An earlier release didn't note who sent an invitation,** so each such one that it sent is withdrawn when any admin is next removed. If you removed an admin before upgrading, look through People for invitations that they left.

**Crops that an earlier release saved have no usual times.** Give them theirs under "Edit crop", or their sowings get no forecasts, and can only stall before they're sown. Back up before you upgrade, since an earlier release can't read what this one saves.

## Starting it

    ADMIN_EMAIL=you@example.com ADMIN_PASSWORD=a-long-password stet run --watch

Open http://127.0.0.1:8081 and sign in as that admin. Set the garden's time zone, and under Crops add the three examples or write your own, and open them. Anyone can then join as a learner, with a code that's mailed to them, which `stet run` prints. Make someone a mentor under People, in the account menu. Admins can demote or disable each other.

The server also starts with no settings, but then nobody can write a crop. Running and testing need Node 22.15 or later, and the tests of layout need Chromium. The full check is `stet prove --thorough`, and then `stet test --thorough --scripts`.

## What's proved
A *sowing* is one learner's attempt at one crop, and a *look* is the day on which they last answered "Not yet" about a milestone.

### Of every change that's saved
These hold for every way of saving a change, including any that's added later (src/state.stet and src/sowing_rules.stet). None may skip the proofs.
- Only the learner changes a sowing's dates, says "Not yet" about it, or ends it.
- A date can't change once a task that depends on it has been accepted, and that task stays as it was.
- A new sowing has no dates, corrections, looks, extra time, reports or finished tasks.
- A sowing is never removed, and never changes once it has ended.
- Only the learner hands a task in. Only a mentor who isn't that learner accepts it or sends it back, and only while it's handed in. Both need its milestone to be recorded.
- Each of those steps adds one message, which says who took it and what they did. No earlier message is dropped or changed.
- Only a mentor who isn't the learner gives more time, changes it or takes it back, and never once the task is accepted. It names the mentor who last gave it.
- A first report keeps the task as the mentor had written it, and that never changes. An ending keeps the crop's tasks as they stood.
- Each date that's replaced or cleared stays on record, and no correction is made up.
- A sowing is only finished once every task is accepted, and only fails once it's sown.
- No milestone is given a day after the garden's today. Starts, messages, looks and endings are dated today. Once anyone has started a crop, no change of settings turns that day back. That's proved for the moment of the change, and only tested for the hours after.
- No crop is opened without a task, or loses its last one while it's open.
- Only a mentor writes crops, their usual times and their tasks, and only an admin changes the garden's settings.

These are about changes, so they say nothing of what an earlier release saved. A server that refused everything would keep them too, so it's tested that fair steps are accepted. They take the garden's today on trust. Working it out is only tested, and a clock that's set back can still leave a date in the future.

### Of what the server works out
The claims' own wording of the rules is in src/brief.stet.
- **A sowing's tasks** (`assignments.all`). The list has each task once: as it was reported on, or else as it stood when the sowing ended, or else as the mentor has it now. A task has no deadline, and isn't late, until its milestone is recorded. Its deadline is then that date plus its days, or the day that a mentor gave if that's later, so more time never brings it forward. It's late just when that day is over, the sowing is still growing, and it's neither handed in nor accepted. It counts as accepted only if it was accepted in this sowing.
- **More time** (`extensions.set`). It's only changed while the sowing is growing, on one of its tasks that isn't accepted. A day is only saved if it's from today to 60 days ahead, and later than the task's usual deadline. Nothing else is changed, in that sowing or any other, and no other task's deadline or status moves, nor any forecast, stall, question or mark.
- **Forecasts, stalls and questions** (`sowings.summary`). A sowing is given just the forecasts, the stall and the question that NOTES.md describes, with the right days and the latest look. No look bears on whether it has stalled. A task that has a forecast has no deadline, and is neither due nor late.
- **Usual times and "Not yet" move no deadline.** Editing a crop's name or usual times (`crops.update`) changes no sowing and no task. "Not yet" (`outlook.add_look`) is allowed just for the milestone that the sowing is waiting for, and changes nothing but that milestone's look.
- **Who is behind or stalled** (`roster.roster_of`). A mentor is given the growing sowings of everyone who isn't disabled, and no others. Each is behind by as many days as its oldest late task has been late, and is given as stalled just when it is. The counts of people behind and people stalled are right, and count each person once.
- **Dates that were put off** (`roster.roster_of`). A date is marked just when it's unlocked, it's cleared or later than it once was, and something is counted from it: a task, or the usual time to a milestone that the sowing is still waiting for. The mark gives the earliest day that it has had. Moving or clearing a date of a stalled sowing leaves it stalled, or marks that date.
- **Calendars** (`calendar.calendar_of`). Everyone's has their own milestones, forecasts and deadlines, apart from tasks left undone when a sowing ended. A mentor's also has what's owed by everyone else who isn't disabled. There's nothing else on it, the entries are in order of their days, and each has the right day and status.
- **Reviews** (`reviews.decide`). A report isn't accepted or sent back if it has gained a message, or its milestone has a different date, since the mentor saw it. The mentor's answer goes to that report and no other.
- **Dates** (`Sowing.set_date`). A date is allowed just when the sowing is growing, the date isn't locked, and it's in order, not in the future and not over a year before the start.
- **Stopping** (`endings.stop`). It's allowed just when the sowing is the learner's own and is growing. That the sowing then ends is only tested.
- **Photos** (`photo.clean`). That a photo loses its location is only tested. It's proved that no file crashes the cleaner, apart from two functions that could only overflow at 4 GB, and that copying which way up a photo goes copies only a number from 1 to 8.
- **Who sees what** (src/access.stet). A request can only open a saved sowing for its learner or a mentor. That doesn't cover who is growing which crop, so it's only tested that this stays private. The list of crops and a crop's page give a learner just the open ones.

Each proof stops at the function or file that it names, so these are only tested:
- That it's given the right person, list of members and day, that what's saved is what the person entered, and that the page shows the answer.
- That a step that's allowed is then saved. A date or more time is still refused if it has changed since the person saw it. A full record can refuse a corrected date, though never stopping or "Not yet".

All the proofs take Stet's store and accounts on trust.

## What's checked on every save
Dates and ranges are in order, a range is within 1 to 365 days, a learner has one growing sowing of a crop, a sowing's crop exists and isn't deleted, only a mentor sets someone else's name, and nobody's own steps take their sowings over 10 MB, apart from stopping or finishing one (src/allowance.stet).

An invitation's sponsor is whoever changed it. No admin's change is saved if it would leave an unused invitation to be a mentor or an admin with a sponsor who is disabled or no longer an admin. That leaves out invitations whose sponsor isn't known.

## What's only tested
- Everything on the page. That includes the file for a calendar app, "Came on time", what a task says about its extra time, which days have their year, that the month grid doesn't cut off an expected milestone, that a stalled row doesn't say "On track", the order of the rows, what a search finds, that long names leave every column in view, and that the first row fits a phone. A row with a very long list of late tasks can still be taller than the screen.
- That data from three earlier releases opens as it was, with its deadlines, waiting reports and unused invitations (src/earlier_data.tests).
- The review queue, including its order and that it leaves out those who are disabled, the learner's first screen and the numbering of attempts.
- On the Learners screen and the calendars: names and titles, that nothing is listed twice, the other counts and columns, and the lists of ended sowings, of people who haven't begun and of tasks with no date yet.
- Which day it is in a time zone, and that the garden's day has begun somewhere on Earth, whatever the clock and the zone have been.
- That a fair step is accepted. src/season.tests plays generated seasons against a plain model of the brief. Two learners grow one crop, say "Not yet", and stop, finish or start again, while a mentor edits its tasks and ranges, gives more time, takes it back and changes the zone.
- That each rule for a saved change refuses a bad one (src/state.tests).
- That no reply tells one learner about another's plot, even by a count or a refusal, and that photos are as private as their sowing.
- That a photo keeps just its picture, colors and orientation (src/photos/). Its pixels and its color profile aren't decoded, so words that someone has put inside those stay.
- Joining, inviting, withdrawing an invitation, roles and disabling. src/invitations.tests plays generated invitations and removals of admins against a plain model.
- Races, lost replies, crashes and restarts.

The app sends no reminders.

## Finding your way
- share/ has what both sides use: milestones, tasks and how a deadline and a forecast are worked out.
- src/ is the server. Begin with sowing.stet, state.stet and access.stet. Each file's tests are beside it, and src/photos/ cleans photos.
- site/ is the page, which starts in site/src/app.stet.

The page uses Stet's look, icons, data_table, zoomable, dialog, toasts, tabs, menus, tooltips and combobox. It leaves these parts:
- uploads sends each file as it's chosen, but a photo has to be saved together with its report, so the form has a plain file field.
- data_table isn't used for the calendar, which is a grid of days, or for People, which is the starter's list.
- sortable has nothing to order, since tasks go by their milestone and days.
- shortcuts and panes suit a desk, and this is mostly used on a phone.

## Putting it online
For a hosting service, run `stet release --verify --target x86_64-linux-gnu` and then `stet deploy docker`, which adds a Dockerfile and out/backup. Ship everything in out/, and give it these settings. `stet doc DEPLOY BACKUPS` has the rest.
- HOST=0.0.0.0 serves other machines, and PORT is 8080 by default. HOSTS lists the names that people call it by, separated by commas, such as notes.example.com or a router's nas.lan or nas.fritz.box. The server refuses any other, apart from an address or a local name such as localhost.
- STET_BEHIND_PROXY=https says that a proxy in front of it handles TLS. With no proxy, as on a local network, set it to `none`. Passwords and cookies then travel unencrypted.
- DATA is the folder that it saves in, which has to be on a disk that lasts. After the first start, set DATA_THERE=1, so that it won't start empty if that disk is missing. Back it up with `out/backup --from FOLDER --to NEW_FOLDER`, and never with cp.
- ADMIN_EMAIL and ADMIN_PASSWORD add an admin. Use an address that's yours, since its mail can reset the password. If no admin can sign in, a new address adds another.
- SMTP is the mail relay's HOST:PORT, and SMTP_LOGIN is user:password@HOST if it needs a login. MAIL_FROM is the sender's address, and SITE_URL is where a mail's links lead.
