# Homework from Sowing Day

A beginners' course for a community garden, in which each deadline follows from the learner's own plot. It's a web page and its server, written in Stet.

- **Learners** choose a crop, record when it's sown, sprouts and flowers, and report on each task, with a photo if they like. They get a to-do list and a calendar. If a sowing fails they start again, and the old attempt stays on record.
- **Mentors** write each crop's tasks, accept reports or send them back, and see who is behind.

NOTES.md has the rules in full, and the questions that the brief left open.

## Starting it

    ADMIN_EMAIL=you@example.com ADMIN_PASSWORD=a-long-password stet run --watch

Open http://127.0.0.1:8081 and sign in as that admin. Set the garden's time zone, and under Crops add the three examples or write your own, and open them. Anyone can then join as a learner, with a code that's mailed to them, which `stet run` prints. Make someone a mentor under People, in the account menu. Admins can demote or disable each other.

The server also starts with no settings, but then nobody can write a crop. Running and testing need Node 22.15 or later. The full check is `stet prove --thorough`, and then `stet test --thorough --scripts`.

## What's proved

For every mutation, including any that's added later (src/state.stet and src/sowing_rules.stet):
- Only the learner changes a sowing's dates, or ends it.
- A date can't change once a task that depends on it has been accepted, and that task stays as it was.
- A new sowing has no dates, reports or finished tasks.
- A sowing is never removed, and never changes once it has ended.
- Only the learner hands a task in. Only a mentor who isn't that learner accepts it or sends it back, and only while it's handed in. Both need its milestone to be recorded.
- Only a mentor writes crops and tasks.

For the function that works out a sowing's tasks (src/assignments.stet):
- A task has no deadline, and isn't late, until its milestone is recorded. Its deadline is then that date plus its days.
- It's late just when that day is over, the sowing is still growing, and it's neither handed in nor accepted.
- It counts as accepted only if it was accepted in this sowing.
- None of the crop's tasks is left out of a growing sowing.

And for two more:
- `Sowing.set_date` never records a day after the one that it's told is today.
- `access.open` opens a sowing for just its learner and the mentors. The compiler checks that no export has another way to look inside one.

The proofs take Stet's store and accounts on trust.

## What's checked on every save
Dates are in order, a learner has one growing sowing of a crop, a crop that has been sown isn't deleted, and only an admin changes the garden's settings.

## What's only tested
- Everything on the page, and the lists, counts and calendars that are made from a sowing's tasks.
- Which day it is in the garden, and which wording of an edited task a sowing keeps.
- That a valid step is accepted. src/season.tests plays generated seasons against a plain model of the brief.
- That a mentor doesn't accept a report, or lock a date, that has changed since they saw it.
- That no reply tells one learner about another's plot, and that photos are as private as their sowing.
- Races, lost replies, crashes and restarts.

Photos are kept as they're sent, so a mentor could read where one was taken. The app sends no reminders.

## Finding your way
- share/ has what both sides use: milestones, tasks and how a deadline is worked out.
- src/ is the server. Begin with sowing.stet, state.stet and access.stet. Each file's tests are beside it.
- site/ is the page, which starts in site/src/app.stet.

The page uses Stet's look, icons, data_table, zoomable, dialog, toasts, tabs, menus, tooltips and combobox. It leaves these parts:
- uploads sends each file as it's chosen, but a photo has to be saved together with its report, so the form has a plain file field.
- data_table isn't used for the calendar, which is a grid of days, or for People, which is the starter's list.
- sortable has nothing to order, since tasks go by their milestone and days.
- shortcuts and panes suit a desk, and this is mostly used on a phone.

## Putting it online
For a hosting service, run `stet release --verify --target x86_64-linux-gnu` and then `stet deploy docker`, which adds a Dockerfile and out/backup. Ship everything in out/, and give it these settings. `stet doc DEPLOY BACKUPS` has the rest.
- HOST=0.0.0.0 serves other machines, and PORT is 8080 by default. HOSTS lists the names that people call it by, separated by commas, such as notes.example.com or a router's nas.lan or nas.fritz.box. The server refuses any other, apart from an address or a local name such as localhost.
- STET_BEHIND_PROXY=https says that a proxy in front of it handles TLS. With no proxy, as on a local network, set it to `none`. Passwords and cookies then travel unencrypted.
- DATA is the folder that it saves in, which has to be on a disk that lasts. After the first start, set DATA_THERE=1, so that it won't start empty if that disk is missing. Back it up with `out/backup --from FOLDER --to NEW_FOLDER`, and never with cp.
- ADMIN_EMAIL and ADMIN_PASSWORD add an admin. Use an address that's yours, since its mail can reset the password. If no admin can sign in, a new address adds another.
- SMTP is the mail relay's HOST:PORT, and SMTP_LOGIN is user:password@HOST if it needs a login. MAIL_FROM is the sender's address, and SITE_URL is where a mail's links lead.
