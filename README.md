# Homework from Sowing Day

This app runs a beginners' course at a community garden, where each deadline follows from what has happened in the learner's own plot. It's a web page and its server, written in Stet.

A mentor writes the tasks for a crop, and ties each to a *milestone*: the day that it's sown, sprouts or flowers. A learner records those days, and reports on each task, with a photo if they like. They get a to-do list, a calendar and forecasts of what's coming. Mentors accept reports or send them back, give more time, and see who is behind, has stalled or has put a date off. One learner's attempt at one crop is a *sowing*. If it fails they start again, and the old one stays on record.

NOTES.md has the rules that must always hold, and those that aren't given here.

## Trying it
You need Stet, and Node 22.15 or later. Start the server from this folder, with an address and a password for its first admin, who is also a mentor:

    ADMIN_EMAIL=you@example.com ADMIN_PASSWORD=a-long-password stet run --watch

1. Open http://127.0.0.1:8081, and sign in with that address and password.
2. Under **Crops**, press **Add three example crops**. Choose **Bush beans**, and press **Open to learners**.
3. Open the same address in a private window, and press **Create an account**. Enter ann@example.com, the name Ann and a password, and press **Join**. The server prints the mail that it would send her. Enter the code from that, and press **Join** again.
4. As Ann, press **Choose a crop**, **Bush beans** and **Start growing**. Each task says "No deadline yet".
5. Press **Record sowing**, and **Save** today's date. "Water in and label the row" now says "Due tomorrow", which is her first deadline.
6. Under that task, press **Write my report**, say what she did, and press **Hand in**.
7. In the admin's window, open **Reports**, and press **Accept** and then **Accept and lock**.
8. In Ann's window, the task now says "Accepted". Her day of sowing says "Locked by an accepted task", and she can no longer change it.

For a real course, set the time zone under **Garden settings**, and invite the other mentors under **People**. Both are in the account menu. What you save is kept in data/.

## Limits
- No photo can be removed, and a person's 500 MB is about 100 photos from a phone. After 1,000 photos, the refusal says that the site has no room, though the limit is that person's. The report is taken if it's sent again without its photo.
- A forecast ignores more time, and taking time back leaves no trace. A report that's sent back after its deadline is late, unless more time is given.
- Names aren't unique, and a mentor can't correct a member's. Renaming a crop renames its ended sowings too.
- Nothing links to a disabled person's sowings, and Learners forgets its search on going back.
- Anyone may join, and can then add 10 MB to Learners, until they're disabled.
- The app sends no reminders.

## What's proved
These hold for every change that's saved, including any kind that's added later (src/state.stet):
- Only the learner records their dates, says "Not yet", hands in a task or ends their sowing. Only a mentor reviews a report or changes extra time, and never their own. Only mentors write crops, and only admins change the garden's settings.
- An accepted task never changes, and nor does the date that it depends on.
- A new sowing carries nothing over. No sowing is removed, and none changes once it has ended. One is only finished once every task is accepted, and only fails once it's sown.
- Messages and corrected dates stay on record, and a report keeps its task as the mentor had written it.
- No milestone is given a day after the garden's today, and messages and endings are dated today. Once anyone has started a crop, saving a new time zone doesn't turn that day back.
- No crop is opened without a task, or loses its last one while it's open.

The server's answers are also proved to follow the rules, as src/brief.stet words them:
- A sowing has each of its tasks once, with the right deadline and status. None has a deadline, or is late, until its milestone is recorded.
- Forecasts, stalls and questions have the right days. Neither they, a crop's usual times nor "Not yet" move a deadline.
- More time is only saved for an allowed day. It moves no other deadline, and no forecast, stall or mark.
- Learners has the growing sowings of just those who aren't disabled, with the right days behind, stalls and marks, and the right counts of people behind and stalled. Moving a date never hides a stall.
- Each calendar has just the entries that belong on it, in order of their days.
- A mentor's decision goes to just the report that they saw, and is refused if that has gained a message or its date has changed.
- Only its learner or a mentor can open a sowing, and a learner is listed only the open crops.

The proofs take Stet's store and accounts on trust, and say nothing of what an earlier release saved. Each stops at the function that it's about. `stet prove --list-claims` lists them all, with some smaller ones.

## What's only tested
- It's only tested that the proved functions are given the right person, members and day, and that a fair step is accepted and saved as it was entered. src/season.tests plays generated seasons against a plain model for that.
- Everything on the page is only tested, including its wording, searches and layout, and the file for a calendar app.
- So are the queue of reports and its order, My plot, the numbering of attempts, and the rest of what's on Learners and the calendars, such as names and ended sowings.
- So are joining, invitations, roles and disabling, and that no reply tells one learner about another's plot or photos.
- So is that a photo loses its location. Words that someone has put inside its pixels or its color profile stay.
- So are working out the garden's day, races, lost replies, crashes, and opening the data of three earlier releases.

A few rules aren't proved, but are checked on every save. Dates and usual times are in order, a learner grows one sowing of a crop at a time, a sown crop isn't deleted, only a mentor sets someone else's name, and a learner's record stays within its room. An invitation to be a mentor or an admin keeps an admin as its sponsor, if its sponsor is known.

To check it all, run `stet prove --thorough`, and then `stet test --thorough --scripts`. The tests of layout need Chromium.

## Finding your way
- share/ has what both sides use, such as milestones, tasks and how a deadline is worked out.
- src/ is the server, and is best begun at sowing.stet, state.stet and access.stet. The tests are beside it, and their shared helpers are in scenes.tests.
- site/ is the page, which starts in site/src/app.stet.

The page uses Stet's look, icons, data_table, zoomable, dialog, toasts, tabs, menus, tooltips and combobox. It leaves these parts:
- uploads sends each file as it's chosen, but a photo has to be saved together with its report, so the form has a plain file field.
- data_table isn't used for the calendar, which is a grid of days, or for People, which is the starter's list.
- sortable has nothing to order, since tasks go by their milestone and days.
- shortcuts and panes suit a desk, and this is mostly used on a phone.

## Putting it online
For a hosting service, run `stet release --verify --target x86_64-linux-gnu` and then `stet deploy docker`, which adds a Dockerfile and out/backup. Ship everything in out/, and give it these settings. `stet doc DEPLOY BACKUPS` has the rest.
- HOST=0.0.0.0 serves other machines, and PORT is 8080 by default. HOSTS lists the names that people call it by, separated by commas, such as notes.example.com or a router's nas.lan or nas.fritz.box. The server refuses any other, apart from an address or a local name such as localhost.
- STET_BEHIND_PROXY=https says that a proxy in front of it handles TLS. With no proxy, as on a local network, set it to `none`. Passwords and cookies then travel unencrypted.
- DATA is the folder that it saves in, which has to be on a disk that lasts. After the first start, set DATA_THERE=1, so that it won't start empty if that disk is missing. Back it up with `out/backup --from FOLDER --to NEW_FOLDER`, and never with cp.
- ADMIN_EMAIL and ADMIN_PASSWORD add an admin. Use an address that's yours, since its mail can reset the password. If no admin can sign in, a new address adds another.
- SMTP is the mail relay's HOST:PORT, and SMTP_LOGIN is user:password@HOST if it needs a login. MAIL_FROM is the sender's address, and SITE_URL is where a mail's links lead.

## Upgrading
Back up first, since an earlier release may not be able to read what this one saves.
- Photos that an earlier release saved may still tell a mentor where they were taken.
- Crops from before usual times have none. Give them theirs under **Edit crop**, or their sowings get no forecasts, and can only stall before they're sown.
- Earlier releases didn't note who sent an invitation. If you removed an admin before upgrading, look through **People** for any that they left. The next removal of an admin withdraws all such invitations to be a mentor or an admin.
