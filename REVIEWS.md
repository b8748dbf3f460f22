# Reviews

## 2027-01-09, at 7c4d43d

This looked where the review below didn't, and found two more small bugs. I found no wrong deadline, lost data or panic, and nobody who could see or change what isn't theirs. The code is as that review found it, so its two bugs are still open. Each case begins on March 1, 2027, with the example Bush beans, unless it says otherwise.

### Bugs, worst first

**1. Searching Learners for "Stalled" finds nobody, though a row says so.**
- Input: Fay sowed on February 1, and is given until March 8 on "Water in and label the row", as in the ticket's case 7. Dee moves her sowing from February 20 to February 28. Cy has started, and hasn't sown. A mentor searches Learners for "Stalled", "No word", "Date changed", "On track" or "Not sown".
- Right answer: Fay's row for the first two, Dee's for the third, and Cy's for the last two, since those are the words in their rows. The search does find "Sprouted" in Stage and "slugs" in Late tasks, so a mentor has no reason to doubt it.
- What it did: each says "No results", while the count above has one person stalled. "attempt 2" doesn't find a second attempt either.

**2. A learner who has used up their 1,000 photos is told that the site is full, and to try later.**
- Input: on a crop of 21 tasks, Ann sends 50 reports on each of 20, each with a photo of one pixel. She then hands in the last task with another.
- Right answer: it's refused, since NOTES.md allows each person 1,000, and she's told that the limit is hers. Someone who reaches 500 MB is told "You don't have enough storage left for that."
- What it did: "This site has no room to save that. Please try again later.", with a 507. Neither is true. On the built server, someone else's photo was saved, and hers was still refused after a restart. Nothing tells her that the report would be taken without its photo.

### For the owner to decide
I saw each of these. None is plainly against the rules, but each could hurt someone.
- **Long names push "Behind by" out of sight, on every row.** At 1024 wide, with a crop called "Climbing French beans (spring course, raised beds)" and a learner called "María del Carmen Fernández Gutiérrez", Learners seems to end at "Accepted". One learner with a name of 99 letters and spaces does the same at 1280. The rest is there if the mentor scrolls sideways.
- **An admin's invitations outlast them.** Pat invites another address as an admin, and is then disabled. The link still works, and gives an admin, who may disable the others. It's listed under People, but nothing points it out when Pat is disabled.
- **A learner can take a mentor's name.** Ann renames herself "mo", and her thread reads "mo reported" and then "mo accepted this". A name can also be a character that draws nothing (U+3164). No mentor or admin can correct a member's name.
- **Renaming a crop changes the record.** Ann stops her Bush beans, and a mentor renames the crop "Radishes". Her record then says "Radishes, attempt 1". A sown crop can't be deleted, so a mentor may well reuse one.
- **Nothing leads to a disabled person's sowings.** NOTES.md says that their reports can still be reviewed there, but no link on Learners, Reports, the calendar, People or the crop goes to it. The mentor needs its address, or has to enable them.
- **500 MB is about 100 photos from a phone.** The hundredth of 5 MB was refused. They aren't made smaller, and none can be removed, so that learner can never send another.
- **My plot leaves the year out too.** A sowing day that's mistyped as March 5, 2026 reads "Sown Mar 5" on its card. It belongs with bug 1 below.
- **Learners forgets its search** when a mentor opens a row and comes back.

### What I tried
- **Accounts, in scenes:** inviting a member, or someone who's already invited; joining while invited; expired codes and links; being demoted or disabled with a screen open; a new password with a second device signed in; and a session that ends under a half-written report, followed by the same person's sign-in or another's.
- **Forms, in scenes:** odd numbers in a crop's ranges, and two mentors editing them; a report with a photo through a reload, Back, an outage and lost replies; a date or a report that changes while a mentor is replying, with their tab hidden or offline; starting again twice; and 36 runs of random steps by a mentor and a learner together.
- **Days:** midnight as the clocks change in New York, Santiago and Lord Howe; the two days after a move from Kiritimati to Pago Pago; and browsers in other zones and languages.
- **Layout:** the main screens at five widths from 320 to 1280 with long names, and the calendar in the dark.
- **On the built server:** 300 learners with three crops each, for whom a mentor's screens took under a second in Chromium; 3,000 messages of 2,000 characters in one sowing; both limits on photos; 70 refused photos of 9 MB, which left nothing on disk; two admins demoting each other at once, 150 times; restarts with other values of ADMIN_EMAIL; a second server on the same folder; missing photo files; and data saved by the build at e3a7869, before any saved type had changed, which opened as it was.
- **Not tried:** the Dockerfile and out/backup, since `stet deploy docker` needs a tool that wasn't installed; a real mail relay; and photos from a real phone.

## 2027-01-09, at 1c5f99a

I found two small bugs. I found no wrong deadline, lost data or panic, and nobody who could see or change what isn't theirs. Each case below begins on March 1, 2027, with the example Bush beans, unless it says otherwise.

### Bugs, worst first

**1. A date that's moved from last year is shown without its year, so the warning before a lock misleads.**
- Input: Ann records sowing on March 5, 2026, moves it to February 28, 2027, and hands in "Water in and label the row". A mentor opens Reports.
- Right answer: the mentor can tell that the date was put off by 360 days. NOTES.md says that a milestone's earlier dates are shown on the sowing and in the form where a mentor would lock it, and locking can't be undone. Learners does say "Sowing moved from Mar 5, 2026 to Feb 28".
- What it did: under "Came on time", the form says "The day of sowing was changed from Mar 5 to Feb 28", which reads as five days earlier. The sowing says "changed from Mar 5". A move from March 1, 2026 to March 1, 2027 gives "changed from Mar 1 to Mar 1".

**2. Reports that came on the same day aren't in the order that they came, and the oldest can be left off.**
- Input: Ann joins, and then Bo. Bo hands in a task at 09:00. At 19:00 Ann hands in all 50 tasks of another crop. A mentor opens Reports.
- Right answer: Bo's is first. The screen says "Whoever has waited longest comes first", and NOTES.md says that it shows the 50 that have waited longest.
- What it did: it shows Ann's 50 and "1 more will appear as you answer these". With one report each, Ann's is above Bo's.

### For the owner to decide
I saw each of these. Each follows the ticket, NOTES.md or README.md, but could hurt someone.
- **A forecast ignores more time.** Dee sowed on February 18, sprouted on February 25, and is given until April 20 on "Thin the seedlings". She clears sprouting. The task says both "Likely due Mar 7 to Mar 14" and "More time until Apr 20", and her calendar has it on March 7, though it can't be due before April 20.
- **Taking time back leaves no trace.** Ann's task goes from due on March 8 to 20 days late, and nothing tells her that the time was taken back, or by whom. It can be done after she has handed in within that time, and her report then says "Came 20 days late".
- **More time can't be given ahead of a milestone,** which is the open question in NOTES.md. Ann sowed on February 8, and more time on "Check for slugs" is refused. She records sprouting on February 17, and is at once 9 days behind.
- **A slow review can make a punctual learner late.** Bo hands in on March 1 a task that's due on March 2. It's sent back on March 6, he answers that day, and it says "Came 4 days late". Nothing prompts the mentor to give more time as they send it back.
- **A stranger with many addresses can stop Learners.** Each account started and stopped a crop 768 times, with a note of 2,000 control characters, which added 9 MB to that screen's reply. With 24 accounts, made in about two minutes, it was refused with a 507. Disabling them mended it.
- **A date that's locked under a fast clock can't be put right.** With the clock 20 days fast, sowing is recorded on March 21 and locked. Once the clock is mended, the learner can neither correct it nor record sprouting, since that would come before sowing.
- **A full record refuses a corrected date,** as it does other steps. Stopping, "Not yet" and more time still work.
- **Words inside a photo's color profile reach the mentor.** I put them there by hand.

### What I tried
- **In scenes, on the page:** more time together with edited tasks, cleared dates, starting again and a restart of the server; two mentors changing a day at once; a date moved while a mentor confirms; a lost reply; a task edited under a half-written report; a tab left open overnight; the calendar's first and last months; odd text in the download; and the search on Learners and for a zone. I looked at the sowing on a phone, and at Learners and the calendar at 1280 wide.
- **On the built server:** a visitor and another learner asking for a sowing, its photo and more time; 15 callers at once; a report repeated before and after a kill; impossible dates; full records; and a store cut in half, with which it refuses to start, and says why.
- **Photos:** 41 JPEGs, PNGs, WebPs and GIFs, each with words planted in its details or after its end. All lost them, and drew the same in Chromium. I had no photos from a real phone.
