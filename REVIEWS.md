# Reviews

## 2027-01-09, at 1c5f99a

I found two small bugs. I found no wrong deadline, lost data or panic, and nobody who could see or change what isn't theirs. Each case below begins on March 1, 2027, with the example Bush beans, unless it says otherwise.

### Bugs, worst first

**1. A date that's moved from last year is shown without its year, so the warning before a lock misleads.**
- Input: Ann records sowing on March 5, 2026, moves it to February 28, 2027, and hands in "Water in and label the row". A mentor opens Reports.
- Right answer: the mentor can tell that the date was put off by 360 days. NOTES.md says that a milestone's earlier dates are shown on the sowing and in the form where a mentor would lock it, and locking can't be undone. Learners does say "Sowing moved from Mar 5, 2026 to Feb 28".
- What it did: under "Came on time", the form says "The day of sowing was changed from Mar 5 to Feb 28", which reads as five days earlier. The sowing says "changed from Mar 5". A move from March 1, 2026 to March 1, 2027 gives "changed from Mar 1 to Mar 1".

**2. Reports that came on the same day aren't in the order that they came, and the oldest can be left off.**
- Input: Ann joins, and then Bo. Bo hands in a task at 09:00. At 19:00 Ann hands in all 50 tasks of another crop. A mentor opens Reports.
- Right answer: Bo's is first. The screen says "Whoever has waited longest comes first", and NOTES.md says that it shows the 50 that have waited longest.
- What it did: it shows Ann's 50 and "1 more will appear as you answer these". With one report each, Ann's is above Bo's.

### For the owner to decide
I saw each of these. Each follows the ticket, NOTES.md or README.md, but could hurt someone.
- **A forecast ignores more time.** Dee sowed on February 18, sprouted on February 25, and is given until April 20 on "Thin the seedlings". She clears sprouting. The task says both "Likely due Mar 7 to Mar 14" and "More time until Apr 20", and her calendar has it on March 7, though it can't be due before April 20.
- **Taking time back leaves no trace.** Ann's task goes from due on March 8 to 20 days late, and nothing tells her that the time was taken back, or by whom. It can be done after she has handed in within that time, and her report then says "Came 20 days late".
- **More time can't be given ahead of a milestone,** which is the open question in NOTES.md. Ann sowed on February 8, and more time on "Check for slugs" is refused. She records sprouting on February 17, and is at once 9 days behind.
- **A slow review can make a punctual learner late.** Bo hands in on March 1 a task that's due on March 2. It's sent back on March 6, he answers that day, and it says "Came 4 days late". Nothing prompts the mentor to give more time as they send it back.
- **A stranger with many addresses can stop Learners.** Each account started and stopped a crop 768 times, with a note of 2,000 control characters, which added 9 MB to that screen's reply. With 24 accounts, made in about two minutes, it was refused with a 507. Disabling them mended it.
- **A date that's locked under a fast clock can't be put right.** With the clock 20 days fast, sowing is recorded on March 21 and locked. Once the clock is mended, the learner can neither correct it nor record sprouting, since that would come before sowing.
- **A full record refuses a corrected date,** as it does other steps. Stopping, "Not yet" and more time still work.
- **Words inside a photo's color profile reach the mentor.** I put them there by hand.

### What I tried
- **In scenes, on the page:** more time together with edited tasks, cleared dates, starting again and a restart of the server; two mentors changing a day at once; a date moved while a mentor confirms; a lost reply; a task edited under a half-written report; a tab left open overnight; the calendar's first and last months; odd text in the download; and the search on Learners and for a zone. I looked at the sowing on a phone, and at Learners and the calendar at 1280 wide.
- **On the built server:** a visitor and another learner asking for a sowing, its photo and more time; 15 callers at once; a report repeated before and after a kill; impossible dates; full records; and a store cut in half, with which it refuses to start, and says why.
- **Photos:** 41 JPEGs, PNGs, WebPs and GIFs, each with words planted in its details or after its end. All lost them, and drew the same in Chromium. I had no photos from a real phone.
