# Reviews

## 2027-01-07, of 5dae6d2

One bug, and none in the agents' reports. Below, today is 2027-01-07 and 12/5 means volume 12, number 5.
The title is a monthly with 12 issues a volume and a window of 365 days, and a subscription costs 120000.

### Bug: a check-in that was taken back keeps claims open for issues that aren't published yet

**Input.**
1. The pattern starts on 2026-11-01 with 12/1. The subscription runs from 2026-11-01 to 2027-10-31, and
   pays for 12 issues of volume 12. Send the draft for 12/1, whose reason is `overdue`.
2. Check in 12/2 by mistake.
3. The publisher postpones the volume, so enter a pattern that starts on 2027-03-01 with 12/1.
4. Take the check-in back.

**The right answer.** The claim is `withdrawn`, nothing is missing, and the agent's credit gets 409. That's
what steps 1 and 3 give by themselves. Only the mistaken check-in kept the claim open at step 3, and
NOTES.md's rule 8 says that no unanswered claim stays open on the strength of a later issue's check-in
that has been taken back. NOTES.md's line on "the latest date that has left it open" describes what the
program does, but rule 8 is one that must always hold, and the owner's exception is only for a longer delay.

**What it did.** The claim stays `sent`, and further reviews leave it so. The title's list has 12/1 as
`awaited`, dated 2027-03-01. Both the librarian's report and the agent's list it as missing, with 10000
uncredited, and the agent's credit of 10000 is accepted. It's the same for a subscription by date.

**It also reopens claims that were rightly withdrawn.**
1. A subscription for 2027 pays for 12 issues of volume 12, and its pattern is mistyped as starting on
   2026-01-01 with 12/1. Send the ten drafts, for 12/2 to 12/11.
2. Correct the start to 2027-01-01. All ten are withdrawn, as they should be.
3. Check in 12/1 as 12/11 by mistake, and correct the pattern's start to 2027-01-05.
4. Take the check-in back, and check in 12/1.

Nothing should be missing, and nothing is without the mistaken check-in. With it, the claims for 12/2 to
12/10 are `sent` again, and the report has those nine unpublished issues as missing, with 90000 uncredited.

### For the owner to decide

Each of these follows NOTES.md or README.md, and I saw each happen.
- **Splitting a term loses a claim that was sent in time.** One subscription covers 2025 and 2026, and a
  replacement is promised for 12/5, which is now past its deadline. Split it into two years with the same
  agency. The claim is withdrawn, no other can be sent, and the report says `missed_deadline`. Should a
  claim follow its issue within one agency?
- **A wrong agency can't be corrected once a claim has gone to it.** Correcting or removing the
  subscription gets 409 `in_use`. That agency's agents can now read its report, with the price, for good,
  and the right agency's get 404.
- **By date, a title that ceases owes nothing.** A subscription for 2026 got 12/1 to 12/6, and the title
  ceased on 2026-06-30. The report has 6 of 6 received and 0 missing. Nothing hints that `pays_for` would
  show 60000.
- **A refund can ask for an issue that we hold.** With that title paid for by volume, 12/7 comes after all
  and is checked in as `unexpected`. The report still has 6 short, and a refund asks for 60000.
- **A mended term can keep an issue that it didn't pay for.** A subscription for 2026 lacks 12/5, and 13/1
  has come before the renewal is entered. Mistype `ends_on` as 2027-12-31, and put it back. The report now
  expects 13, and 12/5 is worth 9230.77 and not 10000, until a renewal takes 13/1.
- **A new series within 180 days is taken as a correction.** 1/1, 1/3 and 1/4 came from August 2026 on. A
  pattern that starts again at 1/1 on 2027-01-01 is accepted, December's missing issue leaves the report,
  and the new 1/1 is a `duplicate`.

NOTES.md doesn't mention these two, which are small.
- Of an even number of delays, the "median" is the higher middle one: 10, 10, 100 and 100 days give 100.
- Taking back a credit leaves the agent's note, but a promise with no note then erases it. A credit with
  no note doesn't.

### What I tried, and found sound
- 160 random histories of 70 steps, eight at a time, with weekly and monthly patterns, numbers that run on,
  volumes, ceasing, refunds and two agencies. None got a 5xx. Each agent's report was the librarian's less
  the drafts, and the other agency got 404. Missing issues were listed and claimed, and a slip that was
  mended at once left open claims open.
- Strangers and every role on the report routes and five other lists. Repeats with an `idempotency-key`,
  including another agency's key and a changed body.
- Sixteen callers at once: 1,600 check-ins, and credits that would together exceed the price.
- NULs, accents, paging through names of 300 emoji, the largest numbers, and partial or null corrections.
- A title of 18,000 issues, and a weekly with 50 years of subscriptions and check-ins (0.04 s for one
  more). The daily review of 1,183 titles, made due by hand, took 12 s. An agent's list was the same after
  the server was killed and restarted.

I didn't move the clock, so I didn't see issues fall overdue or drafts lapse as days pass.
