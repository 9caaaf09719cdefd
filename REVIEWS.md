# Reviews

## 2027-01-07, of 5dae6d2

One bug, and none in the agents' reports. Below, today is 2027-01-07 and 12/5 means volume 12, number 5.
The title is a monthly with 12 issues a volume and a window of 365 days, and a subscription costs 120000.

### Bug: a check-in that was taken back keeps claims open for issues that aren't published yet

**Input.**
1. The pattern starts on 2026-11-01 with 12/1. The subscription runs from 2026-11-01 to 2027-10-31, and
   pays for 12 issues of volume 12. Send the draft for 12/1, whose reason is `overdue`.
2. Check in 12/2 by mistake.
3. The publisher postpones the volume, so enter a pattern that starts on 2027-03-01 with 12/1.
4. Take the check-in back.

**The right answer.** The claim is `withdrawn`, nothing is missing, and the agent's credit gets 409. That's
what steps 1 and 3 give by themselves. Only the mistaken check-in kept the claim open at step 3, and
NOTES.md's rule 8 says that no unanswered claim stays open on the strength of a later issue's check-in
that has been taken back. NOTES.md's line on "the latest date that has left it open" describes what the
program does, but rule 8 is one that must always hold, and the owner's exception is only for a longer delay.

**What it did.** The claim stays `sent`, and further reviews leave it so. The title's list has 12/1 as
`awaited`, dated 2027-03-01. Both the librarian's report and the agent's list it as missing, with 10000
uncredited, and the agent's credit of 10000 is accepted. It's the same for a subscription by date.

**It also reopens claims that were rightly withdrawn.**
1. A subscription for 2027 pays for 12 issues of volume 12, and its pattern is mistyped as starting on
   2026-01-01 with 12/1. Send the ten drafts, for 12/2 to 12/11.
2. Correct the start to 2027-01-01. All ten are withdrawn, as they should be.
3. Check in 12/1 as 12/11 by mistake, and correct the pattern's start to 2027-01-05.
4. Take the check-in back, and check in 12/1.

Nothing should be missing, and nothing is without the mistaken check-in. With it, the claims for 12/2 to
12/10 are `sent` again, and the report has those nine unpublished issues as missing, with 90000 uncredited.

### For the owner to decide

Each of these follows NOTES.md or README.md, and I saw each happen.
- **Splitting a term loses a claim that was sent in time.** One subscription covers 2025 and 2026, and a
  replacement is promised for 12/5, which is now past its deadline. Split it into two years with the same
  agency. The claim is withdrawn, no other can be sent, and the report says `missed_deadline`. Should a
  claim follow its issue within one agency?
- **A wrong agency can't be corrected once a claim has gone to it.** Correcting or removing the
  subscription gets 409 `in_use`. That agency's agents can now read its report, with the price, for good,
  and the right agency's get 404.
- **By date, a title that ceases owes nothing.** A subscription for 2026 got 12/1 to 12/6, and the title
  ceased on 2026-06-30. The report has 6 of 6 received and 0 missing. Nothing hints that `pays_for` would
  show 60000.
- **A refund can ask for an issue that we hold.** With that title paid for by volume, 12/7 comes after all
  and is checked in as `unexpected`. The report still has 6 short, and a refund asks for 60000.
- **A mended term can keep an issue that it didn't pay for.** A subscription for 2026 lacks 12/5, and 13/1
  has come before the renewal is entered. Mistype `ends_on` as 2027-12-31, and put it back. The report now
  expects 13, and 12/5 is worth 9230.77 and not 10000, until a renewal takes 13/1.
- **A new series within 180 days is taken as a correction.** 1/1, 1/3 and 1/4 came from August 2026 on. A
  pattern that starts again at 1/1 on 2027-01-01 is accepted, December's missing issue leaves the report,
  and the new 1/1 is a `duplicate`.

NOTES.md doesn't mention these two, which are small.
- Of an even number of delays, the "median" is the higher middle one: 10, 10, 100 and 100 days give 100.
- Taking back a credit leaves the agent's note, but a promise with no note then erases it. A credit with
  no note doesn't.

### What I tried, and found sound
- 160 random histories of 70 steps, eight at a time, with weekly and monthly patterns, numbers that run on,
  volumes, ceasing, refunds and two agencies. None got a 5xx. Each agent's report was the librarian's less
  the drafts, and the other agency got 404. Missing issues were listed and claimed, and a slip that was
  mended at once left open claims open.
- Strangers and every role on the report routes and five other lists. Repeats with an `idempotency-key`,
  including another agency's key and a changed body.
- Sixteen callers at once: 1,600 check-ins, and credits that would together exceed the price.
- NULs, accents, paging through names of 300 emoji, the largest numbers, and partial or null corrections.
- A title of 18,000 issues, and a weekly with 50 years of subscriptions and check-ins (0.04 s for one
  more). The daily review of 1,183 titles, made due by hand, took 12 s. An agent's list was the same after
  the server was killed and restarted.

I didn't move the clock, so I didn't see issues fall overdue or drafts lapse as days pass.

## 2027-01-07, of b4fe882

A second look, mainly at passing days, the clock, pattern histories and a library's worth of data. Two
bugs. The one above is still open. The title and the price are as above, unless it says otherwise.

### Bug: mending a pattern's mistyped year leaves last year's claims withdrawn, and its gaps unreported

**Input.**
1. The pattern starts on 2026-01-01 with 12/1, and there are subscriptions for 2026 and 2027. All of
   volume 12 but 12/5 is received, and the claim for 12/5 is sent.
2. The title goes to six issues a year from 13/1. Enter that pattern, but type 2026-01-01 for 2027-01-01.
3. Enter it again with 2027-01-01.

**The right answer.** The claim is still `sent`, and 2026's report has 12 expected, 12/5 missing and 10000
uncredited. That's what steps 1 and 3 give by themselves. By NOTES.md's rule 12, one slip and its mending
leave an open claim as it was. Or else step 2 is refused.

**What it did.** Both patterns get 201. The claim is `withdrawn`, and the agent's credit gets 409. The report
has 11 expected, 11 received, nothing missing and 0 uncredited, so it looks like a complete year. By
volume, 12/5 is `short` instead, and its claim is withdrawn too.

NOTES.md does say that a pattern replaces those that begin on or after its date. But no reply says that
2026's was deleted, apart from leaving it out of the list, and no route can show it again. A librarian who
notices can restore the claim, by entering the old pattern from memory and then the new one a third time.

### Bug: once the clock has been fast, the daily review stops, and deadlines pass with no draft

I saw this in the tests' simulation, with `move_clock`, and the program unchanged.

**Input.**
1. The window is 90 days, the pattern starts on 2027-01-01 with 12/1, and a subscription covers 2027.
   Nothing arrives. On 2027-02-20, 12/1 has a draft, whose deadline is 2027-04-01.
2. The clock reads 2028-02-20 for a minute, and is then put right. No request is made meanwhile.
3. Let the days pass until 2027-05-03.

**The right answer.** By the next midnight 12/1 has a draft again, and 12/2 gets one before its deadline of
2027-05-02, as it does without step 2. Rule 4 says that a missing issue gets a draft in time, and NOTES.md
says that drafts are made just after each midnight.

**What it did.** The draft for 12/1 stays `lapsed`, 12/2 and 12/3 get none, and the only draft is for 12/12,
which isn't out until December. Restarts don't help. On 2027-05-03 the report has `missed_deadline` for
12/1 and 12/2. A change to the title starts its reviews again, but a title whose issues have stopped
coming gets no check-in to do that.

### For the owner to decide

Each of these follows NOTES.md, and I saw each happen.
- **A mended pattern can keep another year's issues.** Volume 11 was checked in as `unexpected`, and 2026
  lacks 12/5. Mistype 2026's pattern as starting with 11/1, and put it back. 2026 now expects 24, and 12/5
  is worth 5000. Then enter 2025's pattern and subscription: we hold all 12 issues, but its report has 0
  expected and the whole 120000 missing. Unlike the mended term above, the right subscription doesn't
  take them back.
- **An old slip at the desk counts once the renewal is entered.** 13/9 was typed in September 2026, and was
  `unexpected`. Entering 2027's subscription matches it, though it came almost a year before its date. So
  13/1 to 13/8 get drafts at once, and the report has 80000 missing.
- **Correcting this year deletes next year's pattern.** Six issues a year are entered from 13/1, and then
  12/12 is postponed by two weeks. The 2027 subscription goes back to expecting 12, with no warning.
  Postponing 12/10 past 13/1's date is instead refused, with advice to enter a new title.
- **A credit for an issue that then comes hides another's debt.** 12/5 and 12/8 are claimed, and 12/5 is
  credited with 10000 and then arrives. The report has 0 uncredited, while 12/8's claim is unanswered.
- **By volume, we can get all that we paid for and still be owed the whole price.** A subscription pays for 6
  issues of volume 12, the pattern predicts 12, and 6 came. The report has 120000 missing.
- **A pattern that's entered late, or not yet, overstates the debt.** By date, one that starts in July makes
  each of 2026's issues worth 20000. With none, a subscription for 2028 has its whole price missing today,
  and one that pays for a volume can be sent a refund for all of it.

README.md says that a write with the same `idempotency-key` is done once, and doesn't give two limits. A
check-in that was repeated 26 hours later was recorded again, as a `duplicate`. A repeated request for a
token issues another, and ends the first.

### What I tried, and found sound
- 80 titles with weekly patterns, each through 90 random steps and 555 days, against a separate model
  of NOTES.md. It checked issues, delays, claims, refunds and both reports after each step and each daily
  review, and found no difference and no 5xx. The days passed by moving every stored date back.
- In the simulation, a draft that's sent two seconds before its deadline ends, one that's sent as a leap day
  ends, and a clock that's eight years slow and is then put right.
- 2,000 titles with 22,000 subscriptions and 265,000 issues. A page of reports took 0.1 s, and an agent's
  1,005 reports for one year came once each.
- The daily review of all those, during 4,000 check-ins, with the database's connections cut ten times.
  Every title was reviewed, and the 30 requests that got 503 were retried by key and recorded once.
- 32 callers checking in one title at once, and a keyed repeat with a revoked token.
- Misspelled and repeated fields, odd prices and dates, cursors from other lists, and README.md's example.
  A search by name ignores case, but "etudes" doesn't find "Études".

I didn't try an upgrade from an older build, and didn't go through README.md's proved list again.
