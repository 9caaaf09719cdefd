# Notes

## Open questions
None.

## Rules that must always hold
1. A combined issue satisfies every number it covers, and no others.
2. An issue isn't claimed before it's overdue, unless a later one has arrived.
3. Changing a publishing pattern never alters an issue that's already checked in.
4. A missing issue gets a draft claim before the publisher's deadline, even if an earlier claim was
   withdrawn, and never has two claims open.
5. The renewal report lists every issue that's missing, and none that we hold.
6. An issue never has two credits at once, and a subscription's credits, on claims and refunds
   together, never exceed its price.
7. An agent sees and answers only the claims and refunds that were sent to their own agency. So an
   agent's report never names a draft.
8. No unanswered claim stays open on the strength of a later issue's check-in that has been taken
   back, whatever reason it was sent with.
9. Only a librarian's take-back removes a credit, and nothing else changes one.
10. No change of pattern makes an issue that we paid for by volume vanish. It's still one of the
    title's issues, or it's short, and never both.
11. No open refund asks for more than is due.
12. One slip and its mending leave an open claim as it was, unless the slip made it void or another
    was sent meanwhile.
13. An agent gets a report for each of their agency's subscriptions, and for no other.
14. The library and the agent always see the same missing issues, counts and amounts.
15. No pattern is replaced by one with a different first issue unless a librarian says so.
16. However fast the clock has been, a missing issue gets its draft once the clock is right.

## Other rules
These are the ones that neither SPEC.md nor README.md gives.

### Days and deadlines
- A day is a UTC day, as it is in Dakar. Dates that people enter are in the years 1900 to 2199.
- An issue is overdue once it's more than 14 days past its date plus the title's usual delay, or a
  week before its deadline if that's sooner, but never on the day that it comes out.
- The deadline is the issue's date plus the title's `claim_window_days`. That day is still in time.
- Toward the usual delay, a combined issue counts once, as its last number. A number doesn't count if
  it's unexpected or a duplicate, or if a replacement was ever promised for it.
- When the clock goes back to an earlier day, drafts follow it within seconds. One that has lapsed stays
  so, and its issue gets a new one. Sent claims wait for the title's next change or midnight. What people
  did meanwhile keeps the clock's date.

### Patterns, subscriptions and arrivals
- A monthly pattern has at most 5 days. A day that a month lacks means its last day.
- The library takes one copy of a title, so a second copy is entered as a second title. Subscriptions
  that would share both a day and a volume are refused with `terms_overlap`.
- A subscription by date doesn't pay for an issue whose volume another pays for.
- A subscription can't be removed while one of its issues is checked in, or once a claim or a refund
  has been sent.
- "A later one" is a checked-in issue of the title with a higher volume and number, under any of its
  subscriptions.
- An unexpected number may be a slip, so it's neither a later one nor one of the title's issues. It's
  kept, and is matched if a pattern or a subscription later predicts it.
- An arrival that covers no number, such as an index, needs a note. None may be dated in the future.
- An assistant may take back only their own check-ins. If a second copy has come, the issue goes to that.

### What becomes of a sent claim
Until it's credited, a sent claim follows its issue, even past its deadline. The first row that fits
applies, so taking back a check-in can reopen a claim that it closed.

| Its issue | The claim |
|-|-|
| Is checked in | Is supplied |
| Is no longer predicted, or is under another subscription | Is withdrawn |
| Is overdue | Is open |
| Has a later one checked in | Is open, and may rest on that later issue |
| Has just been postponed | Is withdrawn |
| Is anything else, as when the delay has grown | Is void if it's unanswered, and was sent as `later_issue_arrived` or rests on a later issue. Any other is open: the report has its issue as missing, and the title's list as `awaited` |

- *Postponed* means given a later date than any that has left the claim open. The claim still shows
  the date and the deadline that it was sent with.
- *Withdrawn* lasts until the issue is put back under the claim's subscription. That's on the date that
  it had when the claim was sent or withdrawn, or the latest that left the claim open. Any other date
  will do if a correction changes the issue's date or subscription, or predicts it again, and leaves it
  missing. An issue that only falls overdue as days pass gets a new draft instead.
- *Void* is withdrawn for good, even once the issue comes. If that goes missing, it gets a new draft.
- *Resting* begins when only a later issue's check-in keeps open, or brings back on a new date, an
  unanswered claim that was sent as `overdue`. It ends when the issue is overdue or is put back, or the
  claim is promised. Meanwhile a correction treats the claim as withdrawn, and its new dates don't count
  as having left it open. An upgrade takes an older claim to be resting if it was left open by a later
  date on which its issue isn't overdue, and that date is under 15 days old or a later issue is checked in.

### Answers and money
- No mail goes out: agents fetch their claims.
- An agent's answer with a note replaces the earlier note, and one with none leaves it.
- A credit, on a claim or a refund, may be for any amount that's left of the price. It stays if the
  issues come after all. A refunded issue that appears and then goes missing is claimed as usual.
- Taking back a credit removes its amount and its date. A claim that was promised is still promised.
- In the report, a credited issue that we lack is still missing. An issue is worth the price divided by
  `paid_for`, or by `expected` if it goes by date. If that's 0, the whole price is missing.
- `short` and the surplus go by the title's issues in the volumes, under any subscription.
- A refund has no deadline, and asks for all that's due, whatever the claims' credits leave of the price.
- An agent has the reports of past, present and future subscriptions. A corrected agency gets the
  report at once, and the old one loses it. The agent's list ignores `?agency_id=`.
