# Notes

## Open questions
None.

## Rules that must always hold
1. A combined issue satisfies every number it covers, and no others.
2. An issue isn't claimed before it's overdue, unless a later one has arrived.
3. Changing a publishing pattern never alters an issue that's already checked in.
4. A missing issue gets a draft claim before the publisher's deadline, even if an earlier claim was
   withdrawn, and never has two claims open.
5. The renewal report lists every issue that's missing, and none that we hold.
6. An issue never has two credits at once, and a subscription's credits, on claims and refunds
   together, never exceed its price.
7. An agent sees and answers only the claims and refunds that were sent to their own agency. So an
   agent's report never names a draft.
8. No unanswered claim stays open on the strength of a later issue's check-in that has been taken
   back, whatever reason it was sent with.
9. Only a librarian's take-back removes a credit, and nothing else changes one.
10. No change of pattern makes an issue that we paid for by volume vanish. It's still one of the
    title's issues, or it's short, and never both.
11. No open refund asks for more than is due.
12. One slip and its mending leave an open claim as it was, unless the slip made it void or another
    was sent meanwhile.
13. An agent gets a report for each of their agency's subscriptions, and for no other.
14. The library and the agent always see the same missing issues, counts and amounts.
15. No pattern is replaced by one with a different first issue unless a librarian says so.
16. However fast the clock has been, a missing issue gets its draft once the clock is right.

## Other rules
- A day is a UTC day, as it is in Dakar. Dates that people enter are in the years 1900 to 2199.
- An issue is overdue once it's more than 14 days past its date plus the title's usual delay, or a
  week before its deadline if that's sooner, but never on the day that it comes out.
- The deadline is the issue's date plus the title's `claim_window_days`. That day is still in time.
  No claim goes out after it, and the issue stays on the report as missing.
- The library takes one copy of a title, so its subscriptions can't share a day or a volume. If they'd
  share both, the refusal is `terms_overlap`. A second copy is entered as a second title.
- A subscription with `pays_for` pays for the issues of those volumes, up to the end of 2199, and no
  others. One without it pays for those dated in its term, unless another pays for their volume.
- No issue dated after a title's `ceased_on` is predicted, as if a new pattern had dropped it.
- The usual delay is the median of the last 12 arrivals, once there are 3, and is never negative. A
  combined issue counts once, as its last number. A number doesn't count if it's unexpected or a
  duplicate, or if a replacement was ever promised for it.
- "A later one" is a checked-in issue of the title with a higher volume and number, under any of its
  subscriptions. An unexpected number doesn't count, since it may be a slip.
- An unexpected number is kept, and is matched if a pattern or a subscription later predicts it. An
  arrival that covers no number, such as an index, needs a note. None may be dated in the future.
- An assistant may take back only their own check-ins. That reopens any claim that it closed, unless
  the claim is then void. If a second copy has come, the issue goes to that, and keeps its date and
  subscription.
- A title's history has to be entered oldest first, since a pattern replaces any later ones. An older
  pattern ends at the new one's date or number, whichever it reaches first.
- A pattern is refused if its first number is below an older one's. A new series is a new title.
- A monthly pattern has at most 5 days. A day that a month lacks means its last day.
- Drafts are made at each change to a title and just after each midnight, but only a librarian sends
  them. No mail goes out: agents fetch their claims.
- When the clock goes back to an earlier day, each title's drafts follow it within seconds. A draft
  that has lapsed stays so, and its issue gets a new one. Sent claims wait for the title's next change
  or midnight, in case the clock is now slow. What people did meanwhile keeps the clock's date.
- A sent claim stays open past its deadline, and if it was sent as `overdue` and doesn't rest on a
  later issue, when the delay grows, even if a take-back made it grow. The report then has its issue
  as missing, and the title's list as `awaited`.
- An unanswered claim that was sent as `overdue` rests on a later issue if only that one's check-in
  kept it open or brought it back on a new date, even an earlier one. That lasts until its issue is
  overdue or is put back, or the claim is promised. Meanwhile a correction treats it as withdrawn, and
  its new dates don't count as having left it open.
- An upgrade takes an older claim to rest on a later issue if it was left open by a later date on which
  its issue isn't overdue, and either that date is under 15 days old or a later issue is checked in.
- An unanswered claim that was sent as `later_issue_arrived`, or rests on a later issue, is void as
  soon as no later issue is checked in and its own isn't overdue. For the first kind, that's so even
  if it has been overdue and the delay has since grown. A void claim shows as `withdrawn` for good,
  even once its issue comes. If that goes missing, it gets a new draft. An answered claim is never void.
- A sent or promised claim is also withdrawn if its issue is dropped, moves to another subscription,
  or is postponed and no longer missing. It's treated as sent for the latest date that has left it
  open, so only a date after that one postpones it. It still shows the date and deadline that it was
  sent with.
- A withdrawn claim that was sent comes back when its issue is put back under its subscription, on
  the date that it had when the claim was sent or withdrawn, or the latest that left the claim open.
  Any other date will do if a correction changes the issue's date or subscription, or predicts it
  again, and leaves it missing. Any draft gives way, but another sent claim that stands doesn't, and a
  void claim never returns. Of several, the newest does. A postponed issue that only becomes overdue
  as days pass gets a new draft.
- A promised replacement isn't claimed again. The claim stays open until it comes or is credited.
- A credited issue is kept through pattern changes, and can still be checked in. The credit stays.
- A credit needn't match its issue's worth. The rest shows as `uncredited`.
- An agent's answer with a note replaces the earlier note, and one with none leaves it.
- Taking back a credit removes its amount and its date, and leaves the agent's note. A claim is `sent`
  again, or `replacement_promised` if it was promised, and its issue is no longer kept for it. The
  other rules apply at once, so it may end up supplied, withdrawn or, unless it was promised, void.
- A checked-in issue keeps its date, and belongs to the subscription that pays for it. If none does,
  it stays where it was. A credited issue stays with the subscription that was credited.
- A subscription's agency and currency are fixed once a claim or a refund is sent. It can't be removed
  after that, or while an issue is checked in.
- In the report, all of a subscription's issues are worth the same, and a credited issue that we lack
  is still missing. `uncredited` is the missing value less all credits, and never negative. By date,
  if no issue is predicted at all, the whole price is missing.
- By volume, an issue is worth the price divided by `paid_for`, and the missing value is that of the
  missing and short issues together, less any surplus, from zero up to the price. `short` and the
  surplus go by the title's issues in those volumes, under any subscription. An unexpected number isn't
  an issue, so it's short until a pattern predicts it.
- What's due as a refund is the worth of the short issues, less the credits on that subscription's
  refunds. A refund asks for all of it, whatever the claims' credits leave of the price. It has no
  deadline, and is withdrawn for good as soon as less is due, or if its credit is taken back. A
  subscription has one open at most.
- A refund's credit may be for more or less than was asked, and stays if the issues appear after all.
  One that then goes missing is claimed as usual, since a librarian chooses whether to send the draft.
- An agent has the reports of past, present and future subscriptions. A corrected agency gets the
  report at once, and the old one loses it. The agent's list ignores `?agency_id=`.
