// Works out what a subscription was paid to bring, and never did.
import ./claims { Claims }
import ./fields { Amount, Money }
import ./issues { Issues, Volumes }
import ./pattern { Numbering }
import ./shelf { Shelf }

// Issues that are in neither `received` nor `missing` aren't due yet.
pub data Tally { expected: Size, received: Size, missing: List<Numbering> }

// An issue that's been claimed stays missing until it comes, even if the title's delay has grown.
pub fn tally(shelf: Shelf, standing: Claims, subscription_id: Int) -> Tally {
  claim every numbering: Numbering {
    result.missing.has(numbering)
      == (shelf.issues.get(numbering) is some(issue)
        and issue.subscription_id == subscription_id
        and issue.receipt is none
        and (shelf.is_missing(numbering) or standing.has(numbering)))
  }

  // None is listed twice, or it would be charged for twice.
  claim every numbering in result.missing { result.missing.count_of(numbering) == 1 }

  claim result.expected
    == shelf.issues.entry_list().count(entry => entry.value.subscription_id == subscription_id)
  claim result.received == shelf.issues.entry_list().count(
    entry => entry.value.subscription_id == subscription_id and entry.value.receipt is not none
  )
  claim result.received + result.missing.size <= result.expected

  var counted = Tally { expected: 0, received: 0, missing: [] }
  for numbering, issue in shelf.issues {
    if issue.subscription_id != subscription_id { continue }
    counted.expected += 1
    if issue.receipt is not none {
      counted.received += 1
    } else if shelf.why_missing(numbering) is not none or standing.has(numbering) {
      counted.missing.push(numbering)
    }
  }

  counted
}

// How many of a title's issues are in these volumes, under any subscription.
pub spec fn count_in(volumes: Volumes, issues: Issues) -> Int {
  issues.entry_list()
    .count(entry => volumes.first_volume <= entry.key.volume <= volumes.last_volume)
}

// How many fewer issues a title has than were paid for, or how many more.
pub data Difference { short: Size, surplus: Size }

// A subscription that goes by date has no volumes, and so no difference.
pub fn difference(volumes: Volumes?, issues: Issues) -> Difference {
  claim result.short
    == if volumes is some(paid) { max(paid.issues - count_in(paid, issues), 0) } else { 0 }
  claim result.surplus
    == if volumes is some(paid) { max(count_in(paid, issues) - paid.issues, 0) } else { 0 }

  // Whatever the patterns predict, none that was paid for vanishes, and none is also short.
  claim if volumes is some(paid) {
    count_in(paid, issues) + result.short >= paid.issues
      and (result.short == 0 or count_in(paid, issues) + result.short == paid.issues)
  }

  paid = volumes else return Difference { short: 0, surplus: 0 }
  extra = issues.count((numbering, _) => paid.has(numbering)) - paid.issues
  Difference { short: max(-extra, 0), surplus: max(extra, 0) }
}

// The part of a subscription's price that bought nothing. `paid_for` is none if it goes by date.
pub fn missing_value(
  price: Money,
  paid_for: Size?,
  counted: Tally,
  difference: Difference,
) -> Amount {
  // It's the share for the missing and the short issues, less any surplus, out of all that's owed.
  spec all_owed = paid_for else counted.expected
  spec all_lacked = max(counted.missing.size - difference.surplus, 0) + difference.short
  claim result == share_of(price, min(all_lacked, all_owed), all_owed)

  // We can't tell which issues were ours, so any surplus is taken to be among the missing ones.
  lacked = max(counted.missing.size - difference.surplus, 0) + difference.short

  // Credited issues may be kept from other volumes, but no more than the price is ever missing.
  owed: Size = paid_for else counted.expected
  share_of(price, min(lacked, owed), owed)
}

// What the lacked issues are worth, if the price was paid for `owed` and each is worth the same.
pub fn share_of(price: Money, lacked: Size, owed: Size) -> Amount {
  require lacked <= owed

  // It's the exact share, to the nearest cent.
  claim 2 * (result.units * owed - price.units * lacked) <= owed
  claim 2 * (price.units * lacked - result.units * owed) <= owed

  // An agency is never asked for more than it was paid, or for anything if we lack nothing.
  claim 0 <= result <= price
  claim if lacked == 0 and owed > 0 { result == 0 }

  // That includes a subscription that brings no issue at all.
  claim if lacked == owed { result == price }

  if owed == 0 { return price }
  price.mul_div(lacked, owed, :half_up) else panic("a share is no more than the price")
}

expect share_of(100, 1, 3) == 33.33 and share_of(100, 2, 3) == 66.67
