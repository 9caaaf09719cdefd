// Works out what a subscription was paid to bring, and never did.
import ./claims { Claims }
import ./fields { Amount, Money }
import ./issues { Issues, Volumes }
import ./pattern { Numbering }
import ./shelf { Shelf }

// Issues that are in neither `received` nor `missing` aren't due yet.
pub data Tally { expected: Size, received: Size, missing: List<Numbering> }

// An issue that's been claimed stays missing until it comes, even if the title's delay has grown.
pub fn tally(shelf: Shelf, standing: Claims, subscription_id: Int) -> Tally {
  claim every numbering: Numbering {
    result.missing.has(numbering)
      == (shelf.issues.get(numbering) is some(issue)
        and issue.subscription_id == subscription_id
        and issue.receipt is none
        and (shelf.is_missing(numbering) or standing.has(numbering)))
  }

  // None is listed twice, or it would be charged for twice.
  claim every numbering in result.missing { result.missing.count_of(numbering) == 1 }

  claim result.expected
    == shelf.issues.entry_list().count(entry => entry.value.subscription_id == subscription_id)
  claim result.received == shelf.issues.entry_list().count(
    entry => entry.value.subscription_id == subscription_id and entry.value.receipt is not none
  )
  claim result.received + result.missing.size <= result.expected

  var counted = Tally { expected: 0, received: 0, missing: [] }
  for numbering, issue in shelf.issues {
    if issue.subscription_id != subscription_id { continue }
    counted.expected += 1
    if issue.receipt is not none {
      counted.received += 1
    } else if shelf.why_missing(numbering) is not none or standing.has(numbering) {
      counted.missing.push(numbering)
    }
  }

  counted
}

// How many of a title's issues are in these volumes, under any subscription.
pub spec fn count_in(volumes: Volumes, issues: Issues) -> Int {
  issues.entry_list()
    .count(entry => volumes.first_volume <= entry.key.volume <= volumes.last_volume)
}

// How many issues were paid for by volume, and aren't among the title's.
pub fn short(volumes: Volumes?, issues: Issues) -> Size {
  claim result
    == if volumes is some(paid) { max(paid.issues - count_in(paid, issues), 0) } else { 0 }

  // Whatever the patterns predict, none that was paid for vanishes, and none is also short.
  claim if volumes is some(paid) {
    count_in(paid, issues) + result >= paid.issues
      and (result == 0 or count_in(paid, issues) + result == paid.issues)
  }

  paid = volumes else return 0
  max(paid.issues - issues.count((numbering, _) => paid.has(numbering)), 0)
}

// How many more issues the title has in the volumes than were paid for.
pub fn surplus(volumes: Volumes?, issues: Issues) -> Size {
  claim result
    == if volumes is some(paid) { max(count_in(paid, issues) - paid.issues, 0) } else { 0 }

  paid = volumes else return 0
  max(issues.count((numbering, _) => paid.has(numbering)) - paid.issues, 0)
}

// The part of the price that bought nothing. Every issue is worth the same.
pub fn missing_value(price: Money, missing: Size, expected: Size) -> Amount {
  require missing <= expected

  // It's the exact share, to the nearest cent.
  claim 2 * (result.units * expected - price.units * missing) <= expected
  claim 2 * (price.units * missing - result.units * expected) <= expected

  // An agency is never asked for more than it was paid, or for anything if nothing is missing.
  claim 0 <= result <= price
  claim if missing == 0 and expected > 0 { result == 0 }

  // That includes a subscription that brings no issue at all.
  claim if missing == expected { result == price }

  if expected == 0 { return price }
  price.mul_div(missing, expected, :half_up) else panic("a share is no more than the price")
}

expect missing_value(100, 1, 3) == 33.33 and missing_value(100, 2, 3) == 66.67
