// Learns how long a title usually takes to arrive.
import time { Date }
import ./issues { Issues }
import ./pattern { Numbering }

// With fewer arrivals than this, a single stray one would set the delay.
const fewest_arrivals = 3

// Older arrivals are forgotten, so that the delay follows a change of carrier.
const most_arrivals = 12

data Journey { received_on: Date, days: Int }

spec fn was_seen(days: Int, issues: Issues, replaced: Set<Numbering>) -> Bool {
  any numbering, issue in issues {
    issue.receipt is some(receipt)
      and not replaced.has(numbering)
      and days == max(time.days_between(issue.published_on, receipt.received_on), 0)
  }
}

// Returns the median delay of the latest arrivals, or none if there are too few. An issue may come
// before its cover date, but it's never expected before it. A replacement says nothing about the
// usual post, so those are left out.
pub fn learn(issues: Issues, replaced: Set<Numbering> = Set()) -> Int? {
  // It's never negative, and it's how late some issue really was that wasn't a replacement.
  claim if result is some(learned) { learned >= 0 and was_seen(learned, issues, replaced) }

  var by_arrival = Map<Int, Journey>()
  for numbering, issue in issues {
    invariant every _, seen in by_arrival {
      seen.days >= 0 and was_seen(seen.days, issues, replaced)
    }

    if replaced.has(numbering) { continue }
    receipt = issue.receipt else continue
    days = max(time.days_between(issue.published_on, receipt.received_on), 0)

    // A combined issue counts once, and couldn't have been posted before its last number was due.
    edit journey = by_arrival.get_or_insert(receipt.arrival_id, Journey {
      received_on: receipt.received_on,
      days,
    })

    journey.days = min(journey.days, days)
  }

  if by_arrival.size < fewest_arrivals { return none }
  journeys = by_arrival.values().sorted_by(journey => (journey.received_on, -journey.days))
  delays = journeys.last_items(most_arrivals).map(journey => journey.days).sorted()
  delays[delays.size / 2]
}
