// Learns how long a title usually takes to arrive.
import time { Date }
import ./issues { Arrival, Issues }
import ./pattern { Numbering }

// With fewer arrivals than this, a single stray one would set the delay.
const fewest_arrivals = 3

// Older arrivals are forgotten, so that the delay follows a change of carrier.
const most_arrivals = 12

data Journey { received_on: Date, days: Int }

// The arrival brought the highest number on its cover that many days late, and not as a
// replacement.
spec fn was_seen(days: Int, arrival: Arrival, issues: Issues, replaced: Set<Numbering>) -> Bool {
  any numbering in arrival.covers {
    arrival.covers.all(
      other => (other.volume, other.number) <= (numbering.volume, numbering.number)
    )
      and not replaced.has(numbering)
      and issues.get(numbering) is some(issue)
      and issue.receipt?.arrival_id == arrival.id
      and days == max(time.days_between(issue.published_on, arrival.received_on), 0)
  }
}

// A combined issue couldn't have been posted before its last number was due, so it counts as that
// number. One that's unexpected, a second copy or a replacement says nothing about the usual post.
fn journey_of(arrival: Arrival, issues: Issues, replaced: Set<Numbering>) -> Journey? {
  claim if result is some(journey) { was_seen(journey.days, arrival, issues, replaced) }

  last = try arrival.covers.max_by(each => (each.volume, each.number))
  issue = try issues.get(last)
  if issue.receipt?.arrival_id != arrival.id or replaced.has(last) { return none }
  days = max(time.days_between(issue.published_on, arrival.received_on), 0)
  Journey { received_on: arrival.received_on, days }
}

// Returns the median delay of the latest arrivals, or none if there are too few. An issue may come
// before its cover date, but it's never expected before it.
pub fn learn(arrivals: [Arrival], issues: Issues, replaced: Set<Numbering> = Set()) -> Int? {
  // It's never negative, and it's how late some arrival really was.
  claim if result is some(learned) {
    learned >= 0 and arrivals.any(arrival => was_seen(learned, arrival, issues, replaced))
  }

  journeys = arrivals
    .filter_map(arrival => journey_of(arrival, issues, replaced))
    .sorted_by(journey => (journey.received_on, -journey.days))

  if journeys.size < fewest_arrivals { return none }
  delays = journeys.last_items(most_arrivals).map(journey => journey.days).sorted()
  delays[delays.size / 2]
}
