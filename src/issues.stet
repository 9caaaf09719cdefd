// Which issues a title's subscriptions should bring, and which of those have come.
import sql { Row }
import time { Date }
import ./pattern { Numbering, Pattern, Prediction }

// One physical piece. A combined issue covers several numbers, and a supplement may cover none.
pub data Arrival { id: Int, received_on: Date, covers: List<Numbering> }

pub data Receipt { arrival_id: Int, received_on: Date }

// An issue is checked in once it has a receipt.
pub data Issue { subscription_id: Int, published_on: Date, receipt: Receipt? = none }

// All of one title's.
pub type Issues = Map<Numbering, Issue>

// A subscription pays for the issues dated from `starts_on` to `ends_on`, including both.
pub data Term is Row { id: Int, starts_on: Date, ends_on: Date }

spec fn Term.pays_for(self, date: Date) -> Bool { not (date < @starts_on or date > @ends_on) }

fn term_with(date: Date, terms: [Term]) -> Term? {
  terms.first_where(term => term.starts_on <= date <= term.ends_on)
}

pub fn expected(patterns: [Pattern], terms: [Term], ceased_on: Date? = none) -> Issues {
  claim every _, issue in result { issue.receipt is none }
  claim if terms.is_empty() { result.is_empty() }

  // The patterns are followed to the end of the last term, or until the title ceased.
  claim every last in terms {
    if terms.all(term => term.ends_on <= last.ends_on) {
      end = if ceased_on is some(day) and day < last.ends_on { day } else { last.ends_on }
      are_paid_for(result, pattern.predict(patterns, end), terms)
    }
  }

  // Nothing is awaited from a title after it has ceased.
  claim if ceased_on is some(day) {
    every _, issue in result { issue.published_on <= day }
  }

  latest = terms.max_by(term => term.ends_on)?.ends_on else return Issues()
  paid_for(pattern.predict(patterns, min(latest, ceased_on else latest)), terms)
}

// Every prediction in a term is an issue. Every issue is as predicted, and its subscription's term
// has its date.
spec fn are_paid_for(issues: Issues, predictions: [Prediction], terms: [Term]) -> Bool {
  has_all = every each in predictions {
    if terms.any(term => term.pays_for(each.published_on)) { issues.has(each.numbering) }
  }

  has_all and every numbering, issue in issues {
    predictions.has(Prediction { numbering, published_on: issue.published_on })
      and terms.any(term => term.id == issue.subscription_id and term.pays_for(issue.published_on))
  }
}

fn paid_for(predictions: [Prediction], terms: [Term]) -> Issues {
  claim every _, issue in result { issue.receipt is none }
  claim are_paid_for(result, predictions, terms)

  var issues = Issues()
  for each in predictions {
    term = term_with(each.published_on, terms) else continue
    issues[each.numbering] = Issue { subscription_id: term.id, published_on: each.published_on }
  }

  issues
}

// Returns a title's issues as they should now be: those that have come or are credited stay, and
// the rest are as `predicted`. Each with no receipt then goes to the first of `arrivals` that
// covers it.
pub fn reconciled(
  current: Issues,
  take predicted: Issues,
  arrivals: [Arrival],
  credited: Set<Numbering> = Set(),
) -> Issues {
  proved require every _, issue in predicted { issue.receipt is none }

  // No prediction alters or removes an issue that's checked in.
  claim every numbering, issue in current {
    if issue.receipt is not none { result.get(numbering) == issue }
  }

  // Nor does one move or remove an issue of which we have any copy.
  claim every numbering, issue in current {
    if has_come(arrivals, numbering) { is_placed_alike(result.get(numbering), issue) }
  }

  // No predicted issue is lost.
  claim every numbering, _ in old predicted { result.has(numbering) }

  // A credited issue is kept, with its date and its subscription.
  claim every numbering, issue in current {
    if credited.has(numbering) { is_placed_alike(result.get(numbering), issue) }
  }

  // Every other issue takes its predicted date and subscription, and goes if it isn't predicted.
  claim every numbering, issue in result {
    (current.get(numbering) is some(was)
        and (was.receipt is not none or has_come(arrivals, numbering) or credited.has(numbering)))
      or is_placed_alike((old predicted).get(numbering), issue)
  }

  // An arrival satisfies every expected number that it covers.
  claim every numbering, issue in result {
    if has_come(arrivals, numbering) { issue.receipt is not none }
  }

  // And it satisfies no others.
  claim every numbering, issue in result {
    if issue.receipt is some(receipt) and current.get(numbering) != issue {
      arrivals.any(arrival => arrival.id == receipt.arrival_id and arrival.covers.has(numbering))
    }
  }

  // Of several copies, the first is the one that's matched, and its date is the day of receipt.
  claim every numbering, issue in result {
    if issue.receipt is some(receipt) and current.get(numbering) != issue {
      any at, arrival in arrivals {
        receipt == Receipt { arrival_id: arrival.id, received_on: arrival.received_on }
          and arrival.covers.has(numbering)
          and every earlier in 0..at { not arrivals[earlier].covers.has(numbering) }
      }
    }
  }

  // An issue has no receipt if its check-in has just been taken back, but a second copy keeps it.
  covered = Set.of(arrivals.flat_map(arrival => arrival.covers))
  var issues = predicted
  for numbering, issue in current {
    if issue.receipt is not none or covered.has(numbering) or credited.has(numbering) {
      issues[numbering] = issue
    }
  }

  for arrival in arrivals { check_in(edit issues, arrival) }

  issues
}

// Gives each checked-in issue to the subscription whose term has its date, as when a term is split.
// One that's credited, or whose date is in no term, stays where it is.
pub fn refiled(current: Issues, terms: [Term], credited: Set<Numbering>) -> Issues {
  claim every numbering, _ in result { current.has(numbering) }
  claim every numbering, was in current {
    result.get(numbering) is some(issue) and is_refiled(was, issue, terms, credited.has(numbering))
  }

  var issues = Issues()
  for numbering, issue in current {
    can_move = issue.receipt is not none and not credited.has(numbering)
    issues[numbering] = if can_move and term_with(issue.published_on, terms) is some(term) {
      Issue { ..issue, subscription_id: term.id }
    } else {
      issue
    }
  }

  issues
}

// It has the same date and arrival. If it's checked in, isn't credited and a term has its date,
// it's with that subscription, and otherwise with the one that it had.
spec fn is_refiled(was: Issue, issue: Issue, terms: [Term], is_credited: Bool) -> Bool {
  is_paid_for = terms.any(term => term.pays_for(was.published_on))
  is_with_its_term = if was.receipt is not none and not is_credited and is_paid_for {
    terms.any(term => term.id == issue.subscription_id and term.pays_for(was.published_on))
  } else {
    issue.subscription_id == was.subscription_id
  }

  issue.published_on == was.published_on and issue.receipt == was.receipt and is_with_its_term
}

spec fn has_come(arrivals: [Arrival], numbering: Numbering) -> Bool {
  arrivals.any(arrival => arrival.covers.has(numbering))
}

spec fn is_placed_alike(found: Issue?, issue: Issue) -> Bool {
  found is some(other)
    and other.subscription_id == issue.subscription_id
    and other.published_on == issue.published_on
}

fn check_in(edit issues: Issues, arrival: Arrival) {
  claim every numbering: Numbering {
    issues.get(numbering)
      == with_arrival((old issues).get(numbering), numbering, arrival, arrival.covers)
  }

  receipt = Receipt { arrival_id: arrival.id, received_on: arrival.received_on }
  for numbering in arrival.covers {
    if edit issues.get(numbering) is some(issue) and issue.receipt is none {
      issue.receipt = receipt
    }
  }
}

spec fn with_arrival(
  before: Issue?,
  numbering: Numbering,
  arrival: Arrival,
  covers: [Numbering],
) -> Issue? {
  issue = before else return none
  if issue.receipt is not none or not covers.has(numbering) { return issue }
  Issue { ..issue, receipt: Receipt { arrival_id: arrival.id, received_on: arrival.received_on } }
}
