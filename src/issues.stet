// Which issues a title's subscriptions should bring, and which of those have come.
import json { Json }
import sql { Row }
import time { Date }
import ./pattern { Count, Numbering, Pattern, Prediction }

// One physical piece. A combined issue covers several numbers, and a supplement may cover none.
pub data Arrival { id: Int, received_on: Date, covers: List<Numbering> }

pub data Receipt { arrival_id: Int, received_on: Date }

// An issue is checked in once it has a receipt.
pub data Issue { subscription_id: Int, published_on: Date, receipt: Receipt? = none }

// All of one title's.
pub type Issues = Map<Numbering, Issue>

pub type IssueCount = Int where 1 <= it <= 20_000

// The volumes that a subscription bought, and how many issues they were sold as having in all.
pub data Volumes { first_volume: Count, last_volume: Count, issues: IssueCount }
  where @first_volume <= @last_volume, "last_volume can't be before first_volume"

pub Volumes is Json { is_saved = true }

pub fn Volumes.has(self, numbering: Numbering) -> Bool {
  claim result == not (numbering.volume < @first_volume or numbering.volume > @last_volume)

  @first_volume <= numbering.volume <= @last_volume
}

// A subscription pays for its volumes, if it has any. Otherwise it pays for the issues dated from
// `starts_on` to `ends_on`, including both, apart from those of another's volumes.
pub data Term is Row {
  id: Int,
  starts_on: Date,
  ends_on: Date,
  pays_for: json.AsText<Volumes>? = none,
}

fn Term.has_volume(self, numbering: Numbering) -> Bool {
  @pays_for is some(volumes) and volumes.value.has(numbering)
}

spec fn Term.is_payer(self, numbering: Numbering, date: Date, terms: [Term]) -> Bool {
  if @pays_for is some(volumes) { return volumes.value.has(numbering) }
  not (date < @starts_on or date > @ends_on)
    and not terms.any(other => other.pays_for is some(volumes) and volumes.value.has(numbering))
}

fn payer(numbering: Numbering, date: Date, terms: [Term]) -> Term? {
  claim (result is not none) == terms.any(term => term.is_payer(numbering, date, terms))
  claim if result is some(term) { terms.has(term) and term.is_payer(numbering, date, terms) }

  terms.first_where(term => term.has_volume(numbering))
    else terms.first_where(term => term.pays_for is none and term.starts_on <= date <= term.ends_on)
}

const last_day: Date = Date.of(2199, 12, 31) else panic("it's a date")

// It pays for no issue that's dated later.
fn Term.horizon(self) -> Date {
  claim if @pays_for is none {
    result == @ends_on
  } else {
    (result.year, result.month, result.day) == (2199, 12, 31)
  }

  if @pays_for is none { @ends_on } else { last_day }
}

pub fn expected(patterns: [Pattern], terms: [Term], ceased_on: Date? = none) -> Issues {
  claim every _, issue in result { issue.receipt is none }
  claim if terms.is_empty() { result.is_empty() }

  // The patterns are followed as far as any subscription pays, or until the title ceased.
  claim every last in terms {
    if terms.all(term => term.horizon() <= last.horizon()) {
      end = if ceased_on is some(day) and day < last.horizon() { day } else { last.horizon() }
      are_paid_for(result, pattern.predict(patterns, end), terms)
    }
  }

  // Nothing is awaited from a title after it has ceased.
  claim if ceased_on is some(day) {
    every _, issue in result { issue.published_on <= day }
  }

  latest = terms.map(term => term.horizon()).max() else return Issues()
  paid_for(pattern.predict(patterns, min(latest, ceased_on else latest)), terms)
}

// Every prediction that's paid for is an issue. Every issue is as predicted, and its subscription
// pays for it.
spec fn are_paid_for(issues: Issues, predictions: [Prediction], terms: [Term]) -> Bool {
  has_all = every each in predictions {
    if terms.any(term => term.is_payer(each.numbering, each.published_on, terms)) {
      issues.has(each.numbering)
    }
  }

  has_all and every numbering, issue in issues {
    predictions.has(Prediction { numbering, published_on: issue.published_on })
      and terms.any(
        term => term.id == issue.subscription_id
          and term.is_payer(numbering, issue.published_on, terms)
      )
  }
}

fn paid_for(predictions: [Prediction], terms: [Term]) -> Issues {
  claim every _, issue in result { issue.receipt is none }
  claim are_paid_for(result, predictions, terms)

  var issues = Issues()
  for each in predictions {
    term = payer(each.numbering, each.published_on, terms) else continue
    issues[each.numbering] = Issue { subscription_id: term.id, published_on: each.published_on }
  }

  issues
}

// Returns a title's issues as they should now be: those that have come or are credited stay, and
// the rest are as `predicted`. Each with no receipt then goes to the first of `arrivals` that
// covers it.
pub fn reconciled(
  current: Issues,
  take predicted: Issues,
  arrivals: [Arrival],
  credited: Set<Numbering> = Set(),
) -> Issues {
  proved require every _, issue in predicted { issue.receipt is none }

  // No prediction alters or removes an issue that's checked in.
  claim every numbering, issue in current {
    if issue.receipt is not none { result.get(numbering) == issue }
  }

  // Nor does one move or remove an issue of which we have any copy.
  claim every numbering, issue in current {
    if has_come(arrivals, numbering) { is_placed_alike(result.get(numbering), issue) }
  }

  // No predicted issue is lost.
  claim every numbering, _ in old predicted { result.has(numbering) }

  // A credited issue is kept, with its date and its subscription.
  claim every numbering, issue in current {
    if credited.has(numbering) { is_placed_alike(result.get(numbering), issue) }
  }

  // Every other issue takes its predicted date and subscription, and goes if it isn't predicted.
  claim every numbering, issue in result {
    (current.get(numbering) is some(was)
        and (was.receipt is not none or has_come(arrivals, numbering) or credited.has(numbering)))
      or is_placed_alike((old predicted).get(numbering), issue)
  }

  // An arrival satisfies every expected number that it covers.
  claim every numbering, issue in result {
    if has_come(arrivals, numbering) { issue.receipt is not none }
  }

  // And it satisfies no others.
  claim every numbering, issue in result {
    if issue.receipt is some(receipt) and current.get(numbering) != issue {
      arrivals.any(arrival => arrival.id == receipt.arrival_id and arrival.covers.has(numbering))
    }
  }

  // Of several copies, the first is the one that's matched, and its date is the day of receipt.
  claim every numbering, issue in result {
    if issue.receipt is some(receipt) and current.get(numbering) != issue {
      any at, arrival in arrivals {
        receipt == Receipt { arrival_id: arrival.id, received_on: arrival.received_on }
          and arrival.covers.has(numbering)
          and every earlier in 0..at { not arrivals[earlier].covers.has(numbering) }
      }
    }
  }

  // An issue has no receipt if its check-in has just been taken back, but a second copy keeps it.
  covered = Set.of(arrivals.flat_map(arrival => arrival.covers))
  var issues = predicted
  for numbering, issue in current {
    if issue.receipt is not none or covered.has(numbering) or credited.has(numbering) {
      issues[numbering] = issue
    }
  }

  for arrival in arrivals { check_in(edit issues, arrival) }

  issues
}

// Gives each checked-in issue to the subscription that pays for it, as when a term is split. One
// that's credited, or that none pays for, stays where it is.
pub fn refiled(current: Issues, terms: [Term], credited: Set<Numbering>) -> Issues {
  claim every numbering, _ in result { current.has(numbering) }
  claim every numbering, was in current {
    result.get(numbering) is some(issue)
      and is_refiled(numbering, was, issue, terms, credited.has(numbering))
  }

  var issues = Issues()
  for numbering, issue in current {
    can_move = issue.receipt is not none and not credited.has(numbering)
    issues[numbering] = if can_move and payer(numbering, issue.published_on, terms) is some(term) {
      Issue { ..issue, subscription_id: term.id }
    } else {
      issue
    }
  }

  issues
}

// It has the same date and arrival. If it's checked in, isn't credited and a subscription pays for
// it, it's with that one, and otherwise with the one that it had.
spec fn is_refiled(
  numbering: Numbering,
  was: Issue,
  issue: Issue,
  terms: [Term],
  is_credited: Bool,
) -> Bool {
  is_paid_for = terms.any(term => term.is_payer(numbering, was.published_on, terms))
  is_with_its_payer = if was.receipt is not none and not is_credited and is_paid_for {
    terms.any(
      term => term.id == issue.subscription_id and term.is_payer(numbering, was.published_on, terms)
    )
  } else {
    issue.subscription_id == was.subscription_id
  }

  issue.published_on == was.published_on and issue.receipt == was.receipt and is_with_its_payer
}

spec fn has_come(arrivals: [Arrival], numbering: Numbering) -> Bool {
  arrivals.any(arrival => arrival.covers.has(numbering))
}

spec fn is_placed_alike(found: Issue?, issue: Issue) -> Bool {
  found is some(other)
    and other.subscription_id == issue.subscription_id
    and other.published_on == issue.published_on
}

fn check_in(edit issues: Issues, arrival: Arrival) {
  claim every numbering: Numbering {
    issues.get(numbering)
      == with_arrival((old issues).get(numbering), numbering, arrival, arrival.covers)
  }

  receipt = Receipt { arrival_id: arrival.id, received_on: arrival.received_on }
  for numbering in arrival.covers {
    if edit issues.get(numbering) is some(issue) and issue.receipt is none {
      issue.receipt = receipt
    }
  }
}

spec fn with_arrival(
  before: Issue?,
  numbering: Numbering,
  arrival: Arrival,
  covers: [Numbering],
) -> Issue? {
  issue = before else return none
  if issue.receipt is not none or not covers.has(numbering) { return issue }
  Issue { ..issue, receipt: Receipt { arrival_id: arrival.id, received_on: arrival.received_on } }
}
