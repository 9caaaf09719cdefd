import ./samples { no, on }

fn awaited(published_on: Str) -> Issue {
  Issue { subscription_id: 1, published_on: on(published_on) }
}

fn arrival(id: Int, take covers: List<Numbering>) -> Arrival {
  Arrival { id, received_on: on("2027-06-01"), covers }
}

fn spring() -> Issues {
  Map.of_pairs([
    (no(3), awaited("2027-03-01")),
    (no(4), awaited("2027-04-01")),
    (no(5), awaited("2027-05-01")),
  ])
}

fn arrival_ids(issues: Issues) -> List<Int?> {
  [3, 4, 5].map(number => issues.get(no(number))?.receipt?.arrival_id)
}

test "a combined issue doesn't satisfy a number in between, or one in another volume" {
  combined = arrival(7, [no(3), no(5), no(4, volume: 11)])
  expect arrival_ids(reconciled(Issues(), spring(), [combined])) == [some(7), none, some(7)]
}

test "a number that comes twice stays with its first arrival" {
  arrivals = [arrival(1, [no(4)]), arrival(2, [no(3), no(4)])]
  expect arrival_ids(reconciled(Issues(), spring(), arrivals)) == [some(2), some(1), none]
}

test "a checked-in issue is kept, even if nothing predicts it any more" {
  arrivals = [arrival(1, [no(4)])]
  current = reconciled(Issues(), spring(), arrivals)
  expect reconciled(current, Issues(), arrivals) == current.filter((key, _) => key == no(4))
}

test "terms bring the issues of their first and last days, in any order, and none between them" {
  monthly = Pattern {
    first_issue_on: on("2027-01-01"),
    volume: 12,
    number: 1,
    frequency: :monthly(pattern.Monthly {}),
    issues_per_volume: 12,
  }

  terms = [
    Term { id: 2, starts_on: on("2027-06-01"), ends_on: on("2027-06-01") },
    Term { id: 1, starts_on: on("2027-01-02"), ends_on: on("2027-03-01") },
  ]

  brought = expected([monthly], terms)
  expect brought.map((numbering, issue) => (numbering.number, issue.subscription_id))
    == [(2, 1), (3, 1), (6, 2)]
}
