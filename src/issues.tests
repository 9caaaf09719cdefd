import ./samples { no, on }

fn awaited(published_on: Str) -> Issue {
  Issue { subscription_id: 1, published_on: on(published_on) }
}

fn arrival(id: Int, take covers: List<Numbering>) -> Arrival {
  Arrival { id, received_on: on("2027-06-01"), covers }
}

fn spring() -> Issues {
  Map.of_pairs([
    (no(3), awaited("2027-03-01")),
    (no(4), awaited("2027-04-01")),
    (no(5), awaited("2027-05-01")),
  ])
}

fn arrival_ids(issues: Issues) -> List<Int?> {
  [3, 4, 5].map(number => issues.get(no(number))?.receipt?.arrival_id)
}

test "a combined issue doesn't satisfy a number in between, or one in another volume" {
  combined = arrival(7, [no(3), no(5), no(4, volume: 11)])
  expect arrival_ids(reconciled(Issues(), spring(), [combined])) == [some(7), none, some(7)]
}

test "a number that comes twice stays with its first arrival" {
  arrivals = [arrival(1, [no(4)]), arrival(2, [no(3), no(4)])]
  expect arrival_ids(reconciled(Issues(), spring(), arrivals)) == [some(2), some(1), none]
}

test "a checked-in issue is kept, even if nothing predicts it any more" {
  arrivals = [arrival(1, [no(4)])]
  current = reconciled(Issues(), spring(), arrivals)
  expect reconciled(current, Issues(), arrivals) == current.filter((key, _) => key == no(4))
}
