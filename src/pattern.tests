import ./samples { on }

fn monthly(first: Str, volume: FirstCount, number: FirstCount) -> Pattern {
  frequency = Frequency.monthly(Monthly {})
  Pattern { first_issue_on: on(first), volume, number, frequency, issues_per_volume: 12 }
}

fn shown(patterns: [Pattern], last: Str) -> Text {
  predict(patterns, on(last))
    .map(each => "{each.numbering.volume}:{each.numbering.number} {each.published_on}")
    .join(", ")
}

test "a monthly keeps to its day through short months, and starts a new volume" {
  expect shown([monthly("2027-12-31", 4, 11)], "2028-03-31")
    == "4:11 2027-12-31, 4:12 2028-01-31, 5:1 2028-02-29, 5:2 2028-03-31"
}

test "months and days may be given in any order, or twice" {
  frequency = Frequency.monthly(Monthly { months: [9, 6, 6], days: [15, 1, 15] })
  expect shown([Pattern { ..monthly("2027-06-15", 4, 2), frequency }], "2027-12-31")
    == "4:2 2027-06-15, 4:3 2027-09-01, 4:4 2027-09-15"
}

test "a fortnightly's numbers can run on across volumes" {
  pattern = Pattern {
    first_issue_on: on("2027-01-07"),
    volume: 620,
    number: 7972,
    frequency: :weekly(Weekly { every_weeks: 2 }),
    issues_per_volume: 4,
    runs_on_from_place: 3,
  }

  expect shown([pattern], "2027-02-17")
    == "620:7972 2027-01-07, 620:7973 2027-01-21, 621:7974 2027-02-04"
}

test "a new pattern takes over at its date" {
  patterns = amended([monthly("2027-01-01", 4, 1)], monthly("2027-03-01", 5, 1))
  expect shown(patterns, "2027-03-31") == "4:1 2027-01-01, 4:2 2027-02-01, 5:1 2027-03-01"
}

test "a postponed issue is predicted once, at its new date" {
  patterns = amended([monthly("2027-01-01", 4, 1)], monthly("2027-05-01", 4, 2))
  expect shown(patterns, "2027-06-30") == "4:1 2027-01-01, 4:2 2027-05-01, 4:3 2027-06-01"
}

test "a correction replaces the pattern that it corrects" {
  corrected = each(monthly("2027-01-01", 15, 1), monthly("2027-02-01", 51, 1))
  expect amended([monthly("2027-01-01", 51, 1)], corrected) == [corrected]
}

test "a pattern is refused if it goes back, or misses its own first issue" {
  expect amended(
    [monthly("2027-01-01", 4, 1)],
    monthly("2027-06-01", 1, 1),
  ) fails :numbering_goes_back
  frequency =
    Frequency.monthly(each(Monthly { months: [] }, Monthly { months: [2] }, Monthly { days: [2] }))
  expect amended([], Pattern {
    ..monthly("2027-01-01", 4, 1),
    frequency,
  }) fails :first_issue_off_schedule
}

type Small = Int where 1 <= it <= 12

test "whatever is entered, issues are predicted in order and once each" (
  entered: [(Small, Small, Small, Frequency)],
) {
  var patterns = List<Pattern>()
  for (month, volume, number, frequency) in entered {
    new = Pattern { ..monthly("2027-{month.zero_pad(2)}-01", volume, number), frequency }
    patterns = amended(patterns, new) catch _ { continue }
  }

  all = predict(patterns, on("2029-01-01"))
  for at in 1..all.size {
    expect all[at - 1].numbering.is_before(all[at].numbering)
    expect all[at - 1].published_on <= all[at].published_on
  }
}
