import ./samples { on }

fn monthly(first: Str, volume: FirstCount, number: FirstCount) -> Pattern {
  frequency = Frequency.monthly(Monthly {})
  Pattern { first_issue_on: on(first), volume, number, frequency, issues_per_volume: 12 }
}

fn shown(patterns: [Pattern], last: Str) -> Text {
  predict(patterns, on(last))
    .map(each => "{each.numbering.volume}:{each.numbering.number} {each.published_on}")
    .join(", ")
}

test "a monthly keeps to its day through short months, and starts a new volume" {
  expect shown([monthly("2027-12-31", 4, 11)], "2028-03-31")
    == "4:11 2027-12-31, 4:12 2028-01-31, 5:1 2028-02-29, 5:2 2028-03-31"
}

test "months and days may be given in any order, or twice" {
  frequency = Frequency.monthly(Monthly { months: [9, 6, 6], days: [15, 1, 15] })
  expect shown([Pattern { ..monthly("2027-06-15", 4, 2), frequency }], "2027-12-31")
    == "4:2 2027-06-15, 4:3 2027-09-01, 4:4 2027-09-15"
}

test "a fortnightly's numbers can run on across volumes" {
  pattern = Pattern {
    first_issue_on: on("2027-01-07"),
    volume: 620,
    number: 7972,
    frequency: :weekly(Weekly { every_weeks: 2 }),
    issues_per_volume: 4,
    runs_on_from_place: 3,
  }

  expect shown([pattern], "2027-02-17")
    == "620:7972 2027-01-07, 620:7973 2027-01-21, 621:7974 2027-02-04"
}

test "a new pattern takes over at its date" {
  patterns = amended([monthly("2027-01-01", 4, 1)], monthly("2027-03-01", 5, 1))
  expect shown(patterns, "2027-03-31") == "4:1 2027-01-01, 4:2 2027-02-01, 5:1 2027-03-01"
}

test "a postponed issue is predicted once, at its new date" {
  patterns = amended([monthly("2027-01-01", 4, 1)], monthly("2027-05-01", 4, 2))
  expect shown(patterns, "2027-06-30") == "4:1 2027-01-01, 4:2 2027-05-01, 4:3 2027-06-01"
}

test "a correction replaces the pattern that it corrects" {
  corrected = each(monthly("2027-01-01", 15, 1), monthly("2027-02-01", 51, 1))
  expect amended([monthly("2027-01-01", 51, 1)], corrected, may_replace: true) == [corrected]
}

test "a refusal has just the replaced patterns that begin with other issues" {
  patterns = [1, 2, 3, 4].map(volume => monthly("202{volume}-01-01", volume, 1))
  _ = amended(patterns, monthly("2022-01-01", 3, 1)) catch refusal {
    expect refusal == :replaces_patterns([copy patterns[1], copy patterns[3]])
    return
  }

  expect false
}

test "a pattern is refused if it goes back, or misses its own first issue" {
  expect amended(
    [monthly("2027-01-01", 4, 1)],
    monthly("2027-06-01", 1, 1),
  ) fails :numbering_goes_back
  frequency =
    Frequency.monthly(each(Monthly { months: [] }, Monthly { months: [2] }, Monthly { days: [2] }))
  expect amended([], Pattern {
    ..monthly("2027-01-01", 4, 1),
    frequency,
  }) fails :first_issue_off_schedule
}

type Small = Int where 1 <= it <= 12

test "whatever is entered, issues are predicted in order and once each" (
  entered: [(Small, Small, Small, Frequency)],
) {
  var patterns = List<Pattern>()
  for (month, volume, number, frequency) in entered {
    new = Pattern { ..monthly("2027-{month.zero_pad(2)}-01", volume, number), frequency }
    patterns = amended(patterns, new, may_replace: true) catch _ { continue }
  }

  all = predict(patterns, on("2029-01-01"))
  for at in 1..all.size {
    expect all[at - 1].numbering.is_before(all[at].numbering)
    expect all[at - 1].published_on <= all[at].published_on
  }
}

test "days that a short month lacks each bring an issue on its last day" {
  frequency = Frequency.monthly(Monthly { days: [31, 29, 30] })
  expect shown([Pattern { ..monthly("2027-01-31", 4, 1), frequency }], "2027-03-29")
    == "4:1 2027-01-31, 4:2 2027-02-28, 4:3 2027-02-28, 4:4 2027-02-28, 4:5 2027-03-29"
}

// How many issues come out on `date`. This and `walk_the_calendar` share no code with `predict`.
fn issues_on(pattern: Pattern, date: Date) -> Int {
  match pattern.frequency {
    :weekly(weekly) => {
      age = time.days_between(pattern.first_issue_on, date)
      if age % (7 * weekly.every_weeks) == 0 { 1 } else { 0 }
    }
    :monthly(given) => {
      if not given.months.has(date.month) { return 0 }
      is_last_day = date.plus_days(1)?.day == 1
      var count = 0
      for day in date.day..=(if is_last_day { 31 } else { date.day }) {
        if given.days.has(day) or (given.days.is_empty() and day == pattern.first_issue_on.day) {
          count += 1
        }
      }

      count
    }
  }
}

// Goes through the days one at a time, as a publisher would, and numbers each issue in its turn.
fn walk_the_calendar(patterns: [Pattern], last: Date) -> List<(Int, Int, Date)> {
  var issues = List<(Int, Int, Date)>()
  for at, pattern in patterns {
    var volume: Int = pattern.volume, number: Int = pattern.number
    var place: Int = pattern.runs_on_from_place else pattern.number
    for date in pattern.first_issue_on.through(last) {
      for _ in 0..issues_on(pattern, date) {
        is_replaced = patterns[at + 1..].any(later => {
          date >= later.first_issue_on or (volume, number) >= (later.volume, later.number)
        })

        if not is_replaced { issues.push((volume, number, date)) }
        (number, place) = (number + 1, place + 1)
        if place > pattern.issues_per_volume {
          (volume, place) = (volume + 1, 1)
          if pattern.runs_on_from_place is none { number = 1 }
        }
      }
    }
  }

  issues
}

data Entered {
  month: Small,
  day: time.Day,
  first: (Small, Small),
  frequency: Frequency,
  runs_on: Bool,
}

type History = List<Entered> where it.size <= 5

test "predictions agree with a walk through the calendar, over a leap year" (history: History) {
  var patterns = List<Pattern>()
  for each in history {
    date = on("2027-{each.month.zero_pad(2)}-01").with_day(each.day)

    // A monthly's first issue has to be on its schedule.
    var frequency = copy each.frequency
    if edit frequency is :monthly(given) {
      given.months.push(date.month)
      if edit given.days.last() is some(day) { day = each.day }
    }

    new = Pattern {
      first_issue_on: date,
      volume: each.first.0,
      number: each.first.1,
      frequency,
      issues_per_volume: 12,
      runs_on_from_place: if each.runs_on { each.month } else { none },
    }

    patterns = amended(patterns, new, may_replace: true) catch :numbering_goes_back { continue }
  }

  last = on("2029-03-15")
  predicted = predict(patterns, last).map(each => {
    (Int(each.numbering.volume), Int(each.numbering.number), each.published_on)
  })

  expect predicted == walk_the_calendar(patterns, last)
}
