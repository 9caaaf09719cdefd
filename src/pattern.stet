// Publishing patterns, and the issues that they predict.
import json { Json }
import sql { Row }
import time { Date }
import ./fields { Day }

pub type Count = Int where 0 <= it

// What's printed on an issue's cover. It identifies the issue within its title.
pub data Numbering is Json, Row { volume: Count, number: Count }

pub fn Numbering.is_before(self, other: Numbering) -> Bool {
  @volume < other.volume or (@volume == other.volume and @number < other.number)
}

pub type Weeks = Int where 1 <= it <= 520
pub data Weekly { every_weeks: Weeks = 1 }

// Issues come on these days of these months. With no days, it's the first issue's day. A day that a
// month lacks stands for its last.
pub data Monthly {
  months: List<time.Month> = [1, 2, 3, 4, 5, 6, 7, 8, 9, 10, 11, 12],
  days: List<time.Day> = [],
} where @days.size <= 5, "can have at most 5 days"

pub type Frequency = weekly(Weekly) | monthly(Monthly)
pub Frequency is Json { tag = :member("type") }

pub type FirstCount = Int where 0 <= it <= 1_000_000_000
pub type Place = Int where 1 <= it <= 10_000

// How a title is published, from one issue on.
pub data Pattern {
  first_issue_on: Day,
  volume: FirstCount,
  number: FirstCount,
  frequency: Frequency,
  issues_per_volume: Place,
  // If numbers run on from one volume to the next, this is the first issue's place in its volume.
  // Otherwise each volume starts again at number 1.
  runs_on_from_place: Place? = none,
}
  where 1 <= (@runs_on_from_place else @number) <= @issues_per_volume,
    "the first issue's place in its volume must be from 1 to issues_per_volume"

pub Pattern is Json { is_saved = true }

pub data Prediction { numbering: Numbering, published_on: Date }

fn Pattern.first(self) -> Numbering { Numbering { volume: @volume, number: @number } }

// The first issue's index is 0.
fn Pattern.numbering_at(self, index: Size) -> Numbering {
  passed = (@runs_on_from_place else @number) - 1 + index
  Numbering {
    volume: @volume + passed / @issues_per_volume,
    number: if @runs_on_from_place is none {
      passed % @issues_per_volume + 1
    } else {
      @number + index
    },
  }
}

// A pattern never gives two issues one number, and never goes back.
pub proof fn numbers_rise(pattern: Pattern, earlier: Size, later: Size) {
  require earlier < later

  claim pattern.numbering_at(earlier).is_before(pattern.numbering_at(later))
}

// It begins with the first issue's number, skips none, and fills a volume before it starts the
// next.
pub proof fn numbers_follow_on(pattern: Pattern, index: Size) {
  require index < 1_000_000

  claim pattern.numbering_at(0) == Numbering { volume: pattern.volume, number: pattern.number }

  spec this = pattern.numbering_at(index)
  spec next = pattern.numbering_at(index + 1)
  spec ends_volume =
    ((pattern.runs_on_from_place else pattern.number) + index) % pattern.issues_per_volume == 0
  claim next.volume == if ends_volume { this.volume + 1 } else { this.volume }
  claim next.number
    == if ends_volume and pattern.runs_on_from_place is none { 1 } else { this.number + 1 }
}

// An issue comes out on this date, if the pattern is still in force.
spec fn Pattern.is_issue_day(self, date: Date) -> Bool {
  match @frequency {
    :weekly(weekly) => weekly.is_issue_day(@first_issue_on, date)
    :monthly(monthly) => monthly.is_issue_day(@first_issue_on, date)
  }
}

spec fn Weekly.is_issue_day(self, first: Date, date: Date) -> Bool {
  age = time.days_between(first, date)
  age >= 0 and age % (7 * @every_weeks) == 0
}

spec fn Monthly.is_issue_day(self, first: Date, date: Date) -> Bool {
  is_its_day = if @days.is_empty() {
    falls_on(first.day, date)
  } else {
    @days.any(day => falls_on(day, date))
  }

  date >= first and @months.has(date.month) and is_its_day
}

spec fn falls_on(day: Int, date: Date) -> Bool {
  date.day == min(day, time.month_length(date.year, date.month))
}

// They're in order. Two only share a date where several days stand for a month's last.
spec fn are_in_order(dates: [Date]) -> Bool {
  every later in 0..dates.size {
    every earlier in 0..later {
      dates[earlier] < dates[later]
        or (dates[earlier] == dates[later] and falls_on(31, dates[later]))
    }
  }
}

// The dates of its issues, up to and including `last`.
fn Pattern.dates(self, last: Date) -> List<Date> {
  claim every date in result { @is_issue_day(date) and date <= last }
  claim every date: Date {
    if @is_issue_day(date) and date <= last { result.has(date) }
  }

  claim are_in_order(result)

  match @frequency {
    :weekly(weekly) => weekly.dates(@first_issue_on, last)
    :monthly(monthly) => monthly.dates(@first_issue_on, last)
  }
}

fn Weekly.dates(self, first: Date, last: Date) -> List<Date> {
  claim every date in result { @is_issue_day(first, date) and date <= last }
  claim every date: Date {
    if @is_issue_day(first, date) and date <= last { result.has(date) }
  }

  claim every later in 0..result.size {
    every earlier in 0..later { result[earlier] < result[later] }
  }

  var dates = List<Date>()
  span = time.days_between(first, last)
  if span < 0 { return dates }
  for index in 0..span / (7 * @every_weeks) + 1 {
    invariant dates.size == index
    invariant every at, date in dates { time.days_between(first, date) == at * 7 * @every_weeks }

    dates.push(Date.from_day_number(first.day_number() + index * 7 * @every_weeks))
  }

  // An issue day's age says where it is in the list.
  prove every date: Date {
    if @is_issue_day(first, date) and date <= last { dates.has(date) }
  } by {
    spec at = time.days_between(first, date) / (7 * @every_weeks)
    time.epoch_day_round_trip(dates[at])
    prove dates[at] == date
  }

  prove every date in dates { date <= last }

  dates
}

fn Monthly.dates(self, first: Date, last: Date) -> List<Date> {
  claim every date in result { @is_issue_day(first, date) and date <= last }
  claim every date: Date {
    if @is_issue_day(first, date) and date <= last { result.has(date) }
  }

  claim are_in_order(result)

  days = if @days.is_empty() { [first.day] } else { Set.of(@days).keys().sorted() }
  prove every later in 0..days.size {
    every earlier in 0..later { days[earlier] < days[later] }
  }

  prove every day: time.Day {
    days.has(day) == if @days.is_empty() { day == first.day } else { @days.has(day) }
  }

  var dates = List<Date>()
  months = first.year_month().through(last.year_month())
  prove every at, month in months {
    month.year * 12 + month.month == first.year * 12 + first.month + at
  }

  prove months.size == max(0, last.year * 12 + last.month - first.year * 12 - first.month + 1)
  for at, month in months {
    // The list has just the issue days of the months before this one.
    invariant every date in dates {
      @is_issue_day(first, date) and date <= last and month_count(date) < month_count(first) + at
    }

    invariant every date: Date {
      if @is_issue_day(first, date)
          and date <= last
          and month_count(date) < month_count(first) + at {
        dates.has(date)
      }
    }

    invariant are_in_order(dates)

    if not @months.has(month.month) { continue }
    for done, day in days {
      // And those of this month's first `done` days.
      invariant every date in dates {
        @is_issue_day(first, date)
          and date <= last
          and (month_count(date) < month_count(first) + at
            or (month_count(date) == month_count(first) + at
              and done > 0
              and date.day <= days[done - 1]))
      }

      invariant every date: Date {
        if first <= date <= last
            and (if month_count(date) < month_count(first) + at {
              @is_issue_day(first, date)
            } else {
              month_count(date) == month_count(first) + at
                and any i in 0..done { falls_on(days[i], date) }
            }) {
          dates.has(date)
        }
      }

      invariant are_in_order(dates)

      date = month.first_day().with_day(day)
      if first <= date <= last { dates.push(date) }
    }
  }

  dates
}

spec fn month_count(date: Date) -> Int { date.year * 12 + date.month }

pub type Refusal =
  | first_issue_off_schedule
  | numbering_goes_back
  | reuses_number(Numbering)
  | replaces_patterns(List<Pattern>)

// If an issue came more than this many days before a pattern that would give its number again, the
// pattern is a new series and not a correction.
pub const most_days_early = 180

pub data CheckedIn is Row { numbering: Numbering, received_on: Date }

spec fn Pattern.reuses(self, issue: CheckedIn) -> Bool {
  (issue.numbering.volume, issue.numbering.number) >= (@volume, @number)
    and time.days_between(issue.received_on, @first_issue_on) > 180
}

// Both the dates and the numbers that they begin with rise.
spec fn follow_one_another(patterns: [Pattern]) -> Bool {
  every later in 0..patterns.size {
    every earlier in 0..later {
      patterns[earlier].first_issue_on < patterns[later].first_issue_on
        and patterns[earlier].first().is_before(patterns[later].first())
    }
  }
}

spec fn Pattern.replaces(self, other: Pattern) -> Bool {
  other.first_issue_on >= @first_issue_on or (other.volume == @volume and other.number == @number)
}

// Returns a title's patterns once `new` has been entered. It replaces any that begin with the same
// issue and, if `may_replace`, any others that begin no earlier. `held` is the title's checked-in
// issues.
pub fn amended(
  patterns: [Pattern],
  new: Pattern,
  held: [CheckedIn] = [],
  may_replace: Bool = false,
) -> List<Pattern> {
  spec can_be_right = new.is_issue_day(new.first_issue_on)
    and not held.any(issue => new.reuses(issue))
    and every each in patterns { new.replaces(each) or each.first().is_before(new.first()) }
  spec replaces_another = patterns.any(each => new.replaces(each) and each.first() != new.first())
  claim succeeds == (can_be_right and (may_replace or not replaces_another))

  // The librarian is only asked to confirm a pattern that has no other fault.
  claim (fails :replaces_patterns(_)) == (can_be_right and replaces_another and not may_replace)

  claim if succeeds {
    result == patterns.filter(each => not new.replaces(each)) + [new]
  }

  // No pattern is lost to one that begins with a different issue, unless the librarian says so.
  claim if succeeds and not may_replace {
    every each in patterns { result.has(each) or each.first() == new.first() }
  }

  claim if succeeds and follow_one_another(patterns) { follow_one_another(result) }

  if new.dates(new.first_issue_on).is_empty() { fail Refusal.first_issue_off_schedule }
  for issue in held {
    if not issue.numbering.is_before(new.first())
        and time.days_between(issue.received_on, new.first_issue_on) > most_days_early {
      fail Refusal.reuses_number(issue.numbering)
    }
  }

  kept = patterns.filter(each => {
    each.first_issue_on < new.first_issue_on and each.first() != new.first()
  })

  if kept.any(each => new.first().is_before(each.first())) { fail Refusal.numbering_goes_back }
  lost = patterns.filter(each => {
    each.first_issue_on >= new.first_issue_on and each.first() != new.first()
  })

  if not may_replace and not lost.is_empty() { fail Refusal.replaces_patterns(lost) }
  kept + [copy new]
}

// Lists a title's issues in order, up to `last`.
pub fn predict(patterns: [Pattern], last: Date) -> List<Prediction> {
  // They're just the issues that each pattern gives until the next takes over.
  claim every each in result {
    any at, pattern in patterns { pattern.issues(patterns.get(at + 1), last).has(each) }
  }

  claim every at, pattern in patterns {
    every each in pattern.issues(patterns.get(at + 1), last) { result.has(each) }
  }

  // No number is predicted twice, even where one pattern hands over to another.
  claim if follow_one_another(patterns) { are_numbered_in_order(result) }

  var predictions = List<Prediction>()
  for at, pattern in patterns {
    invariant if follow_one_another(patterns) and at < patterns.size {
      every each in predictions { each.numbering.is_before(patterns[at].first()) }
    }

    predictions.append(pattern.issues(patterns.get(at + 1), last))
  }

  predictions
}

spec fn are_numbered_in_order(predictions: [Prediction]) -> Bool {
  every later in 0..predictions.size {
    every earlier in 0..later {
      predictions[earlier].numbering.is_before(predictions[later].numbering)
    }
  }
}

spec fn has_taken_over(next: Pattern?, numbering: Numbering, date: Date) -> Bool {
  later = next else return false
  date >= later.first_issue_on
    or (numbering.volume, numbering.number) >= (later.volume, later.number)
}

// A pattern ends where it reaches either the date or the number that the next begins with, so a
// postponed issue is only predicted once.
fn Pattern.issues(self, next: Pattern?, last: Date) -> List<Prediction> {
  // They're numbered in turn, and each falls on one of the pattern's days while it's in force.
  claim every index, each in result {
    each.numbering == @numbering_at(index)
      and @is_issue_day(each.published_on)
      and each.published_on <= last
      and not has_taken_over(next, each.numbering, each.published_on)
  }

  claim are_in_order(result.map(each => each.published_on))

  // None of its days is left out, unless the next pattern has taken over by then.
  claim every date: Date {
    if @is_issue_day(date) and date <= last {
      result.any(each => each.published_on == date)
        or (has_taken_over(next, @numbering_at(result.size), date)
          and result.all(each => each.published_on < date))
    }
  }

  claim are_numbered_in_order(result)
  claim every each in result { not each.numbering.is_before(@first()) }

  end = if next is some(later) and later.first_issue_on < last {
    later.first_issue_on
  } else {
    last
  }

  var predictions = List<Prediction>()
  dates = @dates(end)
  for index, published_on in dates {
    invariant predictions.size == index
    invariant every at, each in predictions {
      each.numbering == @numbering_at(at)
        and each.published_on == dates[at]
        and not has_taken_over(next, each.numbering, each.published_on)
    }

    numbering = @numbering_at(index)
    if next is some(later) {
      if published_on >= later.first_issue_on or not numbering.is_before(later.first()) { break }
    }

    predictions.push(Prediction { numbering, published_on })
  }

  prove every later in 0..predictions.size {
    every earlier in 0..later {
      predictions[earlier].numbering.is_before(predictions[later].numbering)
    }
  }

  predictions
}
