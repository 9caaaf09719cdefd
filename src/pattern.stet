// Publishing patterns, and the issues that they predict.
import json { Json }
import sql { Row }
import time { Date }
import ./fields { Day }

pub type Count = Int where 0 <= it

// What's printed on an issue's cover. It identifies the issue within its title.
pub data Numbering is Json, Row { volume: Count, number: Count }

pub fn Numbering.is_before(self, other: Numbering) -> Bool {
  @volume < other.volume or (@volume == other.volume and @number < other.number)
}

pub type Weeks = Int where 1 <= it <= 520
pub data Weekly { every_weeks: Weeks = 1 }

// Issues come on these days of these months. With no days, it's the first issue's day. A day that a
// month lacks stands for its last.
pub data Monthly {
  months: List<time.Month> = [1, 2, 3, 4, 5, 6, 7, 8, 9, 10, 11, 12],
  days: List<time.Day> = [],
} where @days.size <= 5, "can have at most 5 days"

pub type Frequency = weekly(Weekly) | monthly(Monthly)
pub Frequency is Json { tag = :member("type") }

pub type FirstCount = Int where 0 <= it <= 1_000_000_000
pub type Place = Int where 1 <= it <= 10_000

// How a title is published, from one issue on.
pub data Pattern {
  first_issue_on: Day,
  volume: FirstCount,
  number: FirstCount,
  frequency: Frequency,
  issues_per_volume: Place,
  // If numbers run on from one volume to the next, this is the first issue's place in its volume.
  // Otherwise each volume starts again at number 1.
  runs_on_from_place: Place? = none,
}
  where 1 <= (@runs_on_from_place else @number) <= @issues_per_volume,
    "the first issue's place in its volume must be from 1 to issues_per_volume"

pub Pattern is Json { is_saved = true }

pub data Prediction { numbering: Numbering, published_on: Date }

fn Pattern.first(self) -> Numbering { Numbering { volume: @volume, number: @number } }

// The first issue's index is 0.
fn Pattern.numbering_at(self, index: Size) -> Numbering {
  passed = (@runs_on_from_place else @number) - 1 + index
  Numbering {
    volume: @volume + passed / @issues_per_volume,
    number: if @runs_on_from_place is none {
      passed % @issues_per_volume + 1
    } else {
      @number + index
    },
  }
}

// A pattern never gives two issues one number, and never goes back.
pub proof fn numbers_rise(pattern: Pattern, earlier: Size, later: Size) {
  require earlier < later

  claim pattern.numbering_at(earlier).is_before(pattern.numbering_at(later))
}

// The dates of its issues, up to and including `last`.
fn Pattern.dates(self, last: Date) -> List<Date> {
  first = @first_issue_on
  var dates = List<Date>()
  match @frequency {
    :weekly(weekly) => for day in first.day_number()..=last.day_number() by weekly.every_weeks * 7 {
      dates.push(Date.from_day_number(day))
    }
    :monthly(monthly) => {
      days = if monthly.days.is_empty() {
        [first.day]
      } else {
        Set.of(monthly.days).keys().sorted()
      }

      for month in first.year_month().through(last.year_month()) {
        if not monthly.months.has(month.month) { continue }
        for day in days {
          date = month.first_day().with_day(day)
          if first <= date <= last { dates.push(date) }
        }
      }
    }
  }

  dates
}

pub type Refusal = first_issue_off_schedule | numbering_goes_back

// Returns a title's patterns once `new` has been entered. It replaces any that begin with the same
// issue, or no earlier. So both the dates and the numbers that patterns begin with always rise.
pub fn amended(patterns: [Pattern], new: Pattern) -> List<Pattern> {
  if new.dates(new.first_issue_on).is_empty() { fail Refusal.first_issue_off_schedule }
  kept = patterns.filter(each => {
    each.first_issue_on < new.first_issue_on and each.first() != new.first()
  })

  if kept.any(each => new.first().is_before(each.first())) { fail Refusal.numbering_goes_back }
  kept + [copy new]
}

// Lists a title's issues in order, up to `last`. A pattern ends where it reaches either the date or
// the number that the next begins with, so a postponed issue is only predicted once.
pub fn predict(patterns: [Pattern], last: Date) -> List<Prediction> {
  var predictions = List<Prediction>()
  for at, pattern in patterns {
    next = patterns.get(at + 1)
    end = if next is some(later) and later.first_issue_on < last {
      later.first_issue_on
    } else {
      last
    }

    for index, published_on in pattern.dates(end) {
      numbering = pattern.numbering_at(index)
      if next is some(later) {
        if published_on >= later.first_issue_on or not numbering.is_before(later.first()) { break }
      }

      predictions.push(Prediction { numbering, published_on })
    }
  }

  predictions
}
