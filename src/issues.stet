// Which issues a title's subscriptions should bring.
import sql { Row }
import time { Date }
import ./pattern { Numbering, Pattern }

pub data Issue { subscription_id: Int, published_on: Date }

// All of one title's.
pub type Issues = Map<Numbering, Issue>

// A subscription pays for the issues dated from `starts_on` to `ends_on`, including both.
pub data Term is Row { id: Int, starts_on: Date, ends_on: Date }

pub fn expected(patterns: [Pattern], terms: [Term]) -> Issues {
  var issues = Issues()
  latest = terms.max_by(term => term.ends_on) else return issues
  for each in pattern.predict(patterns, latest.ends_on) {
    term =
      terms.first_where(term => term.starts_on <= each.published_on <= term.ends_on) else continue
    issues[each.numbering] = Issue { subscription_id: term.id, published_on: each.published_on }
  }

  issues
}
