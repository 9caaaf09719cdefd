// Learning a title's usual delay, and when that makes an issue missing.
import keys { KeyChecks }
import server/scenarios
import /src/main { fake_keys }
import ./helpers/clients { add_agent, librarian }
import ./helpers/days { skip_to }
import ./helpers/readings { claim_states, figures, issue_list, stored, title }
import ./helpers/requests {
  check_in, correct, credit, enter_pattern, monthly_from, promise, send_for, take_back,
}
import ./helpers/set_ups { teach_delay, with_2026_paid_for, with_monthly }

with scenarios
with Keys, KeyChecks = fake_keys()

// ## The usual delay

// The statuses of volume 12's first four issues.
fn statuses() -> Text {
  listed = librarian().get("/titles/1/issues?volume=12")
  [0, 1, 2, 3].map(at => listed.text_at("items.{at}.status")).join(" ")
}

test "a title's delay is learned from its arrivals" {
  with_monthly(() => {
    expect title().int_at("assumed_delay_days") == 30 and not title().contains("learned_delay_days")
    teach_delay(55)
    expect title().int_at("learned_delay_days") == 55
  })
}

test "of four delays the higher middle one is learned, until a check-in is taken back" {
  with_2026_paid_for(() => {
    for at, day in ["2026-01-11", "2026-02-21", "2026-03-31", "2026-05-11"] {
      expect check_in([at + 1], day).int_at("id") == at + 1
    }

    last_issue: List<Str> = ["items.11.status", "items.11.overdue_on"]
    expect title().int_at("learned_delay_days") == 30
    expect figures(issue_list(), last_issue) == `"awaited" "2027-01-15"`

    take_back(4)
    expect title().int_at("learned_delay_days") == 20
    expect figures(issue_list(), last_issue) == `"missing" "2027-01-05"`
    expect stored("select reason from claim where number = 12 and status = 'draft'") == "overdue"
  })
}

test "an issue is missing once it's overdue, or a later one has come" {
  with_monthly(() => {
    expect statuses() == "missing awaited awaited awaited"
    february = issue_list()
    expect ["expected_on", "overdue_on", "deadline"].map(name => february.text_at("items.1.{name}"))
      == ["2027-03-03", "2027-03-18", "2027-05-02"]

    teach_delay(55)
    expect statuses() == "awaited awaited awaited awaited"
    _ = check_in([3])
    expect statuses() == "missing missing received awaited"
  })
}

// ## Arrivals that don't count

test "a replacement closes its claim when it comes, and doesn't count toward the delay" {
  with_monthly(() => {
    (omar, id) = (add_agent("omar", 1), send_for(1))
    expect promise(omar, id).text_at("status") == "replacement_promised"
    expect promise(omar, id).text_at("code") == "not_open"
    for number in 1..=3 { _ = check_in([number]) }
    expect claim_states() == "1 supplied" and not title().contains("learned_delay_days")
    expect credit(omar, id).text_at("code") == "not_open"
  })
}

test "a promised replacement doesn't count toward the delay even if a draft has replaced its claim" {
  with_monthly(() => {
    _ = promise(add_agent("omar", 1), send_for(1))
    _ = enter_pattern(monthly_from("2027-03-01"))
    _ = (check_in([2]), check_in([3]))
    expect claim_states() == "1 withdrawn, 1 draft"
    _ = check_in([1])
    expect not title().contains("learned_delay_days")
    skip_to("2027-03-02")
    expect not title().contains("learned_delay_days")
  })
}

test "a combined issue is never timed from a number before its last" {
  last_is = each("unexpected", "duplicate", "promised")
  with_monthly(() => {
    skip_to("2027-06-20")
    _ = (check_in([1], "2027-01-06"), check_in([2], "2027-02-21"))
    _ = if last_is == "duplicate" {
      check_in([5], "2027-05-11")
    } else {
      check_in([3], "2027-03-11")
    }

    if last_is == "unexpected" { expect correct(`{"ends_on":"2027-04-30"}`).status() == 200 }
    if last_is == "promised" {
      expect promise(add_agent("omar", 1), send_for(5)).status() == 200
    }

    expect title().int_at("learned_delay_days") == 10

    // That's 10 days after number 5 came out, and 40 after number 4.
    expect check_in([4, 5], "2027-05-11").text_at("covers.0.outcome") == "matched"
    expect title().int_at("learned_delay_days") == 10
  })
}
