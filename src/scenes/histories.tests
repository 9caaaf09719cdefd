// Random histories, which are checked against the rules after each step.
import keys { KeyChecks }
import random
import sql
import time
import server/scenarios { Reply, TestClient, wait }
import server/test_db
import /src/main { fake_keys }
import ./helpers/clients { add_agent, librarian }
import ./helpers/days { days_from_now, misread_clock, skip_to }
import ./helpers/random_steps {
  answer_something, correct_agency, correct_terms, give_or_take_back_credit, pick,
  receive_something, send_most_drafts, work_at_the_library, work_on_volumes,
}
import ./helpers/readings { ids, ints_at, is_true, stored }
import ./helpers/requests {
  assume_delay, check_in, correct, credit, enter_pattern, monthly_from, pay_for, promise,
  replace_pattern, send, take_back, volumes,
}
import ./helpers/set_ups { with_monthly, with_two_titles }
import ./helpers/sql_rules {
  check_agency_reports, check_delays, check_rules, expect_none, is_open, missing_issues, payments,
  sent_to, this_issue,
}

with scenarios
with Keys, KeyChecks = fake_keys()

// ## One title

fn take_random_step(edit rng: random.Rng, agent: TestClient) {
  today = time.date(Clock.now())
  number = min(today.month + 1, 1 + rng.below(12))
  open = ids("select id from claim where status in ('sent', 'replacement_promised') order by id")
  match rng.below(9) {
    0 => { expect check_in([number]).status() == 201 }
    1 => { expect check_in([number, 1 + rng.below(12)]).status() == 201 }
    2 => {
      held: Sql = "select * from issue where arrival_id is not null order by volume, number"
      before = test_db.rows(held)
      reply =
        replace_pattern(monthly_from("2027-0{1 + rng.below(9)}-1{rng.below(9)}", 1 + rng.below(9)))
      expect reply.status() == 201 or reply.text_at("code") == "numbering_goes_back"
      after = test_db.rows(held)
      expect before.all(row => after.has(row))
    }
    3 => if rng.choice(ids("select id from arrival order by id")) is some(id) {
      expect librarian().delete("/arrivals/{id}").status() == 204
    }
    4 | 5 => if rng.choice(ids("select id from claim where status = 'draft' order by id"))
        is some(id) {
      expect send(id).status() == 200
    }
    6 => if rng.choice(open) is some(id) {
      if rng.below(2) == 0 {
        _ = promise(agent, id)
      } else {
        expect credit(agent, id, 100).status() == 200
      }
    }
    else => skip_to(days_from_now(1 + rng.below(30)))
  }
}

test "the rules hold after every step of a random history" {
  set_time_limit(5m)
  seed = each(1..=7)
  with_monthly(() => {
    omar = add_agent("omar", 1)
    var rng = random.new(u64(seed))
    for _ in 0..50 {
      take_random_step(edit rng, omar)
      check_rules()
    }
  })
}

// A slip in the pattern or the term, or the mending of both.
fn change_prediction(edit rng: random.Rng) {
  replies: List<Reply> = match rng.below(6) {
    0 => [replace_pattern(monthly_from("2027-04-01", volume: 21))]
    1 => [replace_pattern(monthly_from("2027-0{1 + rng.below(3)}-20"))]
    2 => [correct(`{"starts_on":"2027-06-01"}`)]
    else => [replace_pattern(monthly_from("2027-01-01")), correct(`{"starts_on":"2027-01-01"}`)]
  }

  expect replies.all(reply => reply.status() is 200 | 201)
}

// Any number may be keyed, and soon taken back. Most drafts are sent at once.
fn work_carelessly(edit rng: random.Rng, agent: TestClient) {
  match rng.below(9) {
    0 | 1 | 2 => {
      expect check_in([1 + rng.below(12)]).status() == 201
      send_most_drafts(edit rng)
    }
    3 | 4 | 5 => if rng.choice(ids("select id from arrival order by id")) is some(id) {
      take_back(id)
    }
    6 => if rng.choice(ids("select id from claim where status = 'sent' order by id")) is some(id) {
      answer = if rng.below(2) == 0 { promise(agent, id) } else { credit(agent, id, 100) }
      expect answer.status() == 200
    }
    7 => assume_delay(rng.below(90))
    else => skip_to(days_from_now(1 + rng.below(40)))
  }
}

test "no claim outlasts its cause, or comes back, in a random history of slips" {
  set_time_limit(5m)
  seed = each(1..=7)
  with_monthly(window: 180, today: "2027-01-07", () => {
    omar = add_agent("omar", 1)
    var rng = random.new(u64(seed)), gone_for_good = List<Int>()
    for _ in 0..40 {
      unanswered =
        ids("select id from claim where status = 'sent' and reason = 'later_issue_arrived'")
      is_new_prediction = rng.below(5) == 0
      if is_new_prediction { change_prediction(edit rng) } else { work_carelessly(edit rng, omar) }
      check_rules()

      withdrawn = ids("select id from claim where status = 'withdrawn'")
      if not is_new_prediction { gone_for_good += unanswered.filter(id => withdrawn.has(id)) }
      expect gone_for_good.all(id => withdrawn.has(id))
    }

    expect not gone_for_good.is_empty()
  })
}

// ## A year at the library

fn live_through_a_year(seed: u64, takes_back_credits: Bool = false) {
  with_two_titles(agents => {
    var rng = random.new(seed)
    for _ in 0..60 {
      if takes_back_credits and rng.below(2) == 0 { give_or_take_back_credit(edit rng, agents) }
      held: Sql =
        "select arrival_id, {this_issue}, published_on from issue where arrival_id is not null"
      placed: Sql = "select {this_issue}, subscription_id from issue"
      credited: Sql = """
        select claim.*, issue.subscription_id, issue.published_on
        from claim join issue using ({this_issue}) where status = 'credited'
        """
      (was_held, was_credited) = (test_db.rows(held), test_db.rows(credited))
      was_placed = test_db.rows(placed)
      taken_back = work_at_the_library(edit rng, agents)

      check_rules()
      check_delays()
      (still_held, still_credited) = (test_db.rows(held), test_db.rows(credited))
      expect was_held.all(row => still_held.has(row) or row[0]?.to_int() == taken_back)
      expect was_credited.all(row => still_credited.has(row))

      // An issue whose date is in no term has stayed where it was.
      in_no_term = test_db.rows("""
        {placed} where not exists (select from subscription
          where title_id = issue.title_id and published_on between starts_on and ends_on)
        """)
      expect in_no_term.all(row => was_placed.has(row))

      for at, agent in agents {
        expect ints_at(agent.get("/agency/claims"), "items.*.id") == sent_to(at + 1)
      }
    }
  })
}

// A year takes seconds, so the seeds are fixed. To search further, make the seed a parameter.
test "the rules hold through a year of arrivals, answers and corrections" {
  set_time_limit(5m)
  live_through_a_year(u64(each(1..=12)))
}

test "the rules hold through the year in which a replacement once set the delay" {
  set_time_limit(5m)
  live_through_a_year(463_661_888_674_214_674)
}

test "the rules hold through a year in which credits are taken back, and nothing else removes one" {
  set_time_limit(5m)
  live_through_a_year(u64(each(1..=4)), takes_back_credits: true)
}

// It starts in July, so that most issues are missing on whichever date a slip gives them.
test "no sent claim is lost, however often its issue moves between subscriptions" {
  set_time_limit(5m)
  seed = each(1..=4)
  with_two_titles(agents => {
    var rng = random.new(u64(seed))
    expect librarian().patch("/titles/1", `{"claim_window_days":240}`).status() == 200
    skip_to("2027-07-01")
    for _ in 0..30 {
      match rng.below(9) {
        0..=2 => {
          month = pick(edit rng, [1, 1, 3, 4])
          expect enter_pattern(monthly_from("2027-0{month}-01")).status() == 201
        }
        3 | 4 => send_most_drafts(edit rng)
        5 => answer_something(edit rng, agents)
        6 => correct_terms(edit rng, 1)
        7 => receive_something(edit rng, 1)
        else => skip_to(days_from_now(1 + rng.below(40)))
      }

      check_rules()
    }
  })
}

// Most corrections are by a few days, and the rest postpone the issues or drop them.
fn shift_dates_or_delay(edit rng: random.Rng, agents: [TestClient]) {
  match rng.below(10) {
    0..=3 => {
      (month, day) = (pick(edit rng, [1, 1, 1, 4, 6]), 1 + rng.below(5))
      volume = pick(edit rng, [12, 12, 12, 12, 21])
      goes_back = is_true("""
        exists (select from pattern where title_id = 1 and (details ->> 'volume')::int > {volume}
          and first_issue_on < make_date(2027, {month}::int, {day}::int))
        """)

      reply = replace_pattern(monthly_from("2027-0{month}-0{day}", volume: volume))
      expect reply.status() == if goes_back { 409 } else { 201 }
    }
    4 | 5 => send_most_drafts(edit rng)
    6 => answer_something(edit rng, agents)
    7 | 8 => assume_delay(pick(edit rng, [0, 0, 90, 200]))
    else => skip_to(days_from_now(1 + rng.below(40)))
  }
}

test "only a correction withdraws or restores an overdue claim, and any date can restore it" {
  set_time_limit(5m)
  seed = each(1..=4)
  with_two_titles(agents => {
    var rng = random.new(u64(seed))
    expect librarian().patch("/titles/1", `{"claim_window_days":240}`).status() == 200
    skip_to("2027-06-01")
    for _ in 0..30 {
      placed: Sql = """
        select claim.id, issue.subscription_id, issue.published_on
        from claim left join issue using ({this_issue}) where sent_on is not null
        """
      withdrawn: Sql = "select id from claim where status = 'withdrawn' and sent_on is not null"
      (was_placed, was_withdrawn) = (test_db.rows(placed), ids(withdrawn))
      shift_dates_or_delay(edit rng, agents)
      check_rules()

      // These are withdrawn, though their issues are missing and no agent has a claim to answer.
      unclaimed = ids("""
        select id from claim join ({missing_issues}) missing using ({this_issue}, subscription_id)
        where sent_on is not null and ({this_issue}) not in
          (select {this_issue} from claim where ({is_open} or status = 'credited'))
        """)

      (now_placed, now_withdrawn) = (test_db.rows(placed), ids(withdrawn))
      for row in was_placed {
        id = row[0]?.to_int() else panic("it's an id")
        if now_placed.has(row) {
          expect now_withdrawn.has(id) == was_withdrawn.has(id)
        } else {
          expect not unclaimed.has(id)
        }
      }
    }
  })
}

test "however wrong the clock has been, the rules hold once it's right, and no sent claim is lost" {
  set_time_limit(5m)
  seed = each(1..=4)
  with_two_titles(agents => {
    var rng = random.new(u64(seed))
    for days in [1, 2, 40, 365, 36_500, 80_000, -1, -40, -3_000] {
      for _ in 0..5 { _ = work_at_the_library(edit rng, agents) }

      sent: Sql = "select id, status, is_void from claim where sent_on is not null order by id"
      was_sent = stored(sent)
      misread_clock(days, is_stopped_for_it: rng.below(2) == 0)
      wait(30s)
      check_rules()
      expect stored(sent) == was_sent

      skip_to(days_from_now(1 + rng.below(15)))
      check_rules()
    }
  })
}

// ## A year of volumes and refunds

test "the rules hold through a year of paying by volume, ceasing and refunds" {
  set_time_limit(5m)
  seed = each(1..=6)
  with_two_titles(agents => {
    var rng = random.new(u64(seed))
    expect pay_for(1, volumes(12, 12, 13)).status() == 200 and check_in([3]).status() == 201
    for id in ids("select id from claim order by id") { expect send(id).status() == 200 }

    for _ in 0..60 {
      closed: Sql = "select * from refund where status <> 'sent'"
      held: Sql =
        "select arrival_id, {this_issue}, published_on from issue where arrival_id is not null"
      (was_closed, was_held) = (test_db.rows(closed), test_db.rows(held))
      was_open = ids("select id from refund where status = 'sent'")
      taken_back = work_on_volumes(edit rng, agents)
      check_rules()

      // An open refund is withdrawn just when less is due, and a closed one stays as it is.
      expect_none("""
        select refund.id from refund join ({payments}) payment on payment.id = subscription_id
        where ((status = 'sent' and due < asked)
          or (status = 'withdrawn' and refund.id = any({was_open}) and due >= asked))
        """)

      (still_closed, still_held) = (test_db.rows(closed), test_db.rows(held))
      expect was_closed.all(row => still_closed.has(row) or row[0]?.to_int() == taken_back)
      expect_none("select id from ({payments}) payment where credited > price")
      arrivals = ids("select id from arrival")
      expect was_held.all(
        row => still_held.has(row) or not arrivals.any(id => row[0]?.to_int() == id)
      )
    }

    expect is_true("exists (select from refund where status <> 'sent')")
  })
}

// ## A year of agents' reports

test "agents have their own reports, with the library's figures, through a year of corrections" {
  set_time_limit(5m)
  seed = each(1..=6)
  with_two_titles(agents => {
    var rng = random.new(u64(seed))
    for _ in 0..60 {
      match rng.below(5) {
        0 => correct_agency(edit rng)
        1 | 2 => { _ = work_on_volumes(edit rng, agents) }
        else => { _ = work_at_the_library(edit rng, agents) }
      }

      check_agency_reports(agents)
    }

    expect is_true("exists (select from claim where sent_on is not null)")
  })
}
