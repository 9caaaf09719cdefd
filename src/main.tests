// Starts the real server beside a database, on a simulated network and clock, for the tests in
// scenes/. Each begins on 2027-03-01, unless its set-up says otherwise.
import json
import keys { FakeKeys }
import random
import sql
import time
import server/db { Schema }
import server/scenarios { Reply, TestClient, wait }
import server/test_db
import ./scenes/helpers/clients { add_agent, librarian }
import ./scenes/helpers/days { days_from_now, misread_clock, skip_to }
import ./scenes/helpers/readings {
  agency_report, agency_reports, conflict, ids, ints_at, is_true, stored,
}
import ./scenes/helpers/requests {
  ask_refund, assume_delay, cease, check_in, correct, credit, credit_refund, enter_pattern,
  monthly_from, pay_for, promise, replace_pattern, send, take_back, take_back_credit,
  take_back_refund, volumes, with_replace,
}
import ./scenes/helpers/set_ups { with_monthly, with_two_titles }

with scenarios
with Keys, KeyChecks = fake_keys()

pub const admin_token: Str = "the admin's token for tests"

// The test database accepts any client, so its password is empty.
pub fn fake_keys() -> FakeKeys {
  FakeKeys.with_keys([("DATABASE_URL", "".bytes), ("ADMIN_TOKEN", admin_token.bytes)])
}

pub fn with_server(scene: fn()) { test_db.run(main, database.Migrations.steps, scene) }

// Some of the steps in database.stet. A step's name is private, but its place never changes.
pub table Migration                | place: Size {
  void_is_final                    | 18
  checked_in_only_follows_its_term | 25
  add_claim_redated_to             | 30
  add_claim_fell_overdue_on        | 41
}

// The database has had the steps before that one, and has these rows. The server runs the rest.
pub fn with_old_database(before: Migration, rows: Sql, scene: fn()) {
  test_db.run(main, database.Migrations.steps[..before.place], inserts: [rows], scene)
}

// ## The rules, over random histories

const in_its_volumes: Sql =
  "volume between (pays_for ->> 'first_volume')::int and (pays_for ->> 'last_volume')::int"

// Joins an issue to the subscription that pays for it, which is the one with its volume if any has.
const with_its_payer: Sql = """
  left join (select id as by_volume, title_id as of_title, pays_for from subscription) bought
    on of_title = title_id and {in_its_volumes}
  join (select id, title_id, starts_on, ends_on, pays_for is null as by_date from subscription) payer
    using (title_id)
  where coalesce(payer.id = by_volume, by_date and published_on between starts_on and ends_on)
  """

// Each subscription, with what it's short of, what it has been credited, and what's due.
const payments: Sql = """
  select subscription.*, paid_for, short, surplus, refunded, refunded + on_claims as credited,
    greatest(coalesce(round(price * short / paid_for, 2), 0.00) - refunded, 0.00) as due
  from subscription,
    lateral (select (pays_for ->> 'issues')::int as paid_for) bought,
    lateral (select greatest(paid_for - count(*), 0) as short,
        greatest(count(*) - paid_for, 0) as surplus
      from issue where title_id = subscription.title_id and {in_its_volumes}) lacking,
    lateral (select coalesce(sum(credit), 0.00) as refunded
      from refund where subscription_id = subscription.id) repaid,
    lateral (select coalesce(sum(credit), 0.00) as on_claims
      from claim where subscription_id = subscription.id) answered
  """

// The issues that patterns and terms predict. Histories only enter monthlies, of 12 to a volume.
const predicted_issues: Sql = """
  with start as (
    select title_id, first_issue_on,
      (details ->> 'volume')::int * 12 + (details ->> 'number')::int - 1 as place
    from pattern),
  dated as (
    select title_id, first_issue_on, place + n as place, (place + n) / 12 as volume,
      (first_issue_on + n * interval '1 month')::date as published_on
    from start, generate_series(0, 60) n)
  select title_id, volume, place % 12 + 1 as number, id as subscription_id, published_on
  from dated join (select id as title_id, ceased_on from title) title using (title_id) {with_its_payer}
    and published_on <= coalesce(ceased_on, published_on) and not exists (
    select from start later
    where later.title_id = dated.title_id and later.first_issue_on > dated.first_issue_on
      and (later.first_issue_on <= dated.published_on or later.place <= dated.place))
  """

// Issues that we lack, and that are overdue or have been overtaken.
const missing_issues: Sql = """
  select issue.*, published_on + claim_window_days as deadline,
    case when is_overtaken then 'later_issue_arrived' else 'overdue' end as reason
  from issue join title on title.id = title_id,
    lateral (select exists (select from issue later
      where later.title_id = issue.title_id and later.arrival_id is not null
        and (later.volume, later.number) > (issue.volume, issue.number)) as is_overtaken) test
  where arrival_id is null and (is_overtaken or (now()::date > published_on and (
    now()::date > published_on + coalesce(learned_delay_days, assumed_delay_days) + 14
    or now()::date >= published_on + claim_window_days - 7)))
  """

const this_issue: Sql = "title_id, volume, number"
const is_open: Sql = "status in ('sent', 'replacement_promised')"

fn expect_same(found: Sql, wanted: Sql) {
  expect stored("select * from ({found}) listed order by listed")
    == stored("select * from ({wanted}) listed order by listed")
}

fn expect_none(query: Sql) { expect stored(query) == "" }

fn check_issues() {
  // Each is matched just if one of its own title's arrivals covers it.
  expect_same(
    "select {this_issue} from issue where arrival_id is not null",
    """
      select distinct {this_issue}
      from (select title_id, volume, number from arrival join arrival_number on arrival_id = id) came
        join issue using ({this_issue})
      """,
  )

  // No report counts an issue that another subscription paid for, unless it has been credited.
  expect_none("""
    select {this_issue} from issue {with_its_payer} and subscription_id <> payer.id
    except select {this_issue} from claim where status = 'credited'
    """)

  // Checked-in and credited issues stay, and all others are as predicted.
  kept: Sql = """
    select {this_issue} from issue where arrival_id is not null
    union select {this_issue} from claim where status = 'credited'
    """

  expect_same(
    "select {this_issue}, subscription_id, published_on from issue where ({this_issue}) not in ({kept})",
    "select * from ({predicted_issues}) predicted where ({this_issue}) not in ({kept})",
  )
}

fn check_claims() {
  grounds: Sql = "{this_issue}, subscription_id, published_on, deadline, reason"
  expect_same(
    "select {grounds} from claim where status = 'draft'",
    """
      select {grounds} from ({missing_issues}) missing
      where now()::date <= deadline and ({this_issue}) not in
        (select {this_issue} from claim where ({is_open} or status = 'credited'))
      """,
  )

  expect_none("""
    select {this_issue} from claim where status = 'sent' and reason = 'later_issue_arrived'
    except select {this_issue} from ({missing_issues}) missing
    """)

  // Only a later issue's check-in leaves an agent to answer for one that isn't out yet.
  expect_none("""
    select {this_issue} from claim join issue using ({this_issue})
    where status = 'sent' and issue.published_on >= now()::date
    except select {this_issue} from ({missing_issues}) missing
    """)

  // Whatever has happened since, an agency that was sent a claim has one to answer while that issue
  // is missing, unless the claim is void or the issue has been credited.
  expect_none("""
    select {this_issue}, subscription_id
    from claim join ({missing_issues}) missing using ({this_issue}, subscription_id, published_on)
    where sent_on is not null and not is_void
    except select {this_issue}, subscription_id from claim where ({is_open} or status = 'credited')
    """)

  // An agent is only asked for an issue that we lack and that their own subscription owes.
  expect_none("""
    select {this_issue}, subscription_id from claim where {is_open}
    except select {this_issue}, subscription_id from issue where arrival_id is null
    """)

  expect_none("""
    select {this_issue}, subscription_id from claim where status = 'credited'
    except select {this_issue}, subscription_id from issue
    """)

  expect_none("""
    select {this_issue} from claim where status = 'supplied'
    except select {this_issue} from issue where arrival_id is not null
    """)
}

fn check_report(id: Int) {
  shown = librarian().get("/subscriptions/{id}/report")
  lacked: Sql = """
    select issue.*, claim.id as claim_id, status,
      sent_on is null and now()::date > issue.published_on + claim_window_days as missed_deadline
    from issue join title on title.id = title_id
      left join (select * from claim where status not in ('withdrawn', 'lapsed')) claim
        using ({this_issue})
    where issue.subscription_id = {id} and arrival_id is null and (sent_on is not null
      or ({this_issue}) in (select {this_issue} from ({missing_issues}) missing))
    """

  listed = List.filled_by(shown.int_at("missing.size"), at => {
    ["volume", "number", "missed_deadline"]
      .map(name => shown.json_at("missing.{at}.{name}"))
      .join(" ")
  })

  expect listed.join(", ")
    == stored("select volume, number, missed_deadline::text from ({lacked}) lacked order by 1, 2")

  totals = [
    "expected", "received", "not_yet_due", "short", "missing_value", "credited", "uncredited",
  ]
  expect totals.map(name => shown.json_at(name)).join(" ") == stored("""
    select expected, received, expected - received - missing, short, worth, credited,
      greatest(worth - credited, 0.00)
    from ({payments}) subscription,
      lateral (select count(*) as expected, count(arrival_id) as received
        from issue where subscription_id = subscription.id) owed,
      (select count(*) as missing from ({lacked}) lacked) counted,
      lateral (select least(price, round(price * (greatest(missing - surplus, 0) + short)
        / coalesce(paid_for, nullif(expected, 0)), 2)) as worth) share
    where id = {id}
    """)
}

fn check_rules() {
  check_issues()
  check_claims()
  for id in ids("select id from subscription order by id") { check_report(id) }
}

fn take_random_step(edit rng: random.Rng, agent: TestClient) {
  today = time.date(Clock.now())
  number = min(today.month + 1, 1 + rng.below(12))
  open = ids("select id from claim where status in ('sent', 'replacement_promised') order by id")
  match rng.below(9) {
    0 => { expect check_in([number]).status() == 201 }
    1 => { expect check_in([number, 1 + rng.below(12)]).status() == 201 }
    2 => {
      held: Sql = "select * from issue where arrival_id is not null order by volume, number"
      before = test_db.rows(held)
      reply =
        replace_pattern(monthly_from("2027-0{1 + rng.below(9)}-1{rng.below(9)}", 1 + rng.below(9)))
      expect reply.status() == 201 or reply.text_at("code") == "numbering_goes_back"
      after = test_db.rows(held)
      expect before.all(row => after.has(row))
    }
    3 => if rng.choice(ids("select id from arrival order by id")) is some(id) {
      expect librarian().delete("/arrivals/{id}").status() == 204
    }
    4 | 5 => if rng.choice(ids("select id from claim where status = 'draft' order by id"))
        is some(id) {
      expect send(id).status() == 200
    }
    6 => if rng.choice(open) is some(id) {
      if rng.below(2) == 0 {
        _ = promise(agent, id)
      } else {
        expect credit(agent, id, 100).status() == 200
      }
    }
    else => skip_to(days_from_now(1 + rng.below(30)))
  }
}

test "the rules hold after every step of a random history" {
  set_time_limit(5m)
  seed = each(1..=7)
  with_monthly(() => {
    omar = add_agent("omar", 1)
    var rng = random.new(u64(seed))
    for _ in 0..50 {
      take_random_step(edit rng, omar)
      check_rules()
    }
  })
}

// A slip in the pattern or the term, or the mending of both.
fn change_prediction(edit rng: random.Rng) {
  replies: List<Reply> = match rng.below(6) {
    0 => [replace_pattern(monthly_from("2027-04-01", volume: 21))]
    1 => [replace_pattern(monthly_from("2027-0{1 + rng.below(3)}-20"))]
    2 => [correct(`{"starts_on":"2027-06-01"}`)]
    else => [replace_pattern(monthly_from("2027-01-01")), correct(`{"starts_on":"2027-01-01"}`)]
  }

  expect replies.all(reply => reply.status() is 200 | 201)
}

fn send_most_drafts(edit rng: random.Rng) {
  for id in ids("select id from claim where status = 'draft' order by id") {
    if rng.below(3) > 0 { expect send(id).status() == 200 }
  }
}

// Any number may be keyed, and soon taken back. Most drafts are sent at once.
fn work_carelessly(edit rng: random.Rng, agent: TestClient) {
  match rng.below(9) {
    0 | 1 | 2 => {
      expect check_in([1 + rng.below(12)]).status() == 201
      send_most_drafts(edit rng)
    }
    3 | 4 | 5 => if rng.choice(ids("select id from arrival order by id")) is some(id) {
      take_back(id)
    }
    6 => if rng.choice(ids("select id from claim where status = 'sent' order by id")) is some(id) {
      answer = if rng.below(2) == 0 { promise(agent, id) } else { credit(agent, id, 100) }
      expect answer.status() == 200
    }
    7 => assume_delay(rng.below(90))
    else => skip_to(days_from_now(1 + rng.below(40)))
  }
}

test "no claim outlasts its cause, or comes back, in a random history of slips" {
  set_time_limit(5m)
  seed = each(1..=7)
  with_monthly(window: 180, today: "2027-01-07", () => {
    omar = add_agent("omar", 1)
    var rng = random.new(u64(seed)), gone_for_good = List<Int>()
    for _ in 0..40 {
      unanswered =
        ids("select id from claim where status = 'sent' and reason = 'later_issue_arrived'")
      is_new_prediction = rng.below(5) == 0
      if is_new_prediction { change_prediction(edit rng) } else { work_carelessly(edit rng, omar) }
      check_rules()

      withdrawn = ids("select id from claim where status = 'withdrawn'")
      if not is_new_prediction { gone_for_good += unanswered.filter(id => withdrawn.has(id)) }
      expect gone_for_good.all(id => withdrawn.has(id))
    }

    expect not gone_for_good.is_empty()
  })
}

// ## A year at the library

pub fn pick(edit rng: random.Rng, choices: [Int]) -> Int {
  rng.choice(choices) else panic("there's a choice")
}

fn receive_something(edit rng: random.Rng, title_id: Int) {
  first = 1 + rng.below(time.date(Clock.now()).month + 1)
  covers = [first, first + pick(edit rng, [0, 0, 0, 1, 2])].map(number => {
    json.object().put("volume", 12).put("number", number).finish()
  })

  body = "\{\"covers\":[{covers.join(",")}],\"received_on\":\"{days_from_now(-rng.below(20))}\"}"
  expect librarian().post("/titles/{title_id}/arrivals", body).status() == 201
}

fn correct_timing(edit rng: random.Rng, title_id: Int) {
  changes = if rng.below(3) == 0 {
    json.object().put("assumed_delay_days", rng.below(90))
  } else {
    json.object().put("claim_window_days", pick(edit rng, [1, 7, 8, 30, 60, 90, 180, 365]))
  }

  expect librarian().patch("/titles/{title_id}", changes.finish()).status() == 200
}

// Usually a correction of the first pattern, which may be a slip or may mend one.
fn change_pattern(edit rng: random.Rng, title_id: Int) {
  pattern = match rng.below(6) {
    0 => monthly_from("2027-01-01", volume: 21)
    1 => monthly_from("2027-0{2 + rng.below(6)}-15", 1 + rng.below(6))
    2 | 3 => monthly_from("2027-01-05")
    else => monthly_from("2027-01-01")
  }

  reply = librarian().post("/titles/{title_id}/patterns", with_replace(pattern))
  expect reply.status() == 201 or reply.text_at("code") == "numbering_goes_back"
}

// Moves the day on which one subscription hands over to the next, which may leave a gap.
fn correct_terms(edit rng: random.Rng, title_id: Int) {
  month = 1 + rng.below(6)
  (first, second) = (2 * title_id - 1, 2 * title_id)
  for (id, field, day) in [
    (first, "ends_on", "2027-01-01"),
    (second, "starts_on", "2027-0{month + 1 + rng.below(2)}-01"),
    (first, "ends_on", "2027-0{month}-28"),
  ] {
    changes = json.object().put(field, day).finish()
    expect librarian().patch("/subscriptions/{id}", changes).status() == 200
  }
}

fn correct_price(edit rng: random.Rng) {
  (id, price) = (1 + rng.below(4), pick(edit rng, [0, 100, 1_000, 10_000, 99_999]))
  covers_credits = is_true("select {price} >= credited from ({payments}) payment where id = {id}")
  reply = librarian().patch("/subscriptions/{id}", json.object().put("price", price).finish())
  expect reply.status() == if covers_credits { 200 } else { 409 }
}

// Both agents try to answer a claim, which may be in any state.
fn answer_something(edit rng: random.Rng, agents: [TestClient]) {
  wanted: Sql = if rng.below(4) == 0 { "true" } else { is_open }
  id = rng.choice(ids("select id from claim where {wanted} order by id")) else return
  amount = pick(edit rng, [0, 0, 100, 10_000, 120_000])  // 0 stands for a promise.
  is_allowed = is_true(
    if amount == 0 {
      "select status = 'sent' from claim where id = {id}"
    } else {
      """
        select {is_open} and price >= {amount} + credited
        from claim join ({payments}) payment on payment.id = subscription_id where claim.id = {id}
        """
    }
  )

  for at, agent in agents {
    reply = if amount == 0 { promise(agent, id) } else { credit(agent, id, amount) }
    expect reply.status()
      == if not sent_to(at + 1).has(id) { 404 } else if is_allowed { 200 } else { 409 }
  }
}

fn sent_to(agency_id: Int) -> List<Int> {
  ids("""
    select claim.id from claim join subscription on subscription.id = subscription_id
    where sent_on is not null and agency_id = {agency_id} order by deadline, claim.id
    """)
}

// Returns the arrival that it took back, if any.
fn work_at_the_library(edit rng: random.Rng, agents: [TestClient]) -> Int? {
  title_id = pick(edit rng, [1, 1, 1, 2])
  match rng.below(16) {
    0..=3 => receive_something(edit rng, title_id)
    4 => if rng.choice(ids("select id from arrival order by id")) is some(id) {
      take_back(id)
      return id
    }
    5 | 6 => send_most_drafts(edit rng)
    7 | 8 => answer_something(edit rng, agents)
    9 | 10 => correct_timing(edit rng, title_id)
    11 | 12 => change_pattern(edit rng, title_id)
    13 => correct_terms(edit rng, title_id)
    14 => correct_price(edit rng)
    else => skip_to(days_from_now(1 + rng.below(40)))
  }

  none
}

// The median of each title's last 12 arrivals, once there are 3, apart from promised replacements.
// Each is timed by the highest number on its cover, and only if it's the piece that brought that.
fn check_delays() {
  expect_same(
    "select id, learned_delay_days from title where learned_delay_days is not null",
    """
      select title_id, (array_agg(days order by days))[(count(*) / 2 + 1)::int]
      from (
        select *, row_number() over (partition by title_id order by received_on desc, days) as age
        from (
          select issue.title_id, received_on, greatest(received_on - published_on, 0) as days
          from issue join arrival on arrival.id = arrival_id
          where (volume, number) >= all
              (select volume, number from arrival_number where arrival_id = arrival.id)
            and (issue.title_id, volume, number) not in
              (select {this_issue} from claim where promised_on is not null)) journey) ranked
      where age <= 12 group by title_id having count(*) >= 3
      """,
  )
}

// Answers a claim, or tries to take back the credit of a claim that may be in any state.
fn give_or_take_back_credit(edit rng: random.Rng, agents: [TestClient]) {
  if rng.below(2) == 0 { return answer_something(edit rng, agents) }
  wanted: Sql = if rng.below(4) == 0 { "true" } else { "status = 'credited'" }
  id = rng.choice(ids("select id from claim where {wanted} order by id")) else return
  others: Sql =
    "select id, credit, credited_on from claim where credit > 0 and id <> {id} order by 1"
  (before, is_credited) =
    (stored(others), is_true("select status = 'credited' from claim where id = {id}"))
  expect take_back_credit(id).status() == if is_credited { 200 } else { 409 }
  expect stored("select credit, credited_on from claim where id = {id}") == "null null"
  expect stored(others) == before
  check_rules()
}

fn live_through_a_year(seed: u64, takes_back_credits: Bool = false) {
  with_two_titles(agents => {
    var rng = random.new(seed)
    for _ in 0..60 {
      if takes_back_credits and rng.below(2) == 0 { give_or_take_back_credit(edit rng, agents) }
      held: Sql =
        "select arrival_id, {this_issue}, published_on from issue where arrival_id is not null"
      placed: Sql = "select {this_issue}, subscription_id from issue"
      credited: Sql = """
        select claim.*, issue.subscription_id, issue.published_on
        from claim join issue using ({this_issue}) where status = 'credited'
        """
      (was_held, was_credited) = (test_db.rows(held), test_db.rows(credited))
      was_placed = test_db.rows(placed)
      taken_back = work_at_the_library(edit rng, agents)

      check_rules()
      check_delays()
      (still_held, still_credited) = (test_db.rows(held), test_db.rows(credited))
      expect was_held.all(row => still_held.has(row) or row[0]?.to_int() == taken_back)
      expect was_credited.all(row => still_credited.has(row))

      // An issue whose date is in no term has stayed where it was.
      in_no_term = test_db.rows("""
        {placed} where not exists (select from subscription
          where title_id = issue.title_id and published_on between starts_on and ends_on)
        """)
      expect in_no_term.all(row => was_placed.has(row))

      for at, agent in agents {
        expect ints_at(agent.get("/agency/claims"), "items.*.id") == sent_to(at + 1)
      }
    }
  })
}

// A year takes seconds, so the seeds are fixed. To search further, make the seed a parameter.
test "the rules hold through a year of arrivals, answers and corrections" {
  set_time_limit(5m)
  live_through_a_year(u64(each(1..=12)))
}

test "the rules hold through the year in which a replacement once set the delay" {
  set_time_limit(5m)
  live_through_a_year(463_661_888_674_214_674)
}

test "the rules hold through a year in which credits are taken back, and nothing else removes one" {
  set_time_limit(5m)
  live_through_a_year(u64(each(1..=4)), takes_back_credits: true)
}

// It starts in July, so that most issues are missing on whichever date a slip gives them.
test "no sent claim is lost, however often its issue moves between subscriptions" {
  set_time_limit(5m)
  seed = each(1..=4)
  with_two_titles(agents => {
    var rng = random.new(u64(seed))
    expect librarian().patch("/titles/1", `{"claim_window_days":240}`).status() == 200
    skip_to("2027-07-01")
    for _ in 0..30 {
      match rng.below(9) {
        0..=2 => {
          month = pick(edit rng, [1, 1, 3, 4])
          expect enter_pattern(monthly_from("2027-0{month}-01")).status() == 201
        }
        3 | 4 => send_most_drafts(edit rng)
        5 => answer_something(edit rng, agents)
        6 => correct_terms(edit rng, 1)
        7 => receive_something(edit rng, 1)
        else => skip_to(days_from_now(1 + rng.below(40)))
      }

      check_rules()
    }
  })
}

// Most corrections are by a few days, and the rest postpone the issues or drop them.
fn shift_dates_or_delay(edit rng: random.Rng, agents: [TestClient]) {
  match rng.below(10) {
    0..=3 => {
      (month, day) = (pick(edit rng, [1, 1, 1, 4, 6]), 1 + rng.below(5))
      volume = pick(edit rng, [12, 12, 12, 12, 21])
      goes_back = is_true("""
        exists (select from pattern where title_id = 1 and (details ->> 'volume')::int > {volume}
          and first_issue_on < make_date(2027, {month}::int, {day}::int))
        """)

      reply = replace_pattern(monthly_from("2027-0{month}-0{day}", volume: volume))
      expect reply.status() == if goes_back { 409 } else { 201 }
    }
    4 | 5 => send_most_drafts(edit rng)
    6 => answer_something(edit rng, agents)
    7 | 8 => assume_delay(pick(edit rng, [0, 0, 90, 200]))
    else => skip_to(days_from_now(1 + rng.below(40)))
  }
}

test "only a correction withdraws or restores an overdue claim, and any date can restore it" {
  set_time_limit(5m)
  seed = each(1..=4)
  with_two_titles(agents => {
    var rng = random.new(u64(seed))
    expect librarian().patch("/titles/1", `{"claim_window_days":240}`).status() == 200
    skip_to("2027-06-01")
    for _ in 0..30 {
      placed: Sql = """
        select claim.id, issue.subscription_id, issue.published_on
        from claim left join issue using ({this_issue}) where sent_on is not null
        """
      withdrawn: Sql = "select id from claim where status = 'withdrawn' and sent_on is not null"
      (was_placed, was_withdrawn) = (test_db.rows(placed), ids(withdrawn))
      shift_dates_or_delay(edit rng, agents)
      check_rules()

      // These are withdrawn, though their issues are missing and no agent has a claim to answer.
      unclaimed = ids("""
        select id from claim join ({missing_issues}) missing using ({this_issue}, subscription_id)
        where sent_on is not null and ({this_issue}) not in
          (select {this_issue} from claim where ({is_open} or status = 'credited'))
        """)

      (now_placed, now_withdrawn) = (test_db.rows(placed), ids(withdrawn))
      for row in was_placed {
        id = row[0]?.to_int() else panic("it's an id")
        if now_placed.has(row) {
          expect now_withdrawn.has(id) == was_withdrawn.has(id)
        } else {
          expect not unclaimed.has(id)
        }
      }
    }
  })
}

test "however wrong the clock has been, the rules hold once it's right, and no sent claim is lost" {
  set_time_limit(5m)
  seed = each(1..=4)
  with_two_titles(agents => {
    var rng = random.new(u64(seed))
    for days in [1, 2, 40, 365, 36_500, 80_000, -1, -40, -3_000] {
      for _ in 0..5 { _ = work_at_the_library(edit rng, agents) }

      sent: Sql = "select id, status, is_void from claim where sent_on is not null order by id"
      was_sent = stored(sent)
      misread_clock(days, is_stopped_for_it: rng.below(2) == 0)
      wait(30s)
      check_rules()
      expect stored(sent) == was_sent

      skip_to(days_from_now(1 + rng.below(15)))
      check_rules()
    }
  })
}

// ## A year of volumes and refunds

fn correct_volumes(edit rng: random.Rng) {
  (id, first) = (pick(edit rng, [1, 1, 2, 2, 3]), pick(edit rng, [11, 12, 12, 12, 13]))
  if rng.below(5) == 0 {
    expect pay_for(id, "null").status() == 200
    return
  }

  last = first + rng.below(2)
  is_taken = is_true("""
    exists (select from subscription, generate_series({first}, {last}) volume
      where title_id = {(id + 1) / 2} and id <> {id} and {in_its_volumes})
    """)

  reply = pay_for(id, volumes(first, last, pick(edit rng, [7, 12, 12, 13, 24])))
  if is_taken { expect conflict(reply) == "volumes_overlap" } else { expect reply.status() == 200 }
}

fn ask_for_what_is_due(id: Int) {
  has_open = is_true("exists (select from refund where subscription_id = {id} and status = 'sent')")
  due = stored("select short, due from ({payments}) payment where id = {id} and due > 0")
  reply = ask_refund(id)
  if has_open or due == "" {
    expect conflict(reply) == if has_open { "refund_open" } else { "nothing_to_refund" }
  } else {
    expect "{reply.json_at("short")} {reply.json_at("asked")}" == due
  }
}

// Both agents try to credit a refund, which may be in any state.
fn credit_some_refund(edit rng: random.Rng, agents: [TestClient]) {
  wanted: Sql = if rng.below(4) == 0 { "true" } else { "status = 'sent'" }
  id = rng.choice(ids("select id from refund where {wanted} order by id")) else return
  amount = pick(edit rng, [100, 10_000, 10_000, 60_000, 120_000])
  joined: Sql =
    "refund join ({payments}) payment on payment.id = subscription_id where refund.id = {id}"
  is_allowed = is_true("select status = 'sent' and credited + {amount} <= price from {joined}")
  agency = ids("select agency_id from {joined}")
  for at, agent in agents {
    expect credit_refund(agent, id, amount).status()
      == if agency != [at + 1] { 404 } else if is_allowed { 200 } else { 409 }
  }
}

// Returns the refund whose credit it took back, if any.
fn work_on_volumes(edit rng: random.Rng, agents: [TestClient]) -> Int? {
  match rng.below(12) {
    0 | 1 => correct_volumes(edit rng)
    2 => cease(if rng.below(3) == 0 { none } else { "2027-0{1 + rng.below(9)}-01" })
    3 | 4 => for id in 1..=3 { ask_for_what_is_due(id) }
    5 | 6 => credit_some_refund(edit rng, agents)
    7 => if rng.choice(ids("select id from refund order by id")) is some(id) {
      is_credited = is_true("select status = 'credited' from refund where id = {id}")
      expect take_back_refund(id).status() == if is_credited { 200 } else { 409 }
      return id
    }
    8 => give_or_take_back_credit(edit rng, agents)
    else => { _ = work_at_the_library(edit rng, agents) }
  }

  none
}

test "the rules hold through a year of paying by volume, ceasing and refunds" {
  set_time_limit(5m)
  seed = each(1..=6)
  with_two_titles(agents => {
    var rng = random.new(u64(seed))
    expect pay_for(1, volumes(12, 12, 13)).status() == 200 and check_in([3]).status() == 201
    for id in ids("select id from claim order by id") { expect send(id).status() == 200 }

    for _ in 0..60 {
      closed: Sql = "select * from refund where status <> 'sent'"
      held: Sql =
        "select arrival_id, {this_issue}, published_on from issue where arrival_id is not null"
      (was_closed, was_held) = (test_db.rows(closed), test_db.rows(held))
      was_open = ids("select id from refund where status = 'sent'")
      taken_back = work_on_volumes(edit rng, agents)
      check_rules()

      // An open refund is withdrawn just when less is due, and a closed one stays as it is.
      expect_none("""
        select refund.id from refund join ({payments}) payment on payment.id = subscription_id
        where ((status = 'sent' and due < asked)
          or (status = 'withdrawn' and refund.id = any({was_open}) and due >= asked))
        """)

      (still_closed, still_held) = (test_db.rows(closed), test_db.rows(held))
      expect was_closed.all(row => still_closed.has(row) or row[0]?.to_int() == taken_back)
      expect_none("select id from ({payments}) payment where credited > price")
      arrivals = ids("select id from arrival")
      expect was_held.all(
        row => still_held.has(row) or not arrivals.any(id => row[0]?.to_int() == id)
      )
    }

    expect is_true("exists (select from refund where status <> 'sent')")
  })
}

// ## A year of agents' reports

// Each agent has the reports on just their agency's subscriptions. They're the librarians' to the
// byte, less any mention of a claim that wasn't sent to that agency.
fn check_agency_reports(agents: [TestClient]) {
  for at, agent in agents {
    own = ids("select id from subscription where agency_id = {at + 1} order by ends_on, id")
    sent = sent_to(at + 1)
    expected = own.map(id => {
      ours = librarian().get("/subscriptions/{id}/report")
      var theirs = copy ours.body
      for claim_id in ids("select id from claim where subscription_id = {id}") {
        if sent.has(claim_id) { continue }
        theirs = theirs.replace("\"claim_id\":{claim_id},\"claim_status\":\"draft\",", "")
      }

      expect agency_report(agent, id).body == theirs and not theirs.contains("draft")
      theirs
    })

    expect agency_reports(agent).json_at("items") == "[{expected.join(",")}]"
    for id in ids("select id from subscription where agency_id <> {at + 1}") {
      expect agency_report(agent, id).status() == 404
    }
  }
}

// A subscription keeps its agency once that has been sent a claim or a refund.
fn correct_agency(edit rng: random.Rng) {
  (id, agency_id) = (1 + rng.below(4), 1 + rng.below(2))
  is_fixed = is_true("""
    select agency_id <> {agency_id} and id in (
      select subscription_id from claim where sent_on is not null
      union select subscription_id from refund)
    from subscription where id = {id}
    """)

  changes = json.object().put("agency_id", agency_id).finish()
  expect librarian().patch("/subscriptions/{id}", changes).status()
    == if is_fixed { 409 } else { 200 }
}

test "agents have their own reports, with the library's figures, through a year of corrections" {
  set_time_limit(5m)
  seed = each(1..=6)
  with_two_titles(agents => {
    var rng = random.new(u64(seed))
    for _ in 0..60 {
      match rng.below(5) {
        0 => correct_agency(edit rng)
        1 | 2 => { _ = work_on_volumes(edit rng, agents) }
        else => { _ = work_at_the_library(edit rng, agents) }
      }

      check_agency_reports(agents)
    }

    expect is_true("exists (select from claim where sent_on is not null)")
  })
}
