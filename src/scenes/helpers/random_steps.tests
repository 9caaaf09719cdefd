// Random things that happen at a library that `with_two_titles` has set up.
import json
import random
import sql
import time
import server/scenarios { TestClient }
import ./clients { librarian }
import ./days { days_from_now, skip_to }
import ./readings { conflict, ids, is_true, stored }
import ./requests {
  ask_refund, cease, credit, credit_refund, monthly_from, pay_for, promise, send, take_back,
  take_back_credit, take_back_refund, volumes, with_replace,
}
import ./sql_rules { check_rules, in_its_volumes, is_open, payments, sent_to }

pub fn pick(edit rng: random.Rng, choices: [Int]) -> Int {
  rng.choice(choices) else panic("there's a choice")
}

pub fn send_most_drafts(edit rng: random.Rng) {
  for id in ids("select id from claim where status = 'draft' order by id") {
    if rng.below(3) > 0 { expect send(id).status() == 200 }
  }
}

pub fn receive_something(edit rng: random.Rng, title_id: Int) {
  first = 1 + rng.below(time.date(Clock.now()).month + 1)
  covers = [first, first + pick(edit rng, [0, 0, 0, 1, 2])].map(number => {
    json.object().put("volume", 12).put("number", number).finish()
  })

  body = "\{\"covers\":[{covers.join(",")}],\"received_on\":\"{days_from_now(-rng.below(20))}\"}"
  expect librarian().post("/titles/{title_id}/arrivals", body).status() == 201
}

fn correct_timing(edit rng: random.Rng, title_id: Int) {
  changes = if rng.below(3) == 0 {
    json.object().put("assumed_delay_days", rng.below(90))
  } else {
    json.object().put("claim_window_days", pick(edit rng, [1, 7, 8, 30, 60, 90, 180, 365]))
  }

  expect librarian().patch("/titles/{title_id}", changes.finish()).status() == 200
}

// Usually a correction of the first pattern, which may be a slip or may mend one.
fn change_pattern(edit rng: random.Rng, title_id: Int) {
  pattern = match rng.below(6) {
    0 => monthly_from("2027-01-01", volume: 21)
    1 => monthly_from("2027-0{2 + rng.below(6)}-15", 1 + rng.below(6))
    2 | 3 => monthly_from("2027-01-05")
    else => monthly_from("2027-01-01")
  }

  reply = librarian().post("/titles/{title_id}/patterns", with_replace(pattern))
  expect reply.status() == 201 or reply.text_at("code") == "numbering_goes_back"
}

// Moves the day on which one subscription hands over to the next, which may leave a gap.
pub fn correct_terms(edit rng: random.Rng, title_id: Int) {
  month = 1 + rng.below(6)
  (first, second) = (2 * title_id - 1, 2 * title_id)
  for (id, field, day) in [
    (first, "ends_on", "2027-01-01"),
    (second, "starts_on", "2027-0{month + 1 + rng.below(2)}-01"),
    (first, "ends_on", "2027-0{month}-28"),
  ] {
    changes = json.object().put(field, day).finish()
    expect librarian().patch("/subscriptions/{id}", changes).status() == 200
  }
}

fn correct_price(edit rng: random.Rng) {
  (id, price) = (1 + rng.below(4), pick(edit rng, [0, 100, 1_000, 10_000, 99_999]))
  covers_credits = is_true("select {price} >= credited from ({payments}) payment where id = {id}")
  reply = librarian().patch("/subscriptions/{id}", json.object().put("price", price).finish())
  expect reply.status() == if covers_credits { 200 } else { 409 }
}

// Both agents try to answer a claim, which may be in any state.
pub fn answer_something(edit rng: random.Rng, agents: [TestClient]) {
  wanted: Sql = if rng.below(4) == 0 { "true" } else { is_open }
  id = rng.choice(ids("select id from claim where {wanted} order by id")) else return
  amount = pick(edit rng, [0, 0, 100, 10_000, 120_000])  // 0 stands for a promise.
  is_allowed = is_true(
    if amount == 0 {
      "select status = 'sent' from claim where id = {id}"
    } else {
      """
        select {is_open} and price >= {amount} + credited
        from claim join ({payments}) payment on payment.id = subscription_id where claim.id = {id}
        """
    }
  )

  for at, agent in agents {
    reply = if amount == 0 { promise(agent, id) } else { credit(agent, id, amount) }
    expect reply.status()
      == if not sent_to(at + 1).has(id) { 404 } else if is_allowed { 200 } else { 409 }
  }
}

// Answers a claim, or tries to take back the credit of a claim that may be in any state.
pub fn give_or_take_back_credit(edit rng: random.Rng, agents: [TestClient]) {
  if rng.below(2) == 0 { return answer_something(edit rng, agents) }
  wanted: Sql = if rng.below(4) == 0 { "true" } else { "status = 'credited'" }
  id = rng.choice(ids("select id from claim where {wanted} order by id")) else return
  others: Sql =
    "select id, credit, credited_on from claim where credit > 0 and id <> {id} order by 1"
  (before, is_credited) =
    (stored(others), is_true("select status = 'credited' from claim where id = {id}"))
  expect take_back_credit(id).status() == if is_credited { 200 } else { 409 }
  expect stored("select credit, credited_on from claim where id = {id}") == "null null"
  expect stored(others) == before
  check_rules()
}

// Returns the arrival that it took back, if any.
pub fn work_at_the_library(edit rng: random.Rng, agents: [TestClient]) -> Int? {
  title_id = pick(edit rng, [1, 1, 1, 2])
  match rng.below(16) {
    0..=3 => receive_something(edit rng, title_id)
    4 => if rng.choice(ids("select id from arrival order by id")) is some(id) {
      take_back(id)
      return id
    }
    5 | 6 => send_most_drafts(edit rng)
    7 | 8 => answer_something(edit rng, agents)
    9 | 10 => correct_timing(edit rng, title_id)
    11 | 12 => change_pattern(edit rng, title_id)
    13 => correct_terms(edit rng, title_id)
    14 => correct_price(edit rng)
    else => skip_to(days_from_now(1 + rng.below(40)))
  }

  none
}

fn correct_volumes(edit rng: random.Rng) {
  (id, first) = (pick(edit rng, [1, 1, 2, 2, 3]), pick(edit rng, [11, 12, 12, 12, 13]))
  if rng.below(5) == 0 {
    expect pay_for(id, "null").status() == 200
    return
  }

  last = first + rng.below(2)
  is_taken = is_true("""
    exists (select from subscription, generate_series({first}, {last}) volume
      where title_id = {(id + 1) / 2} and id <> {id} and {in_its_volumes})
    """)

  reply = pay_for(id, volumes(first, last, pick(edit rng, [7, 12, 12, 13, 24])))
  if is_taken { expect conflict(reply) == "volumes_overlap" } else { expect reply.status() == 200 }
}

fn ask_for_what_is_due(id: Int) {
  has_open = is_true("exists (select from refund where subscription_id = {id} and status = 'sent')")
  due = stored("select short, due from ({payments}) payment where id = {id} and due > 0")
  reply = ask_refund(id)
  if has_open or due == "" {
    expect conflict(reply) == if has_open { "refund_open" } else { "nothing_to_refund" }
  } else {
    expect "{reply.json_at("short")} {reply.json_at("asked")}" == due
  }
}

// Both agents try to credit a refund, which may be in any state.
fn credit_some_refund(edit rng: random.Rng, agents: [TestClient]) {
  wanted: Sql = if rng.below(4) == 0 { "true" } else { "status = 'sent'" }
  id = rng.choice(ids("select id from refund where {wanted} order by id")) else return
  amount = pick(edit rng, [100, 10_000, 10_000, 60_000, 120_000])
  joined: Sql =
    "refund join ({payments}) payment on payment.id = subscription_id where refund.id = {id}"
  is_allowed = is_true("select status = 'sent' and credited + {amount} <= price from {joined}")
  agency = ids("select agency_id from {joined}")
  for at, agent in agents {
    expect credit_refund(agent, id, amount).status()
      == if agency != [at + 1] { 404 } else if is_allowed { 200 } else { 409 }
  }
}

// Returns the refund whose credit it took back, if any.
pub fn work_on_volumes(edit rng: random.Rng, agents: [TestClient]) -> Int? {
  match rng.below(12) {
    0 | 1 => correct_volumes(edit rng)
    2 => cease(if rng.below(3) == 0 { none } else { "2027-0{1 + rng.below(9)}-01" })
    3 | 4 => for id in 1..=3 { ask_for_what_is_due(id) }
    5 | 6 => credit_some_refund(edit rng, agents)
    7 => if rng.choice(ids("select id from refund order by id")) is some(id) {
      is_credited = is_true("select status = 'credited' from refund where id = {id}")
      expect take_back_refund(id).status() == if is_credited { 200 } else { 409 }
      return id
    }
    8 => give_or_take_back_credit(edit rng, agents)
    else => { _ = work_at_the_library(edit rng, agents) }
  }

  none
}

// A subscription keeps its agency once that has been sent a claim or a refund.
pub fn correct_agency(edit rng: random.Rng) {
  (id, agency_id) = (1 + rng.below(4), 1 + rng.below(2))
  is_fixed = is_true("""
    select agency_id <> {agency_id} and id in (
      select subscription_id from claim where sent_on is not null
      union select subscription_id from refund)
    from subscription where id = {id}
    """)

  changes = json.object().put("agency_id", agency_id).finish()
  expect librarian().patch("/subscriptions/{id}", changes).status()
    == if is_fixed { 409 } else { 200 }
}
