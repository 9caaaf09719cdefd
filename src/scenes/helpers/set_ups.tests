// The libraries that several subjects' scenes begin with, and the changes that they share.
import time
import server/scenarios { TestClient }
import /src/main { with_server }
import ./clients { add_agency, add_agent, librarian }
import ./days { set_today }
import ./requests {
  add_title, check_in, correct, enter_pattern, monthly_from, receive, receive_months,
  replace_pattern, send_for, subscribe, volumes,
}

// ## One title

// Title 1 has this window and this first pattern, and agency 1 is Baobab.
pub fn with_title(window: Int, pattern: Str, today: Str = "2027-01-07", scene: fn()) {
  with_server(() => {
    set_today(today)
    _ = add_agency("Baobab")
    add_title(window)
    expect enter_pattern(pattern).status() == 201
    scene()
  })
}

// Title 1 is a monthly, and subscription 1 covers 2027, which is volume 12.
pub fn with_monthly(window: Int = 90, today: Str = "2027-03-01", scene: fn()) {
  with_title(window, monthly_from("2027-01-01"), today, () => {
    expect subscribe("2027-01-01", "2027-12-31").status() == 201
    scene()
  })
}

// Last year's issues each took this many days.
pub fn teach_delay(days: Int) {
  _ = replace_pattern(monthly_from("2026-01-01", volume: 11))
  _ = subscribe("2026-01-01", "2026-03-31")
  for number in 1..=3 {
    received_on = time.Date.of(2026, number, 1)?.plus_days(days) else panic("it's a date")
    receive(number, "{received_on}", volume: 11)
  }
}

// Agency 1 is paid for January, and agency 2 for the rest of the year.
pub fn hand_over_in_february() {
  expect correct(`{"ends_on":"2027-01-31"}`).status() == 200
  expect subscribe("2027-02-01", "2027-12-31", add_agency("Fromager")).status() == 201
}

// Number 1 is checked in as 11, and the claims for numbers 1 to 10 are sent. Those are also their
// ids. Returns the mistaken arrival's id.
pub fn claim_ten_by_mistake() -> Int {
  arrival = check_in([11])
  expect arrival.text_at("received_on") == "2027-01-07"
  for number in 1..=10 { expect send_for(number) == number }

  arrival.int_at("id")
}

// ## Past years

// Subscription 1 covers 2026, which is volume 12. None of it has come.
pub fn with_2026_paid_for(scene: fn()) {
  with_title(365, monthly_from("2026-01-01"), () => {
    expect subscribe("2026-01-01", "2026-12-31").status() == 201
    scene()
  })
}

// Subscription 1 covers 2026, through Baobab. The scene is given Baobab's agent and Kapok's.
pub fn with_2026_received(except: Int?, scene: fn(TestClient, TestClient)) {
  with_2026_paid_for(() => {
    receive_months(1, 12, except)
    scene(add_agent("omar", 1), add_agent("binta", add_agency("Kapok")))
  })
}

// One subscription covers 2025 and 2026, and only volume 2, number 5 hasn't come.
pub fn with_two_years_as_one(scene: fn()) {
  with_title(365, monthly_from("2025-01-01", volume: 1), () => {
    expect subscribe("2025-01-01", "2026-12-31").status() == 201
    expect correct(`{"price":240000}`).status() == 200
    receive_months(1, 12, year: 2025, volume: 1)
    receive_months(1, 12, except: 5, year: 2026, volume: 2)
    scene()
  })
}

pub fn end_with_2025() {
  expect correct(`{"ends_on":"2025-12-31","price":120000}`).status() == 200
}

// ## Paid for by volume

// Subscription 1 covers 2026, and pays for 12 issues of volume 12. None has come.
pub fn with_volume_paid_for(scene: fn()) {
  with_title(365, monthly_from("2026-01-01"), () => {
    order = `{"agency_id":1,"reference":"B-12","starts_on":"2026-01-01","ends_on":"2026-12-31",`
      + `"price":120000,"currency":"XOF","pays_for":`
      + "{volumes(12, 12)}}"
    expect librarian().post("/titles/1/subscriptions", order).json_at("pays_for") == volumes(12, 12)
    scene()
  })
}

pub fn with_half_a_volume(scene: fn()) {
  with_volume_paid_for(() => {
    receive_months(1, 6)
    scene()
  })
}

// From September, volume 12 has 8 issues, and the seventh has come.
pub fn turn_quarterly() {
  quarterly = monthly_from("2026-09-01", 7)
    .replace(`"issues_per_volume":12`, `"issues_per_volume":8`)
    .replace(`"monthly"`, `"monthly","months":[3,6,9,12]`)
  expect enter_pattern(quarterly).status() == 201
  receive(7, "2026-09-20")
}

// ## Two titles

// Two titles each have two subscriptions, through different agencies. Agency 1 has subscriptions 1
// and 4. The scene is given each agency's agent.
pub fn with_two_titles(scene: fn([TestClient])) {
  with_server(() => {
    agents = ["Baobab", "Fromager"].map(name => add_agent(name, add_agency(name)))
    for title_id in 1..=2 {
      add_title()
      expect librarian().post("/titles/{title_id}/patterns", monthly_from("2027-01-01")).status()
        == 201
      expect subscribe("2027-01-01", "2027-03-31", agency_id: title_id, title_id: title_id).status()
        == 201
      expect subscribe("2027-04-01", "2027-12-31", 3 - title_id, title_id).status() == 201
    }

    scene(agents)
  })
}
