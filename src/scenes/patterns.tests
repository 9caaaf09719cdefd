// Entering a title's publishing patterns, and those that are refused.
import keys { KeyChecks }
import random
import tasks
import server/scenarios
import /src/main { fake_keys, with_server }
import ./helpers/clients { add_assistant, librarian }
import ./helpers/days { days_from_now, skip_to }
import ./helpers/random_steps { pick }
import ./helpers/readings { balance, claimed, conflict, is_refused, issue_list, stored, summary }
import ./helpers/requests {
  acta, check_in, enter_pattern, monthly_from, receive_months, replace_pattern, send_for, subscribe,
  with_replace,
}
import ./helpers/set_ups { with_2026_received, with_monthly, with_title }

with scenarios
with Keys, KeyChecks = fake_keys()

// ## Entering a pattern

test "a title keeps its history of patterns, and refuses one that can't be right" {
  with_server(() => {
    expect enter_pattern(monthly_from("2027-01-01")).status() == 404
    _ = librarian().post("/titles", acta)
    expect enter_pattern(monthly_from("2027-01-01")).status() == 201
    expect enter_pattern(monthly_from("2027-06-01", 4)).int_at("items.size") == 2
    expect enter_pattern(monthly_from("2027-07-01", 4)).int_at("items.size") == 2
    expect enter_pattern(monthly_from("2027-09-01", 2)).text_at("code") == "numbering_goes_back"
    expect enter_pattern(monthly_from("2027-09-01", 13)).status() == 400
    expect enter_pattern(monthly_from("0227-09-01", 9)).status() == 400
    expect add_assistant().get("/titles/1/patterns").text_at("items.1.first_issue_on")
      == "2027-07-01"
  })
}

test "a pattern's body is still checked in full" {
  with_monthly(() => {
    pattern = monthly_from("2027-01-01")
    for body in [
      with_replace(pattern).replace("replace", "replaces"),
      with_replace(pattern).replace("true", `"yes"`),
      with_replace(monthly_from("2027-01-01", 13)),
      copy `{"replace":true}`,
    ] {
      expect enter_pattern(body).status() == 400
    }
  })
}

test "a new pattern changes what's expected from its first issue on" {
  with_monthly(() => {
    _ = enter_pattern(monthly_from("2027-10-15", 4))
    listed = issue_list()
    expect listed.int_at("items.size") == 6
    expect listed.text_at("items.2.published_on") == "2027-03-01"
    expect listed.text_at("items.3.published_on") == "2027-10-15"
  })
}

test "a new pattern leaves checked-in issues as they were, and so does the database" {
  with_monthly(() => {
    skip_to("2027-05-01")
    _ = check_in([2, 9])
    before = (issue_list().json_at("items.1"), issue_list().json_at("items.8"))
    _ = enter_pattern(monthly_from("2027-10-20"))

    after = issue_list()
    expect after.int_at("items.size") == 4 and after.text_at("items.0.published_on") == "2027-10-20"
    expect (after.json_at("items.1"), after.json_at("items.3")) == before

    expect is_refused("update issue set published_on = '2027-11-20' where number = 2")
    expect is_refused("delete from issue where number = 2")
    expect is_refused("update issue set arrival_id = 1 where number = 3")
    expect not is_refused("delete from issue where number = 3")
  })
}

// ## Replacing a pattern

// It's published in the odd months.
fn six_a_year(first_issue_on: Str, volume: Int = 13) -> Text {
  monthly_from(first_issue_on, volume: volume)
    .replace(`"issues_per_volume":12`, `"issues_per_volume":6`)
    .replace(`"monthly"`, `"monthly","months":[1,3,5,7,9,11]`)
}

fn expected_of(id: Int) -> Int {
  librarian().get("/subscriptions/{id}/report").int_at("expected")
}

test "a mistyped year doesn't wipe last year's pattern, or its claim" {
  with_2026_received(except: 5, (_, _) => {
    _ = (subscribe("2027-01-01", "2027-12-31"), send_for(5))
    slipped = enter_pattern(six_a_year("2026-01-01"))
    expect conflict(slipped) == "replaces_pattern" and claimed("sent") == [5]
    expect slipped.contains("2026-01-01 with volume 12, number 1")

    mended = enter_pattern(six_a_year("2027-01-01"))
    expect mended.status() == 201 and mended.int_at("items.size") == 2 and claimed("sent") == [5]
    expect summary(1) == "11 of 12, lacks [12/5] worth 10000.00" and balance() == "0.00 10000.00"
    expect expected_of(2) == 6

    older = enter_pattern(monthly_from("2026-01-01", volume: 11))
    expect conflict(older) == "replaces_pattern"
    expect older.contains("2026-01-01 with volume 12, number 1")
      and older.contains("2027-01-01 with volume 13, number 1")

    restart = six_a_year("2027-01-01", volume: 12)
    for body in [copy restart, with_replace(restart)] {
      expect conflict(enter_pattern(body)) == "numbering_goes_back"
    }

    expect librarian().get("/titles/1/patterns").body == mended.body and claimed("sent") == [5]
  })
}

test "a postponement only replaces next year's pattern if the librarian says so" {
  with_title(365, monthly_from("2026-01-01"), () => {
    _ = (subscribe("2026-01-01", "2026-12-31"), subscribe("2027-01-01", "2027-12-31"))
    receive_months(1, 9)
    expect enter_pattern(six_a_year("2027-01-01")).status() == 201
    postponed = monthly_from("2026-12-15", 12)
    for body in [copy postponed, with_replace(postponed, false)] {
      expect conflict(enter_pattern(body)) == "replaces_pattern" and expected_of(2) == 6
    }

    replaced = replace_pattern(postponed)
    expect replaced.status() == 201 and not replaced.contains(`"replace"`) and expected_of(2) == 12
    for day in ["2027-01-01", "2027-01-15"] {
      expect enter_pattern(six_a_year(day)).status() == 201
    }

    expect librarian().get("/titles/1/patterns").int_at("items.size") == 3 and expected_of(2) == 6
  })
}

test "of two librarians who enter patterns for one date at once, the second is refused" {
  with_monthly(() => {
    replies = tasks.map_index(2, i => enter_pattern(six_a_year("2028-01-01", volume: 13 + i)))
    expect replies.count(reply => reply.status() == 201) == 1
    expect replies.count(reply => reply.contains("replaces_pattern")) == 1
  })
}

// ## A new series

fn with_2025_paid_for(scene: fn()) {
  with_title(365, monthly_from("2025-01-01", volume: 1), () => {
    expect subscribe("2025-01-01", "2025-12-31").status() == 201
    scene()
  })
}

test "a pattern can't start again with a number that came long ago" {
  with_2025_paid_for(() => {
    receive_months(1, 12, except: 5, year: 2025, volume: 1)
    for (number, named) in [(1, 1), (5, 6), (12, 12)] {
      refusal = enter_pattern(monthly_from("2027-01-01", number, volume: 1))
      expect refusal.status() == 409 and refusal.text_at("code") == "numbering_goes_back"
      expect refusal.contains("Volume 1, number {named} was received")
      expect refusal.contains("Enter a new series as a new title.")
    }

    expect summary(1) == "11 of 12, lacks [1/5] worth 10000.00"
    expect enter_pattern(monthly_from("2027-01-01", volume: 3)).status() == 201
  })
}

test "an issue may have come up to 180 days before the date that a pattern gives it" {
  with_2025_paid_for(() => {
    _ = check_in([1], "2025-01-20", volume: 1)
    expect enter_pattern(monthly_from("2025-07-20", volume: 1)).status() == 409
    expect enter_pattern(monthly_from("2025-07-19", volume: 1)).status() == 201
    expect issue_list().text_at("items.0.published_on") == "2025-01-01"
  })
}

// Volume 2 is unexpected, and second copies may be dated before the first.
test "a pattern is refused just when it would reuse the number of an issue that came long before" {
  set_time_limit(5m)
  seed = each(1..=3)
  with_2025_paid_for(() => {
    var rng = random.new(u64(seed)), refusals = 0
    for _ in 0..25 {
      age = rng.below(700)
      _ = check_in([1 + rng.below(8)], days_from_now(-age), volume: 1 + rng.below(2))
      day = days_from_now(pick(edit rng, [-200, 0, 180, 180, 181, 181, 400]) - age)
      (volume, number) = (pick(edit rng, [1, 1, 1, 2]), 1 + rng.below(9))
      received = stored("""
        select min(received_on) + 180 from issue join arrival on arrival.id = arrival_id
        where (volume, number) >= ({volume}, {number})
        """)

      is_reused = received != "null" and received < day
      expect replace_pattern(monthly_from(day, number, volume)).status()
        == if is_reused { 409 } else { 201 }
      if is_reused { refusals += 1 }

      // This replaces the new pattern, so that it's never the reason for a refusal.
      expect replace_pattern(monthly_from("2024-01-01", volume: 0)).status() == 201
    }

    expect 0 < refusals < 25
  })
}
