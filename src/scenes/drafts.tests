// When claims are drafted, and sending them.
import keys { KeyChecks }
import tasks
import server/scenarios { wait }
import /src/main { fake_keys }
import ./helpers/clients { librarian }
import ./helpers/days { misread_clock, skip_to }
import ./helpers/readings {
  claim_states, claimed, draft_deadlines, figures, is_refused, issue_list, report, stored, summary,
}
import ./helpers/requests { check_in, monthly_from, send, send_for, subscribe, take_back }
import ./helpers/set_ups { claim_ten_by_mistake, teach_delay, with_monthly, with_title }

with scenarios
with Keys, KeyChecks = fake_keys()

// ## Drafting

test "a claim is drafted on the day that its issue falls overdue, with no request" {
  with_monthly(() => {
    _ = check_in([1])
    skip_to("2027-03-17")
    expect claim_states() == "1 withdrawn"
    wait(14h + 58m)
    expect claim_states() == "1 withdrawn"
    wait(3m)

    drafts = librarian().get("/claims?status=draft")
    expect drafts.int_at("items.size") == 1 and drafts.int_at("items.0.number") == 2
    expect drafts.text_at("items.0.reason") == "overdue"
      and drafts.text_at("items.0.deadline") == "2027-05-02"
  })
}

test "a gap is claimed at once, and its draft is withdrawn when it's filled" {
  with_monthly(() => {
    _ = check_in([3, 4])
    expect stored("select number, reason from claim order by id")
      == "1 later_issue_arrived, 2 later_issue_arrived"
    _ = check_in([2])
    expect claim_states() == "1 draft, 2 withdrawn"
  })
}

test "a title that's slower than its deadline is still claimed in time, and a draft then lapses" {
  with_monthly(() => {
    teach_delay(200)
    skip_to("2027-03-24")
    expect claim_states() == "1 withdrawn"
    skip_to("2027-03-25")
    expect claim_states() == "1 withdrawn, 1 draft"
    skip_to("2027-04-01")
    expect claim_states() == "1 withdrawn, 1 draft"
    skip_to("2027-04-02")
    expect claim_states() == "1 withdrawn, 1 lapsed"
  })
}

test "with a window of one day, only yesterday's issue can be claimed" {
  daily = monthly_from("2027-01-05", volume: 1).replace(`"monthly"`, `"monthly","days":[5,6,7]`)
  with_title(1, daily, () => {
    _ = subscribe("2027-01-01", "2027-01-31")
    expect draft_deadlines() == "2 2027-01-07"
      and issue_list().text_at("items.2.status") == "awaited"

    shown = report()
    expect summary(1) == "0 of 3, lacks [1/1 1/2] worth 80000.00"
    expect figures(shown, ["missing.0.missed_deadline", "missing.1.missed_deadline"])
      == "true false"
    expect not shown.json_at("missing.0").contains("claim")
    expect send(shown.int_at("missing.1.claim_id")).text_at("status") == "sent"
  })
}

test "a corrected claim window moves the deadline of a draft" {
  with_monthly(() => {
    expect librarian().patch("/titles/1", `{"claim_window_days":0}`).status() == 400
    expect librarian().patch("/titles/1", `{"claim_window_days":120}`).text_at("name")
      == "Acta Sahelica"
    expect librarian().get("/claims").text_at("items.0.deadline") == "2027-05-01"
  })
}

// ## Sending

test "a claim is sent once, outlives its deadline, and closes when the issue comes" {
  with_monthly(() => {
    id = send_for(1)
    expect send(id).text_at("code") == "not_a_draft" and send(99).status() == 404
    skip_to("2027-04-10")
    expect claim_states() == "1 sent, 2 draft"
    _ = check_in([1, 2])
    expect claim_states() == "1 supplied, 2 withdrawn"
  })
}

test "a draft can't be sent after its deadline, even before the daily review" {
  with_monthly(() => {
    expect not is_refused("update title set review_at = '2027-04-03'")
    skip_to("2027-04-02")
    expect claim_states() == "1 draft" and send(1).status() == 409
  })
}

test "a claim that's sent as its issue is checked in never stays open" {
  with_monthly(() => {
    replies = tasks.map_index(2, i => if i == 0 { send(1) } else { check_in([1]) })
    expect replies[1].status() == 201
    expect (replies[0].status(), claim_states()) is (200, "1 supplied") | (409, "1 withdrawn")
  })
}

// ## A wrong clock

test "drafts carry on after the clock has been a year fast" {
  is_stopped_for_it = each(false, true)
  with_title(90, monthly_from("2027-01-01"), () => {
    _ = subscribe("2027-01-01", "2027-12-31")
    skip_to("2027-02-20")
    expect draft_deadlines() == "1 2027-04-01"
    misread_clock(365, is_stopped_for_it)
    wait(15h)
    expect draft_deadlines() == "1 2027-04-01"
    skip_to("2027-03-18")
    expect draft_deadlines() == "1 2027-04-01, 2 2027-05-02"
  })
}

test "a draft that a fast clock lapsed on its last day comes back that day" {
  with_monthly(() => {
    skip_to("2027-04-01")
    misread_clock(1)
    wait(30s)
    expect claim_states() == "1 lapsed, 2 draft, 1 draft" and send_for(1) == 3
  })
}

test "a clock that's slow for a minute doesn't void a claim that's past its deadline" {
  with_monthly(window: 180, today: "2027-01-07", () => {
    arrival_id = claim_ten_by_mistake()
    skip_to("2027-07-15")
    take_back(arrival_id)
    was_sent = claimed("sent")
    misread_clock(-180)
    wait(30s)
    expect was_sent.has(1) and claimed("sent") == was_sent
  })
}

test "drafts carry on after a review has failed while the clock was fast" {
  is_stopped_for_it = each(false, true)
  with_monthly(() => {
    skip_to("2027-03-17")
    expect not is_refused("alter table claim add constraint broken check (status <> 'lapsed')")
    misread_clock(365, is_stopped_for_it)
    expect not is_refused("alter table claim drop constraint broken")
    wait(15h)
    expect draft_deadlines() == "1 2027-04-01, 2 2027-05-02"
  })
}
