// Subscriptions that go by the dates of their terms.
import keys { KeyChecks }
import sql
import server/scenarios { wait }
import /src/main { fake_keys, with_old_database }
import ./helpers/clients { add_agency, add_agent, librarian }
import ./helpers/readings { claim_states, is_refused, issue_list, stored, summary }
import ./helpers/requests { check_in, correct, credit, send_for, subscribe }
import ./helpers/set_ups {
  end_with_2025, hand_over_in_february, with_monthly, with_two_years_as_one,
}

with scenarios
with Keys, KeyChecks = fake_keys()

// ## Adding, correcting and removing one

test "a subscription brings the issues of its term, and a renewal carries on" {
  with_monthly(() => {
    expect issue_list().int_at("items.size") == 12
    expect subscribe("2027-12-31", "2028-06-01").text_at("code") == "terms_overlap"
    expect subscribe("2028-06-01", "2028-01-01").status() == 400
    expect subscribe("2028-01-01", "2028-06-01", agency_id: 9).status() == 400
    expect subscribe("2028-01-01", "2028-06-01").int_at("id") > 1
    expect librarian().get("/titles/1/subscriptions").int_at("items.size") == 2

    renewed = librarian().get("/titles/1/issues?volume=13")
    expect renewed.int_at("items.size") == 6
      and renewed.text_at("items.5.published_on") == "2028-06-01"
  })
}

test "a corrected subscription keeps its checked-in issues and its credits" {
  with_monthly(() => {
    _ = subscribe("2028-01-01", "2028-12-31", add_agency("Fromager"))
    _ = check_in([12])
    expect correct(`{"currency":"EUR"}`).text_at("currency") == "EUR"
    _ = credit(add_agent("omar", 1), send_for(1))
    for refused in [
      `{"currency":"XOF"}`,
      `{"agency_id":2}`,
      `{"price":9999}`,
      `{"ends_on":"2028-01-01"}`,
    ] {
      expect correct(refused).status() == 409
    }

    expect correct(`{"ends_on":"2026-12-31"}`).status() == 400
    expect correct(`{"starts_on":"2027-03-01","ends_on":"2027-04-30"}`).status() == 200
    expect stored("select number from issue where subscription_id = 1 order by 1") == "1, 3, 4, 12"
  })
}

test "a subscription can only be removed while nothing has come of it" {
  with_monthly(() => {
    if each(true, false) { _ = send_for(1) } else { _ = check_in([1]) }
    expect librarian().delete("/subscriptions/1").text_at("code") == "in_use"
  })
}

test "a mistaken subscription is removed with its issues and drafts" {
  with_monthly(() => {
    expect librarian().delete("/subscriptions/1").status() == 204
    expect issue_list().int_at("items.size") == 0 and claim_states() == ""
  })
}

// ## Split terms

test "splitting a term moves its checked-in issues to the subscription that has their dates" {
  with_two_years_as_one(() => {
    dates: Sql = "select volume, number, published_on, arrival_id from issue order by 1, 2"
    before = stored(dates)
    end_with_2025()
    expect summary(1) == "23 of 23, lacks [] worth 0.00"

    expect subscribe("2026-01-01", "2026-12-31").status() == 201
    expect summary(2) == "11 of 12, lacks [2/5] worth 10000.00"
    expect summary(1) == "12 of 12, lacks [] worth 0.00" and stored(dates) == before
  })
}

test "checked-in issues follow their terms back, and the database lets them go nowhere else" {
  with_two_years_as_one(() => {
    end_with_2025()
    _ = subscribe("2026-01-01", "2026-12-31")
    expect librarian().patch("/subscriptions/2", `{"starts_on":"2026-07-01"}`).status() == 200
    expect summary(2) == "11 of 11, lacks [] worth 0.00"
    expect correct(`{"ends_on":"2026-03-01"}`).status() == 200
    expect summary(1) == "15 of 15, lacks [] worth 0.00"
    expect summary(2) == "8 of 8, lacks [] worth 0.00"

    changes: List<Sql> = [
      "subscription_id = 2",
      "published_on = published_on + 1",
      "arrival_id = null",
      "volume = 9",
    ]

    for change in changes {
      expect is_refused("update issue set {change} where volume = 1 and number = 1")
    }
  })
}

test "a credited issue stays with the subscription that was credited, even once it has come" {
  with_monthly(() => {
    _ = check_in([3])
    expect credit(add_agent("omar", 1), send_for(2)).status() == 200
    _ = check_in([2])
    hand_over_in_february()
    expect stored("select number, subscription_id from issue where number <= 3 order by 1")
      == "1 1, 2 1, 3 2"
  })
}

test "an upgrade moves the issues that a split had stranded" {
  // The title has had today's review. Number 2 is still with the first subscription.
  old_rows: Sql = """
    insert into agency (name) values ('Baobab');
    insert into title (name, publisher, claim_window_days, review_at)
      values ('Acta Sahelica', 'Teranga Press', 180, '2027-03-02');
    insert into subscription (title_id, agency_id, starts_on, ends_on, price, currency)
      values (1, 1, '2027-01-01', '2027-01-31', 10000, 'XOF'),
        (1, 1, '2027-02-01', '2027-02-28', 10000, 'XOF');
    insert into arrival (title_id, received_on, checked_in_by) values (1, '2027-02-20', 1);
    insert into arrival_number values (1, 12, 1), (1, 12, 2);
    insert into issue values (1, 12, 1, 1, '2027-01-01', 1), (1, 12, 2, 1, '2027-02-01', 1)
    """

  with_old_database(before: :checked_in_only_follows_its_term, old_rows, () => {
    wait(30s)
    expect [1, 2].all(id => summary(id) == "1 of 1, lacks [] worth 0.00")
  })
}
