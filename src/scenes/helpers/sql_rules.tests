// The rules that must hold between requests. These queries restate them in SQL, and share nothing
// with the program.
import sql
import server/scenarios { TestClient }
import ./clients { librarian }
import ./readings { agency_report, agency_reports, ids, stored }

// ## Terms

pub const this_issue: Sql = "title_id, volume, number"
pub const is_open: Sql = "status in ('sent', 'replacement_promised')"

pub const in_its_volumes: Sql =
  "volume between (pays_for ->> 'first_volume')::int and (pays_for ->> 'last_volume')::int"

// Joins an issue to the subscription that pays for it, which is the one with its volume if any has.
const with_its_payer: Sql = """
  left join (select id as by_volume, title_id as of_title, pays_for from subscription) bought
    on of_title = title_id and {in_its_volumes}
  join (select id, title_id, starts_on, ends_on, pays_for is null as by_date from subscription) payer
    using (title_id)
  where coalesce(payer.id = by_volume, by_date and published_on between starts_on and ends_on)
  """

// Each subscription, with what it's short of, what it has been credited, and what's due.
pub const payments: Sql = """
  select subscription.*, paid_for, short, surplus, refunded, refunded + on_claims as credited,
    greatest(coalesce(round(price * short / paid_for, 2), 0.00) - refunded, 0.00) as due
  from subscription,
    lateral (select (pays_for ->> 'issues')::int as paid_for) bought,
    lateral (select greatest(paid_for - count(*), 0) as short,
        greatest(count(*) - paid_for, 0) as surplus
      from issue where title_id = subscription.title_id and {in_its_volumes}) lacking,
    lateral (select coalesce(sum(credit), 0.00) as refunded
      from refund where subscription_id = subscription.id) repaid,
    lateral (select coalesce(sum(credit), 0.00) as on_claims
      from claim where subscription_id = subscription.id) answered
  """

// The issues that patterns and terms predict. Histories only enter monthlies, of 12 to a volume.
const predicted_issues: Sql = """
  with start as (
    select title_id, first_issue_on,
      (details ->> 'volume')::int * 12 + (details ->> 'number')::int - 1 as place
    from pattern),
  dated as (
    select title_id, first_issue_on, place + n as place, (place + n) / 12 as volume,
      (first_issue_on + n * interval '1 month')::date as published_on
    from start, generate_series(0, 60) n)
  select title_id, volume, place % 12 + 1 as number, id as subscription_id, published_on
  from dated join (select id as title_id, ceased_on from title) title using (title_id) {with_its_payer}
    and published_on <= coalesce(ceased_on, published_on) and not exists (
    select from start later
    where later.title_id = dated.title_id and later.first_issue_on > dated.first_issue_on
      and (later.first_issue_on <= dated.published_on or later.place <= dated.place))
  """

// Issues that we lack, and that are overdue or have been overtaken.
pub const missing_issues: Sql = """
  select issue.*, published_on + claim_window_days as deadline,
    case when is_overtaken then 'later_issue_arrived' else 'overdue' end as reason
  from issue join title on title.id = title_id,
    lateral (select exists (select from issue later
      where later.title_id = issue.title_id and later.arrival_id is not null
        and (later.volume, later.number) > (issue.volume, issue.number)) as is_overtaken) test
  where arrival_id is null and (is_overtaken or (now()::date > published_on and (
    now()::date > published_on + coalesce(learned_delay_days, assumed_delay_days) + 14
    or now()::date >= published_on + claim_window_days - 7)))
  """

pub fn sent_to(agency_id: Int) -> List<Int> {
  ids("""
    select claim.id from claim join subscription on subscription.id = subscription_id
    where sent_on is not null and agency_id = {agency_id} order by deadline, claim.id
    """)
}

// ## Checks

fn expect_same(found: Sql, wanted: Sql) {
  expect stored("select * from ({found}) listed order by listed")
    == stored("select * from ({wanted}) listed order by listed")
}

pub fn expect_none(query: Sql) { expect stored(query) == "" }

fn check_issues() {
  // Each is matched just if one of its own title's arrivals covers it.
  expect_same(
    "select {this_issue} from issue where arrival_id is not null",
    """
      select distinct {this_issue}
      from (select title_id, volume, number from arrival join arrival_number on arrival_id = id) came
        join issue using ({this_issue})
      """,
  )

  // No report counts an issue that another subscription paid for, unless it has been credited.
  expect_none("""
    select {this_issue} from issue {with_its_payer} and subscription_id <> payer.id
    except select {this_issue} from claim where status = 'credited'
    """)

  // Checked-in and credited issues stay, and all others are as predicted.
  kept: Sql = """
    select {this_issue} from issue where arrival_id is not null
    union select {this_issue} from claim where status = 'credited'
    """

  expect_same(
    "select {this_issue}, subscription_id, published_on from issue where ({this_issue}) not in ({kept})",
    "select * from ({predicted_issues}) predicted where ({this_issue}) not in ({kept})",
  )
}

fn check_claims() {
  grounds: Sql = "{this_issue}, subscription_id, published_on, deadline, reason"
  expect_same(
    "select {grounds} from claim where status = 'draft'",
    """
      select {grounds} from ({missing_issues}) missing
      where now()::date <= deadline and ({this_issue}) not in
        (select {this_issue} from claim where ({is_open} or status = 'credited'))
      """,
  )

  expect_none("""
    select {this_issue} from claim where status = 'sent' and reason = 'later_issue_arrived'
    except select {this_issue} from ({missing_issues}) missing
    """)

  // Only a later issue's check-in leaves an agent to answer for one that isn't out yet.
  expect_none("""
    select {this_issue} from claim join issue using ({this_issue})
    where status = 'sent' and issue.published_on >= now()::date
    except select {this_issue} from ({missing_issues}) missing
    """)

  // Whatever has happened since, an agency that was sent a claim has one to answer while that issue
  // is missing, unless the claim is void or the issue has been credited.
  expect_none("""
    select {this_issue}, subscription_id
    from claim join ({missing_issues}) missing using ({this_issue}, subscription_id, published_on)
    where sent_on is not null and not is_void
    except select {this_issue}, subscription_id from claim where ({is_open} or status = 'credited')
    """)

  // An agent is only asked for an issue that we lack and that their own subscription owes.
  expect_none("""
    select {this_issue}, subscription_id from claim where {is_open}
    except select {this_issue}, subscription_id from issue where arrival_id is null
    """)

  expect_none("""
    select {this_issue}, subscription_id from claim where status = 'credited'
    except select {this_issue}, subscription_id from issue
    """)

  expect_none("""
    select {this_issue} from claim where status = 'supplied'
    except select {this_issue} from issue where arrival_id is not null
    """)
}

fn check_report(id: Int) {
  shown = librarian().get("/subscriptions/{id}/report")
  lacked: Sql = """
    select issue.*, claim.id as claim_id, status,
      sent_on is null and now()::date > issue.published_on + claim_window_days as missed_deadline
    from issue join title on title.id = title_id
      left join (select * from claim where status not in ('withdrawn', 'lapsed')) claim
        using ({this_issue})
    where issue.subscription_id = {id} and arrival_id is null and (sent_on is not null
      or ({this_issue}) in (select {this_issue} from ({missing_issues}) missing))
    """

  listed = List.filled_by(shown.int_at("missing.size"), at => {
    ["volume", "number", "missed_deadline"]
      .map(name => shown.json_at("missing.{at}.{name}"))
      .join(" ")
  })

  expect listed.join(", ")
    == stored("select volume, number, missed_deadline::text from ({lacked}) lacked order by 1, 2")

  totals = [
    "expected", "received", "not_yet_due", "short", "missing_value", "credited", "uncredited",
  ]
  expect totals.map(name => shown.json_at(name)).join(" ") == stored("""
    select expected, received, expected - received - missing, short, worth, credited,
      greatest(worth - credited, 0.00)
    from ({payments}) subscription,
      lateral (select count(*) as expected, count(arrival_id) as received
        from issue where subscription_id = subscription.id) owed,
      (select count(*) as missing from ({lacked}) lacked) counted,
      lateral (select least(price, round(price * (greatest(missing - surplus, 0) + short)
        / coalesce(paid_for, nullif(expected, 0)), 2)) as worth) share
    where id = {id}
    """)
}

pub fn check_rules() {
  check_issues()
  check_claims()
  for id in ids("select id from subscription order by id") { check_report(id) }
}

// The median of each title's last 12 arrivals, once there are 3, apart from promised replacements.
// Each is timed by the highest number on its cover, and only if it's the piece that brought that.
pub fn check_delays() {
  expect_same(
    "select id, learned_delay_days from title where learned_delay_days is not null",
    """
      select title_id, (array_agg(days order by days))[(count(*) / 2 + 1)::int]
      from (
        select *, row_number() over (partition by title_id order by received_on desc, days) as age
        from (
          select issue.title_id, received_on, greatest(received_on - published_on, 0) as days
          from issue join arrival on arrival.id = arrival_id
          where (volume, number) >= all
              (select volume, number from arrival_number where arrival_id = arrival.id)
            and (issue.title_id, volume, number) not in
              (select {this_issue} from claim where promised_on is not null)) journey) ranked
      where age <= 12 group by title_id having count(*) >= 3
      """,
  )
}

// Each agent has the reports on just their agency's subscriptions. They're the librarians' to the
// byte, less any mention of a claim that wasn't sent to that agency.
pub fn check_agency_reports(agents: [TestClient]) {
  for at, agent in agents {
    own = ids("select id from subscription where agency_id = {at + 1} order by ends_on, id")
    sent = sent_to(at + 1)
    expected = own.map(id => {
      ours = librarian().get("/subscriptions/{id}/report")
      var theirs = copy ours.body
      for claim_id in ids("select id from claim where subscription_id = {id}") {
        if sent.has(claim_id) { continue }
        theirs = theirs.replace("\"claim_id\":{claim_id},\"claim_status\":\"draft\",", "")
      }

      expect agency_report(agent, id).body == theirs and not theirs.contains("draft")
      theirs
    })

    expect agency_reports(agent).json_at("items") == "[{expected.join(",")}]"
    for id in ids("select id from subscription where agency_id <> {at + 1}") {
      expect agency_report(agent, id).status() == 404
    }
  }
}
