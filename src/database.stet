// The tables, and the rules that the database itself enforces.
//
// The steps below are a history, so some add a rule that a later one drops. These are the named
// rules that are in force today. Keep this list up to date when you add a step.
//
// account
//   only_agents_have_an_agency         An agent has an agency, and nobody else does.
// subscription
//   one_copy_at_a_time                 A title's subscriptions share no day.
//   one_copy_of_a_volume               They share no volume.
//   claimed_deal_is_fixed              Its agency and currency are fixed once a claim is sent.
//   refunded_deal_is_fixed             The same goes for a refund.
//   all_credits_within_price           Credits on its claims and refunds don't exceed its price.
// issue
//   arrival_covers_issue               It only matches an arrival that covers its number.
//   checked_in_never_goes              It can't be deleted while its arrival stands.
//   checked_in_only_follows_its_payer  Nor can it change, except to move to whichever pays for it.
// claim
//   one_claim_stands                   An issue has at most one that isn't withdrawn or lapsed.
//   sent_in_time                       It isn't sent after its deadline.
//   sent_unless_a_draft                Its status agrees with its sent_on.
//   promised_on_a_date                 A promise has a date.
//   credited_with_an_amount            It has an amount just while it's credited.
//   sent_claim_never_goes              Once sent, it can't be deleted.
//   sent_claim_keeps_its_grounds       Once sent, it keeps what it was sent with.
//   credit_is_only_taken_back          A credit can't change, except to be taken back whole.
//   void_is_withdrawn                  A void claim is withdrawn.
//   void_is_final                      A void claim never changes.
//   claim_keeps_a_note                 An agent's note can be replaced, but not erased.
// refund
//   one_refund_is_open                 A subscription has at most one that's open.
//   refunded_with_an_amount            It has an amount and a date just while it's credited.
//   refund_never_goes                  It can't be deleted.
//   refund_never_reopens               It keeps what it was sent with, and stays closed.
//   refund_keeps_a_note                An agent's note can be replaced, but not erased.
import server/db
import server/db_rules
import server/idempotency_sql
import server/jobs_sql

pub type Migrations {}

// At startup the server runs any of these that it hasn't run before. To change a table, add a step
// at the end, and never edit one that has run.
pub Migrations is db.Schema {
  steps = [
    // Another app has another id, so neither starts on the other's database.
    db.app_id("889f589291a54226"),
    idempotency_sql.create_table,
    jobs_sql.create_calls_table,
    db.step(
      "create_account",
      """
        create table account (
          id bigserial primary key,
          name text not null,
          role text not null,
          token_hash bytea unique);
        insert into account (name, role) values ('admin', 'librarian')
        """,
    ),
    db.step(
      "create_title",
      """
        create table title (
          id bigserial primary key,
          name text not null,
          publisher text not null,
          issn text,
          claim_window_days int not null)
        """,
    ),
    db.step(
      "create_agency",
      """
        create table agency (id bigserial primary key, name text not null unique);
        alter table account
          add agency_id bigint references agency,
          add constraint only_agents_have_an_agency
            check ((role = 'agent') = (agency_id is not null))
        """,
    ),
    db.step(
      "create_pattern",
      """
        create table pattern (
          title_id bigint not null references title,
          first_issue_on date not null,
          details jsonb not null,
          primary key (title_id, first_issue_on))
        """,
    ),
    db.step(
      "create_subscription",
      """
        create table subscription (
          id bigserial primary key,
          title_id bigint not null references title,
          agency_id bigint not null references agency,
          reference text,
          starts_on date not null,
          ends_on date not null,
          price numeric(15, 2) not null check (price >= 0),
          currency text not null,
          unique (title_id, id),
          constraint one_copy_at_a_time exclude using gist (
            int8range(title_id, title_id, '[]') with &&,
            daterange(starts_on, ends_on, '[]') with &&));
        create table issue (
          title_id bigint not null,
          volume bigint not null,
          number bigint not null,
          subscription_id bigint not null,
          published_on date not null,
          primary key (title_id, volume, number),
          foreign key (title_id, subscription_id) references subscription (title_id, id))
        """,
    ),
    db.step(
      "create_arrival",
      """
        create table arrival (
          id bigserial primary key,
          title_id bigint not null references title,
          received_on date not null,
          note text,
          checked_in_by bigint not null references account);
        create index arrival_by_title on arrival (title_id, id);
        create table arrival_number (
          arrival_id bigint not null references arrival on delete cascade,
          volume bigint not null,
          number bigint not null,
          primary key (arrival_id, volume, number));
        alter table issue
          add arrival_id bigint,
          add constraint arrival_covers_issue
            foreign key (arrival_id, volume, number) references arrival_number;
        create index issue_by_arrival on issue (arrival_id, volume, number)
        """,
    ),
    // Dropped below. Its place is now taken by checked_in_only_follows_its_payer.
    db_rules.on_update(
      "checked_in_never_changes",
      "issue",
      "not exists (select 1 from arrival where id = old.arrival_id)",
    ),
    // Only taking back the check-in itself frees an issue to go.
    db_rules.on_delete(
      "checked_in_never_goes",
      "issue",
      "not exists (select 1 from arrival where id = old.arrival_id)",
    ),
    db.step(
      "add_title_delay",
      """
        alter table title
          add assumed_delay_days int not null default 30,
          add learned_delay_days int
        """,
    ),
    db.step(
      "create_claim",
      """
        create table claim (
          id bigserial primary key,
          title_id bigint not null,
          volume bigint not null,
          number bigint not null,
          subscription_id bigint not null,
          published_on date not null,
          deadline date not null,
          reason text not null,
          status text not null,
          drafted_on date not null,
          foreign key (title_id, subscription_id) references subscription (title_id, id));
        create unique index one_claim_stands on claim (title_id, volume, number)
          where status not in ('withdrawn', 'lapsed');
        create index claim_by_issue on claim (title_id, volume, number);
        create index claim_by_subscription on claim (subscription_id);
        create index claim_by_urgency on claim (status, deadline, id);
        alter table title add review_at timestamptz not null default now();
        create index title_by_review on title (review_at, id)
        """,
    ),
    db.step(
      "add_claim_sending",
      """
        alter table claim add sent_on date, add constraint sent_in_time check (sent_on <= deadline)
        """,
    ),
    db.step(
      "add_claim_answers",
      """
        alter table claim
          add promised_on date,
          add credited_on date,
          add credit numeric(15, 2) check (credit > 0),
          add agent_note text,
          add constraint credited_with_an_amount check ((status = 'credited') = (credit is not null))
        """,
    ),
    // Dropped below. Its place is now taken by credit_is_only_taken_back.
    db_rules.on_update("credit_is_final", "claim", "old.credit is null"),
    // Dropped below. Its place is now taken by all_credits_within_price.
    db_rules.always(
      "credits_within_price",
      "subscription",
      "price >= (select coalesce(sum(credit), 0) from claim where subscription_id = subscription.id)",
      message: "A subscription's credits can't come to more than its price.",
    ),
    db.step(
      "add_claim_voiding",
      """
        alter table claim
          add is_void boolean not null default false,
          add constraint void_is_withdrawn check (status = 'withdrawn' or not is_void)
        """,
    ),
    db_rules.on_update("void_is_final", "claim", "not old.is_void"),
    // Without this, a claim that has already lost its cause could be answered until midnight.
    db.step(
      "review_sent_claims",
      """
        update title set review_at = now() where id in
          (select title_id from claim where status = 'sent' and reason = 'later_issue_arrived')
        """,
    ),
    db.step("add_claim_moved_from", "alter table claim add moved_from date"),
    // Agents see a claim once it has a sent_on, so that has to agree with its status.
    db.step(
      "add_claim_status_checks",
      """
        alter table claim
          add constraint sent_unless_a_draft check (
            status = 'withdrawn' or (status in ('draft', 'lapsed')) = (sent_on is null)),
          add constraint promised_on_a_date check (
            status <> 'replacement_promised' or promised_on is not null)
        """,
    ),
    // Otherwise an issue could be credited again, or a claim could pass to another agency.
    db_rules.on_delete("sent_claim_never_goes", "claim", "old.sent_on is null"),
    db_rules.on_update(
      "sent_claim_keeps_its_grounds",
      "claim",
      """
        old.sent_on is null or (
          new.sent_on = old.sent_on and new.subscription_id = old.subscription_id
          and new.volume = old.volume and new.number = old.number
          and new.published_on = old.published_on and new.deadline = old.deadline
          and new.reason = old.reason)
        """,
    ),
    db_rules.on_update(
      "claimed_deal_is_fixed",
      "subscription",
      """
        (new.agency_id = old.agency_id and new.currency = old.currency)
        or not exists (select 1 from claim where subscription_id = old.id and sent_on is not null)
        """,
    ),
    // Dropped below. Its place is now taken by checked_in_only_follows_its_payer.
    db_rules.on_update(
      "checked_in_only_follows_its_term",
      "issue",
      """
        not exists (select 1 from arrival where id = old.arrival_id) or (
          new.title_id = old.title_id and new.volume = old.volume and new.number = old.number
          and new.published_on = old.published_on and new.arrival_id = old.arrival_id
          and exists (select 1 from subscription
            where id = new.subscription_id and new.published_on between starts_on and ends_on))
        """,
    ),
    db_rules.drop("checked_in_never_changes"),
    // Otherwise a change of pattern could be the review that moves an issue stranded by a split.
    db.step(
      "review_split_terms",
      """
        update title set review_at = now() where id in (
          select title_id from issue join subscription using (title_id)
          where published_on between starts_on and ends_on and subscription_id <> subscription.id)
        """,
    ),
    // All that can happen to a credited claim is that it goes back to how it was.
    db_rules.on_update(
      "credit_is_only_taken_back",
      "claim",
      """
        old.credit is null or (
          new.credit is null and new.credited_on is null
          and new.promised_on is not distinct from old.promised_on
          and new.status =
            case when old.promised_on is null then 'sent' else 'replacement_promised' end)
        """,
    ),
    db_rules.drop("credit_is_final"),
    // A claim that's still with its agent learns this at its next review, from its issue's date.
    db.step(
      "add_claim_redated_to",
      """
        alter table claim add redated_to date;
        update claim set redated_to = moved_from where moved_from > published_on and not is_void
        """,
    ),
    db.step("add_title_ceased_on", "alter table title add ceased_on date"),
    db.step(
      "add_subscription_volumes",
      """
        alter table subscription
          add pays_for jsonb,
          add constraint one_copy_of_a_volume exclude using gist (
            int8range(title_id, title_id, '[]') with &&,
            numrange((pays_for -> 'first_volume')::numeric, (pays_for -> 'last_volume')::numeric, '[]')
              with &&) where (pays_for is not null)
        """,
    ),
    // While its arrival stands, all that an issue can do is move to the subscription that pays for
    // it.
    db_rules.on_update(
      "checked_in_only_follows_its_payer",
      "issue",
      """
        not exists (select 1 from arrival where id = old.arrival_id) or (
          new.title_id = old.title_id and new.volume = old.volume and new.number = old.number
          and new.published_on = old.published_on and new.arrival_id = old.arrival_id
          and new.subscription_id = coalesce(
            (select id from subscription
              where title_id = new.title_id and new.volume between
                (pays_for -> 'first_volume')::bigint and (pays_for -> 'last_volume')::bigint),
            (select id from subscription
              where id = new.subscription_id and pays_for is null
                and new.published_on between starts_on and ends_on)))
        """,
    ),
    db_rules.drop("checked_in_only_follows_its_term"),
    db.step(
      "create_refund",
      """
        create table refund (
          id bigserial primary key,
          title_id bigint not null,
          subscription_id bigint not null,
          status text not null,
          sent_on date not null,
          short int not null check (short > 0),
          asked numeric(15, 2) not null check (asked > 0),
          credited_on date,
          credit numeric(15, 2) check (credit > 0),
          agent_note text,
          constraint refunded_with_an_amount check (
            (status = 'credited') = (credit is not null) and (credit is null) = (credited_on is null)),
          foreign key (title_id, subscription_id) references subscription (title_id, id));
        create unique index one_refund_is_open on refund (subscription_id) where status = 'sent';
        create index refund_by_subscription on refund (subscription_id);
        create index refund_by_title on refund (title_id, id)
        """,
    ),
    db_rules.on_delete("refund_never_goes", "refund", "false"),
    // It keeps what it was sent with. Once it's closed, all it can do is lose its credit.
    db_rules.on_update(
      "refund_never_reopens",
      "refund",
      """
        new.subscription_id = old.subscription_id and new.sent_on = old.sent_on
        and new.short = old.short and new.asked = old.asked
        and (old.status = 'sent' or (old.status = 'credited' and new.status = 'withdrawn'))
        """,
    ),
    db_rules.on_update(
      "refunded_deal_is_fixed",
      "subscription",
      """
        (new.agency_id = old.agency_id and new.currency = old.currency)
        or not exists (select 1 from refund where subscription_id = old.id)
        """,
    ),
    db_rules.always(
      "all_credits_within_price",
      "subscription",
      """
        price >= (select coalesce(sum(credit), 0) from claim where subscription_id = subscription.id)
          + (select coalesce(sum(credit), 0) from refund where subscription_id = subscription.id)
        """,
      message: "A subscription's credits can't come to more than its price.",
    ),
    db_rules.drop("credits_within_price"),
    db.step("add_claim_fell_overdue_on", "alter table claim add fell_overdue_on date"),
    // "Reprieved" is an older word for a claim that rests on a later issue.
    //
    // Older builds didn't record why a later date left an overdue claim open. It's put down to a
    // later issue if the date is too recent to have been overdue, or if one is checked in and the
    // claim's own isn't overdue. The rules are lifted since a credit may yet be taken back.
    db.step(
      "reprieve_overdue_claims",
      """
        alter table claim disable trigger user;
        update claim set redated_to = null, moved_from = nullif(moved_from, redated_to)
        where reason = 'overdue' and promised_on is null and redated_to + 15 > now()::date;
        update claim set redated_to = null, moved_from = claim.published_on
        from issue join title on title.id = issue.title_id
        where (issue.title_id, issue.volume, issue.number) = (claim.title_id, claim.volume, claim.number)
          and status in ('sent', 'supplied', 'credited') and reason = 'overdue' and promised_on is null
          and issue.published_on > claim.published_on
          and now()::date - issue.published_on < greatest(1,
            least(coalesce(learned_delay_days, assumed_delay_days) + 15, claim_window_days - 7))
          and (issue.published_on + 15 > now()::date or exists (select from issue later
            where later.title_id = issue.title_id and later.arrival_id is not null
              and (later.volume, later.number) > (issue.volume, issue.number)));
        alter table claim enable trigger user
        """,
    ),
    db.step(
      "review_reprieved_claims",
      """
        update title set review_at = now() where id in
          (select title_id from claim where status = 'sent' and moved_from is not null)
        """,
    ),
    // An agent's note can be replaced by another, but never erased.
    db_rules.on_update(
      "claim_keeps_a_note",
      "claim",
      "old.agent_note is null or new.agent_note is not null",
    ),
    db_rules.on_update(
      "refund_keeps_a_note",
      "refund",
      "old.agent_note is null or new.agent_note is not null",
    ),
  ]
}
