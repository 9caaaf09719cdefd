// Reviews one title: loads its records, applies the decisions to them and saves the difference.
import time { Date }
import server/db { Tx }
import ./access { Records }
import ./claim_rows
import ./claims
import ./delay
import ./fields
import ./issue_rows
import ./issues { Term }
import ./pattern { Numbering }
import ./refund_rows
import ./refunds
import ./shelf { Shelf }
import ./title_rows

pub fn load_shelf(records: Records, edit tx: Tx, title_id: Int) -> Shelf {
  timing = title_rows.load_timing(records, edit tx, title_id)
  Shelf(issue_rows.load_issues(records, edit tx, title_id), timing, fields.today())
}

// Brings a title's drafts back to `today`, and books its next review. Sent claims are left alone,
// since it may be now that the clock is wrong, and a void claim never returns.
pub fn redraft(records: Records, edit tx: Tx, title_id: Int, today: Date) {
  title_rows.lock_title(records, edit tx, title_id)
  shelf = Shelf(
    issue_rows.load_issues(records, edit tx, title_id),
    title_rows.load_timing(records, edit tx, title_id),
    today,
  )
  current = claim_rows.current_claims(records, edit tx, title_id)
  drafted = current.filter((_, history) => history.any(each => each.status == :draft))
  claim_rows.save_review(
    records,
    edit tx,
    title_id,
    drafted,
    claims.review(current, shelf.issues, shelf),
    today,
  )
  tx.must_change(
    "update {records.titles()} set review_at = {title_rows.next_review(today)} where id = {title_id}"
  )
}

// Brings a title's issues, delay, claims and refunds into line with its patterns, subscriptions and
// arrivals, as of `today`. Every change to those ends with this.
pub fn refresh(records: Records, edit tx: Tx, title_id: Int, today: Date) {
  // The issues that are kept for their credits are just those whose claims are credited.
  claim before issues.reconciled(_, _, _, kept) {
    last claim_rows.current_claims returned loaded and every numbering: Numbering {
      kept.has(numbering)
        == (loaded.get(numbering) is some(history)
          and history.any(each => each.status == :credited))
    }
  }

  // The same ones stay with their subscriptions, while the others follow the terms that were used
  // to predict them.
  claim before issues.refiled(given, followed, kept) {
    (last issues.reconciled(_, _, _, credited) returned decided
        and identical(given, decided)
        and identical(kept, credited))
      and (last issues.expected(_, paid, _) returned _ and followed == paid)
  }

  // The claims are reviewed as of today, against the issues as they were loaded and as they're
  // saved.
  claim before claims.review(given, was, now) {
    now.today == today
      and (last claim_rows.current_claims returned loaded and identical(given, loaded))
      and (last issue_rows.load_issues returned stored and identical(was, stored))
      and (last issues.refiled returned decided and identical(now.issues, decided))
  }

  claim before issue_rows.save_issues(_, _, _, _, saved) {
    last issues.refiled returned decided and identical(saved, decided)
  }

  claim before claim_rows.save_review(_, _, _, _, saved, _) {
    last claims.review returned decided and identical(saved, decided)
  }

  // The open refunds are reviewed against those issues too, and any that asks too much is
  // withdrawn.
  claim before refunds.asking_too_much(given, now) {
    (last refund_rows.open_refunds returned loaded and given == loaded)
      and (last issues.refiled returned decided and identical(now, decided))
  }

  claim before refund_rows.withdraw_refunds(_, _, withdrawn) {
    last refunds.asking_too_much returned decided and withdrawn == decided
  }

  claim if succeeds {
    refund_rows.open_refunds(title_id: title_id) returned _
      and refund_rows.withdraw_refunds returned _
  }

  claim if succeeds {
    issue_rows.save_issues(title_id: title_id) returned _
      and claim_rows.save_review(title_id: title_id) returned _
  }

  terms = tx.all<Term>("select * from {records.subscriptions()} where title_id = {title_id}")
  current = claim_rows.current_claims(records, edit tx, title_id)
  before = issue_rows.load_issues(records, edit tx, title_id)
  ceased_on = tx.one<Date>("""
    select ceased_on from {records.titles()} where id = {title_id} and ceased_on is not null
    """)

  predicted = issues.expected(title_rows.patterns(records, edit tx, title_id), terms, ceased_on)
  credited =
    Set.of(current.filter((_, history) => history.any(each => each.status == :credited)).keys())
  arrivals = issue_rows.load_arrivals(records, edit tx, title_id)
  after = issues.refiled(issues.reconciled(before, predicted, arrivals, credited), terms, credited)
  issue_rows.save_issues(records, edit tx, title_id, before, after)
  open = refund_rows.open_refunds(records, edit tx, title_id)
  refund_rows.withdraw_refunds(records, edit tx, refunds.asking_too_much(open, after))

  // A promise counts even if its claim has since been withdrawn.
  replaced = Set.of(tx.all<Numbering>("""
    select volume, number from {records.claims()}
    where title_id = {title_id} and promised_on is not null
    """))

  tx.must_change("""
    update {records.titles()}
    set learned_delay_days = {delay.learn(arrivals, after, replaced)},
      review_at = {title_rows.next_review(today)}
    where id = {title_id}
    """)

  shelf = Shelf(after, title_rows.load_timing(records, edit tx, title_id), today)
  claim_rows.save_review(
    records,
    edit tx,
    title_id,
    current,
    claims.review(current, before, shelf),
    today,
  )
}
