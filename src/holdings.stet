// Reviews one title: loads its records, applies the decisions to them and saves the difference.
import time { Date }
import server/db { Tx }
import ./access { Records }
import ./claim_rows
import ./claims { Histories, Status }
import ./delay
import ./issue_rows
import ./issues
import ./pattern { Numbering }
import ./refund_rows
import ./refunds
import ./shelf { Shelf }
import ./title_rows { Settings }

pub fn load_shelf(records: Records, edit tx: Tx, title_id: Int, today: Date) -> Shelf {
  timing = title_rows.load_settings(records, edit tx, title_id).timing()
  Shelf(issue_rows.load_issues(records, edit tx, title_id), timing, today)
}

// Brings a title's issues, delay, claims and refunds into line with its patterns, subscriptions and
// arrivals, as of `today`. Every change to those ends with this.
pub fn refresh(records: Records, edit tx: Tx, title_id: Int, today: Date) {
  // The issues that are kept for their credits are just those whose claims are credited.
  claim before issues.reconciled(_, _, _, kept) {
    last claim_rows.current_claims returned loaded and every numbering: Numbering {
      kept.has(numbering)
        == (loaded.get(numbering) is some(history)
          and history.any(each => each.status == :credited))
    }
  }

  // The same ones stay with their subscriptions, while the others follow the terms that were used
  // to predict them.
  claim before issues.refiled(given, followed, kept) {
    (last issues.reconciled(_, _, _, credited) returned decided
        and identical(given, decided)
        and identical(kept, credited))
      and (last issues.expected(_, paid, _) returned _ and followed == paid)
  }

  // The claims are reviewed as of today, against the issues as they were loaded and as they're
  // saved.
  claim before claims.review(given, was, now) {
    now.today == today
      and (last claim_rows.current_claims returned loaded and identical(given, loaded))
      and (last issue_rows.load_issues returned stored and identical(was, stored))
      and (last issues.refiled returned decided and identical(now.issues, decided))
  }

  claim before issue_rows.save_issues(_, _, _, _, saved) {
    last issues.refiled returned decided and identical(saved, decided)
  }

  claim before claim_rows.save_review(_, _, _, _, saved, _) {
    last claims.review returned decided and identical(saved, decided)
  }

  // The open refunds are reviewed against those issues too, and any that asks too much is
  // withdrawn.
  claim before refunds.asking_too_much(given, now) {
    (last refund_rows.open_refunds returned loaded and given == loaded)
      and (last issues.refiled returned decided and identical(now, decided))
  }

  claim before refund_rows.withdraw_refunds(_, _, withdrawn) {
    last refunds.asking_too_much returned decided and withdrawn == decided
  }

  claim if succeeds {
    refund_rows.open_refunds(title_id: title_id) returned _
      and refund_rows.withdraw_refunds returned _
  }

  claim if succeeds {
    issue_rows.save_issues(title_id: title_id) returned _
      and claim_rows.save_review(title_id: title_id) returned _
  }

  settings = title_rows.load_settings(records, edit tx, title_id)
  patterns = title_rows.patterns(records, edit tx, title_id)
  terms = title_rows.terms(records, edit tx, title_id)
  current = claim_rows.current_claims(records, edit tx, title_id)
  before = issue_rows.load_issues(records, edit tx, title_id)
  arrivals = issue_rows.load_arrivals(records, edit tx, title_id)

  predicted = issues.expected(patterns, terms, settings.ceased_on)
  credited = Set.of(with_status(current, :credited).keys())
  after = issues.refiled(issues.reconciled(before, predicted, arrivals, credited), terms, credited)
  issue_rows.save_issues(records, edit tx, title_id, before, after)

  open = refund_rows.open_refunds(records, edit tx, title_id)
  refund_rows.withdraw_refunds(records, edit tx, refunds.asking_too_much(open, after))

  learned = delay.learn(arrivals, after, claim_rows.ever_promised(records, edit tx, title_id))
  title_rows.save_delay_and_book_review(records, edit tx, title_id, learned, today)

  timing = Settings { ..settings, learned_delay_days: learned }.timing()
  review = claims.review(current, before, Shelf(after, timing, today))
  claim_rows.save_review(records, edit tx, title_id, current, review, today)
}

// Brings a title's drafts back to `today`, and books its next review. Sent claims are left alone,
// since it may be now that the clock is wrong, and a void claim never returns.
pub fn redraft(records: Records, edit tx: Tx, title_id: Int, today: Date) {
  title_rows.lock_title(records, edit tx, title_id)
  shelf = load_shelf(records, edit tx, title_id, today)

  // The review needs every claim, so that an issue with a sent one gets no draft.
  current = claim_rows.current_claims(records, edit tx, title_id)
  review = claims.review(current, shelf.issues, shelf)

  // It's safe to save only the issues that have drafts. No issue has moved since the last refresh,
  // so their other claims stay withdrawn. And a sent claim only stops standing if its issue isn't
  // missing, so no new draft can clash with one whose review is left unsaved.
  claim_rows.save_review(records, edit tx, title_id, with_status(current, :draft), review, today)
  title_rows.book_review(records, edit tx, title_id, today)
}

// The histories in which some claim has this status.
fn with_status(histories: Histories, status: Status) -> Histories {
  histories.filter((_, history) => history.any(each => each.status == status))
}
