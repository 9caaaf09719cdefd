// The journals that the library takes, and their publishing patterns.
import error
import format
import json { Json }
import sql { Row }
import time { Date }
import server/db { Db, Page, Tx }
import server/http { Created }
import server/row
import server/row_ids { Id }
import server/verbs { Verbs }
import ./access { Librarian, Staff, Titles }
import ./fields { Day, Name, Paging }
import ./holdings
import ./issue_rows
import ./pattern { Pattern, Refusal }
import ./shelf { ClaimWindow }
import ./title_rows

pub fn add_routes(edit router: http.Router<Text>) {
  router.change("POST /titles", add_title)
  router.read("GET /titles", list_titles)
  router.read("GET /titles/:id", show_title)
  router.change("PATCH /titles/:id", correct_title)
  router.change("POST /titles/:id/patterns", enter_pattern)
  router.query("GET /titles/:id/patterns", list_patterns)
}

type Issn = Text where is_issn(it), "must be an ISSN, such as 0028-0836"

// What to go by until the title's own delay has been learned.
type AssumedDelay = Int where 0 <= it <= 3650

// ISO 3297: seven digits and a check character, where X stands for ten.
fn is_issn(text: Str) -> Bool {
  if text.size != 9 or text[4] != '-' { return false }
  var total = 0
  for index, byte in text.bytes[..4] + text.bytes[5..] {
    digit = if index == 7 and byte == 'X' { 10 } else { byte.to_digit(10) else return false }
    total += digit * (8 - index)
  }

  total % 11 == 0
}

expect is_issn("0028-0836") and is_issn("2434-561X")
expect not is_issn(each("0028-0837", "00280836", "X028-0836", "0028-083", "0é8-0836", ""))

data Details is Json, Row {
  name: Name,
  publisher: Name,
  issn: Issn?,
  claim_window_days: ClaimWindow,
  assumed_delay_days: AssumedDelay = 30,
  ceased_on: Day? = none,  // No issue dated after it is predicted.
}

data Title is Json, Row {
  id: Id<Titles>,
  name: Text,
  publisher: Text,
  issn: Text?,
  claim_window_days: Int,
  assumed_delay_days: Int,
  learned_delay_days: Int?,
  ceased_on: Date?,
}

fn add_title(librarian: Librarian, edit tx: Tx, new: Details) -> Created<Title> {
  Created(row.required(tx.execute_one<Title>("""
    insert into {librarian.records.titles()}
      (name, publisher, issn, claim_window_days, assumed_delay_days, ceased_on)
    values ({new.name}, {new.publisher}, {new.issn}, {new.claim_window_days},
      {new.assumed_delay_days}, {new.ceased_on})
    returning *
    """)))
}

data Editable is Row { id: Int, details: Details }

fn correct_title(librarian: Librarian, edit tx: Tx, id: Int, patch: http.Patch<Details>) -> Title {
  claim if succeeds { holdings.refresh(title_id: id) returned _ }
  claim after holdings.refresh returned _ { Db.write never called }

  records = librarian.records
  current = error.found(tx.find_for_update<Editable>(records.titles(), id))
  tx.save(records.titles(), current, Editable { id, details: patch.applied_to(current.details) })
  holdings.refresh(records, edit tx, id, fields.today())
  error.found(tx.find<Title>(records.titles(), id))
}

fn show_title(staff: Staff, id: Int) -> Title {
  error.found(db.find<Title>(staff.records.titles(), id))
}

data Search is http.Query { name: Name? = none, issn: Issn? = none }

// An assistant finds a title by part of its name, or by the ISSN on its cover.
fn list_titles(staff: Staff, search: Search, paging: Paging) -> Page<Title> {
  var rows = staff.records.titles()
  if search.name is some(part) {
    rows = rows.where("name ilike '%' || {db.escape_like(part)} || '%'")
  }

  if search.issn is some(issn) { rows = rows.where("issn = {issn}") }
  db.page<Title>(rows, "name, id", paging.page())
}

data PatternList is Json { items: List<Pattern> }

fn list_patterns(staff: Staff, edit tx: Tx, id: Int) -> PatternList {
  title_rows.check_title(staff.records, edit tx, id)
  PatternList { items: title_rows.patterns(staff.records, edit tx, id) }
}

data NewPattern is Json { details: format.Flat<Pattern>, replace: Bool = false }

fn enter_pattern(
  librarian: Librarian,
  edit tx: Tx,
  id: Int,
  new: NewPattern,
) -> Created<PatternList> {
  claim if succeeds { holdings.refresh(title_id: id) returned _ }
  claim after holdings.refresh returned _ { Db.write never called }
  claim before pattern.amended(_, _, _, may_replace) { may_replace == new.replace }

  records = librarian.records
  title_rows.lock_title(records, edit tx, id)
  current = title_rows.patterns(records, edit tx, id)
  held = issue_rows.checked_in(records, edit tx, id)
  amended = pattern.amended(current, new.details.value, held, may_replace: new.replace) catch e {
    fail refusal_as_error(e)
  }

  title_rows.save_patterns(records, edit tx, id, amended)
  holdings.refresh(records, edit tx, id, fields.today())
  Created(PatternList { items: amended })
}

fn refusal_as_error(refusal: Refusal) -> error.Error {
  match refusal {
    :first_issue_off_schedule => error.bad_request(
      "first_issue_on must be on one of the pattern's days, in one of its months.",
      code: "first_issue_off_schedule",
    )
    :numbering_goes_back => error.conflict(
      "An earlier pattern begins with a higher number. Enter a new series as a new title.",
      code: "numbering_goes_back",
    )
    :reuses_number(issue) => error.conflict(
      "Volume {issue.volume}, number {issue.number} was received more than {pattern.most_days_early} days before first_issue_on. Enter a new series as a new title.",
      code: "numbering_goes_back",
    )
    :replaces_patterns(lost) => error.conflict(
      "This would replace {list_in_words(lost)}. To go ahead, send it with \"replace\": true.",
      code: "replaces_pattern",
    )
  }
}

fn list_in_words(patterns: [Pattern]) -> error.Sentence {
  var names: error.Sentence = ""
  for at, each in patterns {
    name: error.Sentence = "the pattern that begins on {iso_date(each.first_issue_on)} with volume {each.volume}, number {each.number}"
    names = if at == 0 { name } else { "{names}, and {name}" }
  }

  names
}

// As in 2026-01-01. A Sentence takes numbers, but no dates or text.
fn iso_date(date: Date) -> error.Sentence {
  "{date.year}-{date.month / 10}{date.month % 10}-{date.day / 10}{date.day % 10}"
}
