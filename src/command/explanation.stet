// Explains one verdict in words, with the days that were skipped and the transaction's history.
import time { Date }
import /src/matching/book { Book, Position }
import /src/matching/pairing
import /src/matching/verdict { Terms, Verdict }
import /src/storage/ledger { Ledger }
import ./reports { outcome, settlement_days }
import ./screening { Line }

// For a paired authorization, this explains its clearing's verdict.
pub fn explain(ledger: Ledger, position: Position) -> List<Line> {
  clearing = ledger.book.clearing_of.get(position) else position
  summary: List<Line> = if ledger.verdict_on(clearing) is some(verdict) {
    decision(ledger.book, verdict) + [day_count(ledger, verdict)]
  } else {
    no_verdict(ledger, position)
  }

  summary + [Line()] + history(ledger, position)
}

fn decision(book: Book, verdict: Verdict) -> List<Line> {
  clearing = book.records[verdict.pairing.clearing].id
  authorization = book.records[verdict.pairing.authorization].id
  days = settlement_days(verdict.settlement_days)
  window = "the window of {verdict.window}"
  why: Line = match verdict.reason {
    :in_window => ["That is within {window}."]
    :reversed(by) => [
      "That exceeds {window}, but reversal ",
      book.records[by].id,
      " lies between them.",
    ]
    :late => ["That exceeds {window}, and no reversal lies between them."]
  }

  [
    ["Clearing ", clearing, " is {outcome(verdict)}."],
    ["It was presented {days} after authorization ", authorization, "."],
    why,
  ]
}

fn day_count(ledger: Ledger, verdict: Verdict) -> Line {
  clearing = ledger.book.records[verdict.pairing.clearing]
  from = ledger.book.records[verdict.pairing.authorization].date()
  to = clearing.date()
  calendar = ledger.terms_for(clearing).calendar
  holidays = calendar.skipped_holidays(from, to).map(day => Date.from_day_number(day))
  weekend_days = time.days_between(from, to) - verdict.settlement_days - holidays.size
  var line: Line = [
    "Not counted: {weekend_days.with_noun("weekend day", "weekend days")} and ",
    holidays.size.with_noun("holiday", "holidays"),
  ]

  for index, date in holidays {
    line.push(if index == 0 { " ({date}" } else { ", {date}" })
  }

  line.push(if holidays.is_empty() { "." } else { ")." })
  line
}

fn no_verdict(ledger: Ledger, position: Position) -> List<Line> {
  record = ledger.book.records[position]
  if record.kind is :reversal {
    return [["Reversal ", record.id, " has no verdict of its own."]]
  }

  is_ready = pairing.propose(ledger.book, ledger.networks)
    .any(it => position == it.clearing or position == it.authorization)
  why = if is_ready {
    "The next run of pair will pair it."
  } else if record.kind is :clearing {
    "No authorization before it is open."
  } else {
    "No clearing is waiting for it."
  }

  var lines: List<Line> = [
    ["There's no verdict, as {record.kind} ", record.id, " is unpaired."],
    [why],
  ]
  if record.kind is :authorization and not is_ready and not ledger.book.is_reversed(position) {
    lines += deadlines(ledger.terms_for(record), record.date())
  }

  lines
}

fn deadlines(terms: Terms, authorized: Date) -> List<Line> {
  last_day = terms.calendar.last_day(authorized, terms.window)
  var lines: List<Line> = [["Its last day to present is {last_day}."]]
  if terms.expiry.last_day(authorized) is some(date) { lines.push(["It expires after {date}."]) }
  lines
}

fn history(ledger: Ledger, of: Position) -> List<Line> {
  book = ledger.book
  transaction = book.records[of].transaction
  var lines: List<Line> = [["History of ", transaction.reference, " on ", transaction.network, ":"]]
  for position in pairing.history_of(book, transaction) {
    record = book.records[position]
    var line: Line = ["  {record.date()}", " {time.time_of_day(record.at)}", "  {record.kind} "]
    line += [record.id, ", from batch {ledger.batch_number_of(position)}"]
    if (book.authorization_of.get(position) else book.clearing_of.get(position)) is some(partner) {
      line += [", paired with ", book.records[partner].id]
    }

    lines.push(line)
  }

  lines
}
