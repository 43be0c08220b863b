// Words what the ledger holds.
import csv
import json { Json }
import time { Date }
import /src/matching/book { Book, Position }
import /src/matching/due { Standing }
import /src/matching/record { Kind }
import /src/matching/verdict { Terms, Verdict }
import /src/storage/ledger { Ledger }
import ./listing { Format, Listing }
import ./screening { Line }

pub fn network_line(network: Str, terms: Terms) -> Line {
  holidays = terms.calendar.holidays.size.with_noun("holiday", "holidays")
  var line: Line = [
    "network ",
    network,
    ": window of ",
    settlement_days(terms.window),
    ", {holidays}",
  ]
  if terms.expiry is :after(days) { line += [", expiry after ", days.with_noun("day", "days")] }
  line
}

pub fn import_line(added: Int, skipped: Int) -> Line {
  ["imported {added.with_noun("new record", "new records")}, and had {skipped} already"]
}

pub fn pair_lines(book: Book, added: Int) -> List<Line> {
  [["made {added.with_noun("new pairing", "new pairings")}"], pairing_totals(book)]
}

fn pairing_totals(book: Book) -> Line {
  paired = book.authorization_of.size
  pairings = paired.with_noun("pairing", "pairings")
  clearings = (count_of(book, :clearing) - paired).with_noun("clearing", "clearings")
  authorizations =
    (count_of(book, :authorization) - paired).with_noun("authorization", "authorizations")
  ["{pairings} in all, with {clearings} and {authorizations} unpaired"]
}

fn count_of(book: Book, kind: Kind) -> Int { book.records.count(record => record.kind == kind) }

pub fn status(ledger: Ledger) -> List<Line> {
  var lines = ledger.networks.map((network, terms) => network_line(network, terms))
  for index, batch in ledger.batches {
    size = (batch.end - batch.start).with_noun("record", "records")
    lines.push(["batch {index + 1}: ", "{size} from ", batch.name])
  }

  lines.push(pairing_totals(ledger.book))
  lines
}

data VerdictRow {
  clearing: Str,
  network: Str,
  reference: Str,
  presented: Date,
  authorization: Str? = none,
  authorized: Date? = none,
  settlement_days: Int? = none,
  window: Int? = none,
  verdict: Str = "unpaired",
  reason: Str? = none,
}

VerdictRow is csv.Csv
VerdictRow is Json { writes_null = true }

// A row for each clearing, in the order of import.
pub fn verdicts(ledger: Ledger, format: Format) -> Listing {
  var rows = listing.start<VerdictRow>(format)
  for position, record in ledger.book.records {
    if record.kind is not :clearing { continue }
    rows.add(verdict_row(ledger, position))
  }

  rows
}

fn verdict_row(ledger: Ledger, position: Position) -> VerdictRow {
  // A row says what the ledger decided.
  claim if ledger.verdict_on(position) is some(decided) {
    result.verdict == (if decided.is_downgraded() { "downgraded" } else { "qualified" })
      and result.settlement_days == decided.settlement_days
      and result.window == decided.window
      and result.authorization == ledger.book.records[decided.pairing.authorization].id[..]
  } else {
    result.verdict == "unpaired" and result.authorization is none
  }

  clearing = ledger.book.records[position]
  row = VerdictRow {
    clearing: clearing.id,
    network: clearing.transaction.network,
    reference: clearing.transaction.reference,
    presented: clearing.date(),
  }

  verdict = ledger.verdict_on(position) else return row
  authorization = ledger.book.records[verdict.pairing.authorization]
  VerdictRow {
    ..row,
    authorization: authorization.id,
    authorized: authorization.date(),
    settlement_days: verdict.settlement_days,
    window: verdict.window,
    verdict: outcome(verdict),
    reason: match verdict.reason {
      :in_window => "in_window"
      :reversed(_) => "reversed"
      :late => "late"
    },
  }
}

data DueRow {
  authorization: Str,
  network: Str,
  reference: Str,
  authorized: Date,
  settlement_days: Int,
  window: Int,
  last_day: Date,
  state: Str,
}

DueRow is csv.Csv, Json

// A row for each authorization that needs presenting, or else for each that's unpaired.
pub fn still_due(ledger: Ledger, on: Date, lists_all: Bool, format: Format) -> Listing {
  var rows = listing.start<DueRow>(format)
  for standing in due.standings(ledger.book, ledger.networks, on) {
    if not (lists_all or standing.state.needs_presenting) { continue }
    rows.add(due_row(ledger, standing))
  }

  rows
}

fn due_row(ledger: Ledger, standing: Standing) -> DueRow {
  authorization = ledger.book.records[standing.authorization]
  DueRow {
    authorization: authorization.id,
    network: authorization.transaction.network,
    reference: authorization.transaction.reference,
    authorized: authorization.date(),
    settlement_days: standing.settlement_days,
    window: ledger.terms_for(authorization).window,
    last_day: standing.last_day,
    state: standing.state.name,
  }
}

pub fn outcome(verdict: Verdict) -> Literal {
  if verdict.is_downgraded() { "downgraded" } else { "qualified" }
}

pub fn settlement_days(count: Int) -> Text { count.with_noun("settlement day", "settlement days") }
