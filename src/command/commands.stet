// The commands. Each returns what to print, once everything that it describes is safe on disk.
import time { Date }
import /src/storage/folders { LedgerPath }
import /src/storage/journal
import /src/storage/ledger { Batch, CalendarLoad, Ledger }
import ./explanation
import ./input { BadLine, Row }
import ./listing { Format }
import /src/matching/expiry { Expiry }
import /src/matching/pairing
import /src/matching/record { Record }
import ./reports
import ./screening { Screened, screen }

pub data UnknownId {}

pub fn load_calendar(
  path: LedgerPath,
  network: Str,
  file: Path,
  window: Size,
  replaces: Bool,
  expiry: Expiry?,
) -> Screened {
  (folder, holidays) =
    folders.check_and_read(path, file, contents => input.holidays(input.as_text(file, contents)))
  load = CalendarLoad { network, window, holidays, replaces, expiry }
  ledger = journal.start_or_change(folder, :calendar(load))
  screen(ledger, [reports.network_line(network, ledger.networks[network])])
}

// Records that the ledger has already are skipped, so it's safe to run this again after a crash.
pub fn import_batch(path: LedgerPath, file: Path, name: Str) -> Screened {
  (folder, rows) = folders.check_and_read(path, file, contents => input.batch(file, contents))
  var added = 0
  ledger = journal.change(folder, before => {
    records = new_records(before, rows)
    added = records.size
    if records.is_empty() { none } else { :batch(Batch { name, records }) }
  })

  screen(ledger, [reports.import_line(added, rows.size - added)])
}

fn new_records(ledger: Ledger, rows: [Row]) -> List<Record> {
  // Every row ends up in the ledger, nothing else does, and the ledger won't refuse the batch.
  claim if succeeds {
    (every row in rows {
      ledger.book.records.has(row.record) or result.has(row.record)
    })
      and every record in result {
        any row in rows { row.record == record }
      }
  }

  claim if succeeds and input.has_distinct_ids(rows) { ledger.can_add_all(result) }

  var records = List<Record>()
  for done, row in rows {
    invariant every record in records {
      any seen in rows[..done] { seen.record == record }
    }

    is_new = ledger.needs(row.record) catch rejection {
      fail BadLine { line: row.line, problem: rejection.message }
    }

    if is_new { records.push(row.record) }
  }

  records
}

pub fn pair(path: LedgerPath) -> Screened {
  var added = 0
  ledger = journal.change(folders.check(path), before => {
    pairings = pairing.propose(before.book, before.networks)
    added = pairings.size
    if pairings.is_empty() { none } else { :pairings(pairings) }
  })

  screen(ledger, reports.pair_lines(ledger.book, added))
}

pub fn report(path: LedgerPath, format: Format) -> Screened {
  ledger = journal.read(folders.check(path))
  reports.verdicts(ledger, format).screen(ledger)
}

pub fn due(path: LedgerPath, on: Date, lists_all: Bool, format: Format) -> Screened {
  ledger = journal.read(folders.check(path))
  reports.still_due(ledger, on, lists_all, format).screen(ledger)
}

pub fn explain(path: LedgerPath, id: Str) -> Screened {
  ledger = journal.read(folders.check(path))
  position = ledger.book.find(id) else fail UnknownId {}
  screen(ledger, explanation.explain(ledger, position))
}

pub fn status(path: LedgerPath) -> Screened {
  ledger = journal.read(folders.check(path))
  screen(ledger, reports.status(ledger))
}
