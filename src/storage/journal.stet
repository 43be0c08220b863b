// Keeps the ledger in a folder, as a write-ahead log of its entries. Each entry is one record of
// the log, so a crash leaves all of it or none.
pub module

import bytes
import tasks
import server/wal
import ./folders { Folder }
import ./journal_state { log_name }
import ./ledger { Entry, Ledger }

pub table Problem | message: Str {
  no_ledger       | "there's no ledger in that folder. Loading a calendar starts one"
  damaged         | "the journal is damaged. Keep its files unchanged, and restore a backup"
  unconfirmed     | "the disk didn't confirm the journal. It's safe to run the command again"
}

pub fn read(folder: Folder) -> Ledger { change(folder, _ => none) }

// Saves the entry that `decide` returns, if any, and returns the ledger with it applied. Other
// commands wait for their turn.
pub fn change<E>(folder: Folder, decide: fn(Ledger) -> Entry? fails E) -> Ledger {
  claim commit.calls.size <= 1

  take_turn(folder, may_start: false, decide)
}

// Like `change`, but starts a ledger if there's none.
pub fn start_or_change(folder: Folder, entry: Entry) -> Ledger {
  claim commit.calls.size <= 1

  folder.prepare()
  take_turn(folder, may_start: true, _ => entry)
}

fn take_turn<E>(folder: Folder, may_start: Bool, decide: fn(Ledger) -> Entry? fails E) -> Ledger {
  claim commit.calls.size <= 1

  _lock = folder.lock() catch e {
    if e.reason is :missing | :not_folder and not may_start { fail Problem.no_ledger }
    fail e
  }

  match journal_state.inspect(folder.path) {
    :has_entries => {}
    :no_ledger => if not may_start { fail Problem.no_ledger }
    :damaged(advice) => {
      if advice is some(line) { Log.line(line) }
      fail Problem.damaged
    }
  }

  with_log(folder.path, decide)
}

fn with_log<E>(folder: Path, decide: fn(Ledger) -> Entry? fails E) -> Ledger {
  claim if succeeds { commit returned _ }

  var ledger = Ledger.new()
  var log = wal.open_existing(folder, log_name, saved => replay(edit ledger, saved))
  log.disable_checkpoints()  // Nothing is ever removed, so a checkpoint would be no smaller.
  with wal.Wal = edit log {
    tasks.cancel_when(
      () => commit(edit ledger, decide(ledger)),
      () => wal.run_writer(_ => false, _ => true),
    )
  }

  ledger
}

fn commit(edit ledger: Ledger, take change: Entry?) {
  // A command writes its own entry as one record, and nothing else.
  claim wal.write.calls.size <= 1
  claim before wal.write(saved) { old change is some(entry) and saved == bytes.encode(entry) }
  claim if succeeds and old change is not none { wal.write returned _ }

  // It succeeds only once the log has synced its last record.
  claim if succeeds {
    any wal.last_seq() returned newest { wal.wait_synced(newest) returned true }
  }

  claim before wal.write(_) { not wal.last_seq called }

  if take change is some(entry) {
    saved = bytes.encode(entry)

    // The entry is applied first, so that one that couldn't be replayed is never saved.
    ledger.apply(entry) catch _ { panic("a command only makes entries that apply") }
    _ = wal.write(saved)
  }

  // A command that writes nothing waits too, as it may have replayed what a killed one wrote.
  if not wal.wait_synced(wal.last_seq()) { fail Problem.unconfirmed }
}

fn replay(edit ledger: Ledger, saved: [u8]) -> Bool {
  // An entry is never skipped: one that can't be read or applied stops the command.
  claim result == (bytes.try_decode<Entry>(saved) is some(entry) and (old ledger).accepts(entry))
  claim if result { Ledger.apply returned _ }

  entry = bytes.try_decode<Entry>(saved) else return false
  ledger.apply(entry) catch _ { return false }
  true
}

// Replay gets back the very entry that was saved.
pub proof fn entries_read_back(entry: Entry) {
  claim bytes.try_decode<Entry>(bytes.encode(entry)) == entry
}
