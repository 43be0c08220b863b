// Finds out what a folder holds before its log is opened. Opening a log that has lost all its
// entries would take it for a new one, and remove the signs of the loss.
import error
import io
import server/wal

internal const log_name = "journal"

internal type State = no_ledger | has_entries | damaged(advice: LogLine?)

// The caller has to hold the folder's lock. The folder is left as it was found.
internal fn inspect(folder: Path) -> State {
  files: [Path; 2] = ["{folder}/{log_name}.0", "{folder}/{log_name}.1"]
  is_blank = files.all(file => (io.stat(file)?.size else 0) == 0)
  if not is_blank {
    is_found = with_stand_ins(files, () => has_entry(folder)) catch error.Error(failure) {
      if failure.cause is not :damaged { fail failure }
      return :damaged(advice_in(failure))
    }

    if is_found { return :has_entries }
  }

  // The log writes NAME.end only once it has synced an entry. A crash during the very first one may
  // leave NAME.torn, but never with both files blank.
  had_entries =
    io.exists("{folder}/{log_name}.end") or (is_blank and io.exists("{folder}/{log_name}.torn"))
  if had_entries { :damaged(none) } else { :no_ledger }
}

fn has_entry(folder: Path) -> Bool {
  var is_found = false
  wal.read(folder, log_name, _ => {
    is_found = true
    false  // One is enough, so stop the replay.
  }) catch e {
    // Stopping the replay counts as a failure too.
    if not is_found { fail e }
  }

  is_found
}

// A log that has lost its spare file still opens, but `wal.read` needs both. So an empty file
// stands in for each that's missing, until `look` ends.
fn with_stand_ins(files: [Path], look: fn() -> Bool fails error.Error) -> Bool {
  missing = files.filter(file => not io.exists(file))
  for file in missing { _ = io.create_new(file, replacing: none) }
  answer = look() catch e {
    remove_all(missing)
    fail e
  }

  remove_all(missing)
  answer
}

fn remove_all(files: [Path]) {
  for file in files { io.remove(file) }
}

// Of a log that's cut short, the library says how much is missing and how to go on without it. Of
// other damage it says no more than the program does. The two failures differ only in their words.
fn advice_in(failure: error.Error) -> LogLine? {
  if "{failure.detail()}".contains("damaged") { none } else { failure.detail() }
}
