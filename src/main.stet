// The command line. This is the only module that prints.
import cli
import error
import io
import system
import time { Date }
import server/wal
import ./command/commands
import ./command/input { BadLine }
import ./command/listing { Format }
import ./command/screening { Screened, ScreenedLog }
import ./matching/expiry { Days, Expiry }
import ./storage/folders { LedgerPath }
import ./storage/journal

// No command prints its result before the journal is safe on disk, or writes to it in another way.
claim before io.with_stdout(_) { journal.commit returned _ }
claim never uses wal.write except [journal.commit]

// No command makes an entry that the ledger refuses, which would be a panic.
claim before journal.commit(ledger, change) {
  if change is some(entry) { ledger.accepts(entry) }
}

// Pairs card authorizations with their clearings, and says which qualify for the better fee rate.
type Command =
  // load a network's holidays
  | calendar(ledger: LedgerPath, network: Network, file: cli.File, CalendarOptions)
  | import_batch(ledger: LedgerPath, file: cli.File)  // add a batch of records
  | pair(ledger: LedgerPath)                          // pair clearings with their authorizations
  | report(ledger: LedgerPath, ReportOptions)         // print every clearing's verdict, as CSV
  | due(ledger: LedgerPath, date: Date, DueOptions)   // list what's still to be presented, as CSV
  | explain(ledger: LedgerPath, id: Text)             // say why a clearing got its verdict
  | status(ledger: LedgerPath)                        // list the networks and batches

Command is cli.Cli { import_batch as "import" }

type Network = Text where not it.is_empty() and it == it.trim(), "can't be blank or padded"

data CalendarOptions {
  window: Size,           // the most settlement days that a presentment may take
  replace: Bool,          // forget the holidays that were loaded before
  expiry: ExpiryOption?,  // the calendar days that an authorization lasts, or never
}

CalendarOptions is cli.Cli { window as "--window DAYS", expiry as "--expiry DAYS" }

data ExpiryOption { value: Expiry }

ExpiryOption is Shown {
  fn text(self) -> Text {
    if @value is :after(days) { "{days}" } else { "never" }
  }
}

ExpiryOption is FromText {
  misfit = "must be a whole number from 0, or never"

  fn read(text: Str) -> ExpiryOption? {
    if text == "never" { return ExpiryOption { value: :unlimited } }
    ExpiryOption { value: :after(try Days.of(try text.to_int())) }
  }
}

data ReportOptions {
  json: Bool,  // print each row as a line of JSON, for other programs
}

data DueOptions {
  all: Bool,   // list those that are ready to pair, reversed or expired too
  json: Bool,  // print each row as a line of JSON, for other programs
}

fn format(is_json: Bool) -> Format {
  if is_json { :json } else { :csv }
}

const refused: u8 = 1
const disk_failed: u8 = 3

fn run(command: Command) -> Screened {
  // A command is one turn at the journal, so a crash can't leave half of it.
  claim journal.commit.calls.size <= 1

  match command {
    :calendar(ledger, network, file, options) => commands.load_calendar(
      ledger,
      network,
      file.path(),
      options.window,
      options.replace,
      options.expiry?.value,
    )
    :import_batch(ledger, file) => commands.import_batch(ledger, file.path(), file.text())
    :pair(ledger) => commands.pair(ledger)
    :report(ledger, options) => commands.report(ledger, format(options.json))
    :due(ledger, date, options) => commands.due(ledger, date, options.all, format(options.json))
    :explain(ledger, id) => commands.explain(ledger, id)
    :status(ledger) => commands.status(ledger)
  }
}

fn complain(exit_code: u8, message: Str) -> u8 {
  io.report(exit_code, "clearing: {system.unquoted_line(message)}")
}

fn run_and_print() -> u8 {
  command = cli.read<Command>("clearing") catch e { return cli.report(e) }
  output = run(command) catch e {
    return match e {
      BadLine(bad) => complain(refused, "line {bad.line}: {bad.problem}")
      commands.UnknownId(_) => complain(refused, "no record has that id")
      journal.Problem(problem) => complain(disk_failed, problem.message)
      io.Error(failure) => complain(disk_failed, "{failure}")
      error.Error(failure) => complain(disk_failed, "{failure.detail()}")
      system.FsError(failure) => complain(disk_failed, "the journal can't be written: {failure}")
    }
  }

  io.with_stdout(add => add(output.text)) catch e {
    return complain(disk_failed, "the output is incomplete: {e}")
  }

  0
}

fn main() -> u8 {
  with Log = ScreenedLog {} { run_and_print() }
}
