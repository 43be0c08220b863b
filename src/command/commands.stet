// The commands. Each returns what to print, once everything that it describes is safe on disk.
import io
import /src/storage/journal
import /src/storage/ledger { CalendarLoad }
import ./input
import ./reports

pub fn load_calendar(folder: Path, network: Str, file: Path, window: Size, replaces: Bool) -> Text {
  holidays = input.holidays(io.read_text(file))
  load = CalendarLoad { network, window, holidays, replaces }
  ledger = journal.start_or_change(folder, :calendar(load))
  reports.network_line(network, ledger.networks[network])
}

pub fn status(folder: Path) -> Text { reports.status(journal.read(folder)) }
