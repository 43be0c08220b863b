// Words what the ledger holds.
import /src/matching/verdict { Terms }
import /src/storage/ledger { Ledger }

pub fn network_line(network: Str, terms: Terms) -> Text {
  holidays = terms.calendar.holidays.size.with_noun("holiday", "holidays")
  "network {network}: window of {settlement_days(terms.window)}, {holidays}\n"
}

pub fn import_line(added: Int, skipped: Int) -> Text {
  "imported {added.with_noun("new record", "new records")}, and had {skipped} already\n"
}

pub fn status(ledger: Ledger) -> Text {
  var text = ""
  for network, terms in ledger.networks { text.add(network_line(network, terms)) }
  for index, batch in ledger.batches {
    size = (batch.end - batch.start).with_noun("record", "records")
    text.add("batch {index + 1}: {size} from {batch.name}\n")
  }

  text
}

fn settlement_days(count: Int) -> Text { count.with_noun("settlement day", "settlement days") }
