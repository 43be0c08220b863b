// Words what the ledger holds.
import /src/matching/verdict { Terms }
import /src/storage/ledger { Ledger }

pub fn network_line(network: Str, terms: Terms) -> Text {
  holidays = terms.calendar.holidays.size.with_noun("holiday", "holidays")
  "network {network}: window of {settlement_days(terms.window)}, {holidays}\n"
}

pub fn status(ledger: Ledger) -> Text {
  var text = ""
  for network, terms in ledger.networks { text.add(network_line(network, terms)) }
  text
}

fn settlement_days(count: Int) -> Text { count.with_noun("settlement day", "settlement days") }
