// Writes rows in either format. A row's fields are both the CSV's columns and the JSON's keys.
import csv { Csv }
import json { Json }
import /src/storage/ledger { Ledger }
import ./screening { Screened, screen_json, screen_sheet }

pub type Format = csv | json

pub type Listing = sheet(csv.Writer) | objects(List<Text>)

pub fn start<Row: Csv>(format: Format) -> Listing {
  match format {
    :csv => {
      var sheet = csv.Writer.for_people(',', line_ending: :lf)
      sheet.write_header<Row>()
      :sheet(sheet)
    }
    :json => :objects([])
  }
}

pub fn Listing.add<Row: Csv + Json>(edit self, row: Row) {
  match edit self {
    :sheet(sheet) => sheet.write_record(row) catch _ { panic("every field fits a cell") }
    :objects(objects) => objects.push(json.encode(row))
  }
}

pub fn Listing.screen(take self, ledger: Ledger) -> Screened {
  match edit self {
    :sheet(sheet) => screen_sheet(ledger, sheet.take_text())
    :objects(objects) => screen_json(ledger, replace(edit objects, []))
  }
}
