// What `report` and `due` print with --json.
import csv
import json
import shlex
import unicode
import server/scenarios { run_command, write_file }
import /src/matching/record { Kind }
import ./helpers { header, output_of, stray_quote, with_batches, with_expiry, with_ledger }

const awkward = header + """
  authorization,000123,visa,4111111111111111,701100000002,2027-01-15,10:00:00
  clearing,000456,visa,4111111111111111,701100000002,2027-01-20,18:00:00
  authorization,a2,visa,5555555555554444,=SUM(A1),2027-01-14,09:00:00
  clearing,+c2,visa,5555555555554444,=SUM(A1),2027-01-20,18:00:00
  clearing,c3,visa,4111111111111111,"Café ""Nord"", C:\\till",2027-01-20,18:00:00
  authorization,0005,visa,4111111111111111, 0042 ,2027-01-20,12:00:00
  authorization,a4,visa,5555555555554444,"row\t7\nseat 2",2027-01-19,11:00:00
  authorization,a6,visa,4111111111111111,'0042,2027-01-04,08:00:00

  """

fn with_awkward_values(scene: fn()) {
  with_ledger(() => {
    _ = output_of("calendar books visa holidays --window 2 --expiry 7")
    write_file("awkward", awkward)
    expect output_of("import books awkward") == "imported 8 new records, and had 0 already\n"
    expect output_of("pair books")
      == "made 2 new pairings\n2 pairings in all, with 1 clearing and 3 authorizations unpaired\n"
    scene()
  })
}

fn as_lines(objects: [Str]) -> Text { objects.map(object => "{object}\n").join("") }

test "report's JSON has values as they were imported, and its CSV guards them" with scenarios {
  with_awkward_values(() => {
    expect output_of("report books --json") == as_lines([
      `{"clearing":"000456","network":"visa","reference":"701100000002","presented":"2027-01-20","authorization":"000123","authorized":"2027-01-15","settlement_days":2,"window":2,"verdict":"qualified","reason":"in_window"}`,
      `{"clearing":"+c2","network":"visa","reference":"=SUM(A1)","presented":"2027-01-20","authorization":"a2","authorized":"2027-01-14","settlement_days":3,"window":2,"verdict":"downgraded","reason":"late"}`,
      `{"clearing":"c3","network":"visa","reference":"Café \"Nord\", C:\\till","presented":"2027-01-20","authorization":null,"authorized":null,"settlement_days":null,"window":null,"verdict":"unpaired","reason":null}`,
    ])
    expect output_of("report books") == """
      clearing,network,reference,presented,authorization,authorized,settlement_days,window,verdict,reason
      "'000456","visa","'701100000002","2027-01-20","'000123","2027-01-15","2","2","qualified","in_window"
      "'+c2","visa","'=SUM(A1)","2027-01-20","a2","2027-01-14","3","2","downgraded","late"
      c3,visa,"Café ""Nord"", C:\\till",2027-01-20,,,,,unpaired,

      """
  })
}

test "due gives JSON with or without --all" with scenarios {
  with_awkward_values(() => {
    expired = as_lines([
      `{"authorization":"a6","network":"visa","reference":"'0042","authorized":"2027-01-04","settlement_days":12,"window":2,"last_day":"2027-01-06","state":"expired"}`,
    ])
    to_chase = as_lines([
      `{"authorization":"a4","network":"visa","reference":"row\t7\nseat 2","authorized":"2027-01-19","settlement_days":2,"window":2,"last_day":"2027-01-21","state":"urgent"}`,
      `{"authorization":"0005","network":"visa","reference":"0042","authorized":"2027-01-20","settlement_days":1,"window":2,"last_day":"2027-01-24","state":"open"}`,
    ])
    expect output_of("due books 2027-01-21 --json") == to_chase
    expect output_of("due books 2027-01-21 --json --all") == expired + to_chase
  })
}

test "with no rows, --json prints nothing, and it changes no error" with scenarios {
  with_ledger(() => {
    for command in ["report books", "due books 2027-01-20", "due books 2027-01-20 --all"] {
      expect output_of("{command} --json") == ""
    }

    for command in ["report", "report nowhere", "due books today", "due nowhere 2027-01-20"] {
      expect run_command("{command} --json") == run_command(command)
    }
  })
}

test "no command but report and due takes --json" with scenarios {
  with_batches(() => {
    for command in [
      "calendar books visa holidays --window 2",
      "import books friday",
      "pair books",
      "explain books c1",
      "status books",
    ] {
      result = run_command("{command} --json")
      expect (result.exit_code, result.stdout[..]) == (2, "")
    }
  })
}

// The rule that no card is shown outranks the one that a window is a number.
test "in JSON, a window that's a card is a string of stars" with scenarios {
  with_batches(() => {
    _ = output_of("pair books")
    for (window, shown) in [
      ("5555555555554444", `"****************"`),
      ("5555555555554445", "5555555555554445"),
    ] {
      _ = output_of("calendar books visa holidays --window {window}")
      for command in ["report books --json", "due books 2027-01-20 --all --json"] {
        expect output_of(command).contains(",\"window\":{shown},")
      }
    }
  })
}

// The keys and values of a line of JSON, as the CSV's header and row would have them.
fn cells_of(object: Str) -> (List<Text>, List<Text>) {
  document = json.parse(object)
  var keys = List<Text>(), cells = List<Text>()
  for member in document.root().entries() {
    keys.push(member.name)
    cells.push(
      if not member.value.has_value() {
        ""
      } else if member.name is "settlement_days" | "window" {
        "{member.value.int()}"
      } else {
        member.value.text(min: 1)
      }
    )
  }

  (keys, cells)
}

type Day = Int where 10 <= it <= 25
data Drawn { kind: Kind, is_first_order: Bool, day: Day }

test "JSON has the CSV's columns and rows, in order" (history: List<Drawn>, on: Day)
    with scenarios {
  var batch: Text = header
  for index, it in history {
    reference = if it.is_first_order { "0042" } else { "ref 5555555555554444" }
    batch.add("{it.kind.name},0{index},visa,4111111111111111,{reference},2027-01-{it.day},09:00\n")
  }

  with_expiry(() => {
    if each(true, false) { _ = output_of("pair books") }
    write_file("drawn", batch)
    _ = output_of("import books drawn")
    if each(true, false) { _ = output_of("pair books") }
    for command in ["report books", "due books 2027-01-{on}", "due books 2027-01-{on} --all"] {
      rows = csv.rows(output_of(command), ',')
      expect output_of("{command} --json").lines().map(object => cells_of(object))
        == rows[1..].map(row => (rows[0], row.map(cell => csv.unescape_formula(cell))))
    }
  })
}

test "an id, a network and a reference read back from JSON, whatever they hold" (
  before: Text,
  after: Text,
) with scenarios {
  // Digits are left out, since they might make up a card.
  value = "<{before}{each("", "\\", "\r\n", "\",\"window\":\}")}{after}>".char_list()
    .filter(char => unicode.digit_value(char) is none)
    .map(char => "{char}")
    .join("")
  cell = value.replace("\"", "\"\"")
  network = value.replace("\u{0}", "")  // An argument can't hold that.
  with_ledger(() => {
    _ = output_of(shlex.join(["calendar", "books", network, "holidays", "--window", "2"]))
    rest = "\"{cell.replace("\u{0}", "")}\",4111111111111111,\" {cell} \",2027-01-15,09:00\n"
    write_file("odd", "{header}authorization,\"a{cell}\",{rest}clearing,\"c{cell}\",{rest}")
    if (value.has('\n') or value.has('\r')) and value.count(",") >= 6 {
      expect run_command("import books odd") == stray_quote(2)
      return
    }

    _ = output_of("import books odd")
    [due] = output_of("due books 2027-01-15 --all --json").lines() else panic("not one line")
    expect cells_of(due).1[..3] == ["a{value}", network, value]
    _ = output_of("pair books")
    [verdict] = output_of("report books --json").lines() else panic("not one line")
    expect cells_of(verdict).1[..5] == ["c{value}", network, value, "2027-01-15", "a{value}"]
  })
}
