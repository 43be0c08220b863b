// Tests of the program as a whole. Those of each subject are in end_to_end/.
import csv
import json
import shlex
import unicode
import server/scenarios { run_command, write_file }
import ./matching/record { Kind }
import ./end_to_end/helpers {
  failure, friday, header, later, no_ledger, output_of, stray_quote, verdicts, with_batches,
  with_expiry, with_ledger,
}

test "mistakes have their own exit codes" with scenarios {
  with_ledger(() => {
    write_file("bad", "2027-01-01\nMonday\n")
    expect run_command("calendar books visa bad --window 2")
      == failure(1, "line 2: expected a date, as in 2027-01-18")
    expect run_command("calendar books visa holidays --window -1").exit_code == 2
    for path in ["nowhere", "holidays", "holidays/books"] {
      expect run_command("status {path}") == failure(3, no_ledger)
    }
  })
}

test "each clearing is paired once, and gets its verdict" with scenarios {
  with_batches(() => {
    totals = "4 pairings in all, with 1 clearing and 1 authorization unpaired\n"
    expect output_of("pair books") == "made 4 new pairings\n{totals}"
    expect output_of("pair books") == "made 0 new pairings\n{totals}"
    expect output_of("report books") == verdicts
    expect output_of("status books") == """
      network visa: window of 2 settlement days, 1 holiday
      batch 1: 4 records from friday
      batch 2: 8 records from later
      {totals}
      """
  })
}

test "a holiday that's loaded later lifts a downgrade" with scenarios {
  with_batches(() => {
    _ = output_of("pair books")
    write_file("more", "2027-01-21")
    _ = output_of("calendar books visa more --window 2")
    expect output_of("report books").contains(",a2,2027-01-15,2,2,qualified,in_window\n")
  })
}

test "a verdict is explained, from either side of its pairing" with scenarios {
  with_batches(() => {
    _ = output_of("pair books")
    expect output_of("explain books c2") == """
      Clearing c2 is downgraded.
      It was presented 3 settlement days after authorization a2.
      That exceeds the window of 2, and no reversal lies between them.
      Not counted: 2 weekend days and 1 holiday (2027-01-18).

      History of order-2 on visa:
        2027-01-15 10:00:00  authorization a2, from batch 1, paired with c2
        2027-01-21 18:00:00  clearing c2, from batch 2, paired with a2

      """
    expect output_of("explain books a5") == """
      Clearing c4 is qualified.
      It was presented 2 settlement days after authorization a5.
      That is within the window of 2.
      Not counted: 0 weekend days and 0 holidays.

      History of order-4 on visa:
        2027-01-15 12:00:00  authorization a4, from batch 1
        2027-01-19 08:30:00  reversal r4, from batch 2
        2027-01-19 08:30:00  authorization a5, from batch 2, paired with c4
        2027-01-21 18:00:00  clearing c4, from batch 2, paired with a5

      """
    expect output_of("explain books c3").lines()[2]
      == "That exceeds the window of 2, but reversal r3 lies between them."
  })
}

test "explain names the right batch for a batch's first and last records" with scenarios {
  with_batches(() => {
    expect output_of("explain books a1").contains("authorization a1, from batch 1\n")
    expect output_of("explain books a4").contains("authorization a4, from batch 1\n")
    expect output_of("explain books r3").contains("reversal r3, from batch 2\n")
    expect output_of("explain books c5").contains("clearing c5, from batch 2\n")
  })
}

// Authorization a2 is on Friday the 15th, and its clearing on Thursday the 21st.
test "explain lists just the holidays that would have been counted" with scenarios {
  with_batches(() => {
    _ = output_of("pair books")
    write_file("more", ["22", "21", "16", "15", "14"].map(day => "2027-01-{day}\n").join(""))
    _ = output_of("calendar books visa more --window 2")
    expect output_of("explain books c2").lines()[3]
      == "Not counted: 2 weekend days and 2 holidays (2027-01-18, 2027-01-21)."
  })
}

test "a verdict is explained by its own network's calendar" with scenarios {
  with_ledger(() => {
    write_file("more", "2027-01-19")
    _ = output_of("calendar books amex more --window 2")
    for batch in [friday, later] {
      write_file("amex", batch.replace("visa", "amex"))
      _ = output_of("import books amex")
    }

    _ = output_of("pair books")
    expect output_of("explain books c2").contains("and 1 holiday (2027-01-19).")
  })
}

test "explain says why a record has no verdict" with scenarios {
  with_batches(() => {
    for (id, start) in [
      ("c1", "There's no verdict, as clearing c1 is unpaired.\nThe next run of pair will pair it."),
      (
        "a1",
        "There's no verdict, as authorization a1 is unpaired.\nThe next run of pair will pair it.",
      ),
      (
        "c5",
        "There's no verdict, as clearing c5 is unpaired.\nNo authorization before it is open.\n\n",
      ),
      (
        "a4",
        "There's no verdict, as authorization a4 is unpaired.\nNo clearing is waiting for it.",
      ),
      ("r3", "Reversal r3 has no verdict of its own.\n\nHistory of order-3"),
    ] {
      expect output_of("explain books {id}").starts_with(start)
    }

    expect run_command("explain books c9") == failure(1, "no record has that id")
  })
}

test "a missed clearing doesn't downgrade the next, and the pairing stays" with scenarios {
  with_expiry(() => {
    totals = "3 pairings in all, with 0 clearings and 11 authorizations unpaired\n"
    expect output_of("pair books") == "made 3 new pairings\n{totals}"
    report = output_of("report books")
    expect report == """
      clearing,network,reference,presented,authorization,authorized,settlement_days,window,verdict,reason
      c1,visa,gym,2027-01-15,g2,2027-01-14,1,2,qualified,in_window
      c2,visa,hotel,2027-01-19,h2,2027-01-04,10,2,downgraded,late
      c3,visa,split,2027-01-19,s1,2027-01-12,4,2,downgraded,late

      """

    _ = output_of("calendar books visa holidays --window 2 --expiry never")
    expect output_of("pair books") == "made 0 new pairings\n{totals}"
    expect output_of("report books") == report
  })
}

const due_header =
  "authorization,network,reference,authorized,settlement_days,window,last_day,state\n"

test "due --all lists every unpaired authorization, and saves nothing" with scenarios {
  with_expiry(() => {
    before = output_of("status books")
    expect output_of("due books 2027-01-20 --all") == due_header + """
      g1,visa,gym,2026-12-14,26,2,2026-12-16,expired
      h1,visa,hotel,2026-12-21,21,2,2026-12-23,expired
      h2,visa,hotel,2027-01-04,11,2,2027-01-06,ready
      v1,visa,order-6,2027-01-11,6,2,2027-01-13,reversed
      s1,visa,split,2027-01-12,5,2,2027-01-14,ready
      a5,visa,order-5,2027-01-12,5,2,2027-01-14,expired
      a4,visa,order-4,2027-01-13,4,2,2027-01-18,overdue
      g2,visa,gym,2027-01-14,3,2,2027-01-19,ready
      s2,visa,split,2027-01-18,2,2,2027-01-20,urgent
      a3,visa,ref ****************,2027-01-19,1,2,2027-01-21,open
      v2,visa,order-6,2027-01-19,1,2,2027-01-21,open
      a2,visa,order-2,2027-01-20,0,2,2027-01-24,open
      v3,visa,order-7,2027-01-20,0,2,2027-01-24,reversed
      a1,visa,order-1,2027-01-21,0,2,2027-01-25,open

      """
    expect output_of("status books") == before
  })
}

test "plain due lists only the authorizations to chase, by the current calendar" with scenarios {
  with_expiry(() => {
    if each(true, false) { _ = output_of("pair books") }
    write_file("more", "2027-01-18\n2027-01-21\n")
    expect output_of("calendar books visa more --window 2 --replace")
      == "network visa: window of 2 settlement days, 2 holidays, expiry after 7 days\n"
    expect output_of("due books 2027-01-20") == due_header + """
      a4,visa,order-4,2027-01-13,4,2,2027-01-18,overdue
      s2,visa,split,2027-01-18,2,2,2027-01-21,urgent
      a3,visa,ref ****************,2027-01-19,1,2,2027-01-24,open
      v2,visa,order-6,2027-01-19,1,2,2027-01-24,open
      a1,visa,order-1,2027-01-21,0,2,2027-01-25,open
      a2,visa,order-2,2027-01-20,0,2,2027-01-25,open

      """
  })
}

test "due needs a date and a ledger, but no rows" with scenarios {
  with_ledger(() => {
    expect output_of("due books 2027-01-20 --all") == due_header
    for date in ["", "--all", "2027-02-30", "2027-1-20", "today"] {
      expect run_command("due books {date}").exit_code == 2
    }

    expect run_command("due nowhere 2027-01-20") == failure(3, no_ledger)
  })
}

test "due quotes and hides as report does, and goes by each network's own terms" with scenarios {
  with_ledger(() => {
    _ = output_of("calendar books amex holidays --window 5555555555554444")
    write_file(
      "odd",
      header + """
        authorization,a774111111111111111777,amex,4111111111111111,r,2027-01-15,09:00
        authorization,a2,visa,4111111111111111,"=A1,\n2",2027-01-15,09:00

        """,
    )
    _ = output_of("import books odd")
    expect output_of("due books 2027-01-20") == due_header + """
      "a2","visa","'=A1,\n2","2027-01-15","2","2","2027-01-20","urgent"
      "a*********************","amex","r","2027-01-15","2","'****************","9999-12-31","open"

      """
  })
}

test "an authorization that's still to be presented is explained with its dates" with scenarios {
  with_expiry(() => {
    expect output_of("explain books a4") == """
      There's no verdict, as authorization a4 is unpaired.
      No clearing is waiting for it.
      Its last day to present is 2027-01-18.
      It expires after 2027-01-20.

      History of order-4 on visa:
        2027-01-13 09:00:00  authorization a4, from batch 1

      """
    expect output_of("explain books g1").contains("is 2026-12-16.\nIt expires after 2026-12-21.\n")
    expect output_of("explain books g2").contains("The next run of pair will pair it.\n\n")
    expect output_of("explain books v1").contains("No clearing is waiting for it.\n\n")

    _ = output_of("calendar books visa holidays --window 2 --expiry never")
    expect output_of("explain books a4").contains("Its last day to present is 2027-01-18.\n\n")
    _ = output_of("calendar books visa holidays --window {1 << 56} --expiry {Int.max_value()}")
    expect output_of("explain books a4").contains("is 9999-12-31.\nIt expires after 9999-12-31.\n")
  })
}

const awkward = header + """
  authorization,000123,visa,4111111111111111,701100000002,2027-01-15,10:00:00
  clearing,000456,visa,4111111111111111,701100000002,2027-01-20,18:00:00
  authorization,a2,visa,5555555555554444,=SUM(A1),2027-01-14,09:00:00
  clearing,+c2,visa,5555555555554444,=SUM(A1),2027-01-20,18:00:00
  clearing,c3,visa,4111111111111111,"Café ""Nord"", C:\\till",2027-01-20,18:00:00
  authorization,0005,visa,4111111111111111, 0042 ,2027-01-20,12:00:00
  authorization,a4,visa,5555555555554444,"row\t7\nseat 2",2027-01-19,11:00:00
  authorization,a6,visa,4111111111111111,'0042,2027-01-04,08:00:00

  """

fn with_awkward_values(scene: fn()) {
  with_ledger(() => {
    _ = output_of("calendar books visa holidays --window 2 --expiry 7")
    write_file("awkward", awkward)
    expect output_of("import books awkward") == "imported 8 new records, and had 0 already\n"
    expect output_of("pair books")
      == "made 2 new pairings\n2 pairings in all, with 1 clearing and 3 authorizations unpaired\n"
    scene()
  })
}

fn as_lines(objects: [Str]) -> Text { objects.map(object => "{object}\n").join("") }

test "report's JSON has values as they were imported, and its CSV guards them" with scenarios {
  with_awkward_values(() => {
    expect output_of("report books --json") == as_lines([
      `{"clearing":"000456","network":"visa","reference":"701100000002","presented":"2027-01-20","authorization":"000123","authorized":"2027-01-15","settlement_days":2,"window":2,"verdict":"qualified","reason":"in_window"}`,
      `{"clearing":"+c2","network":"visa","reference":"=SUM(A1)","presented":"2027-01-20","authorization":"a2","authorized":"2027-01-14","settlement_days":3,"window":2,"verdict":"downgraded","reason":"late"}`,
      `{"clearing":"c3","network":"visa","reference":"Café \"Nord\", C:\\till","presented":"2027-01-20","authorization":null,"authorized":null,"settlement_days":null,"window":null,"verdict":"unpaired","reason":null}`,
    ])
    expect output_of("report books") == """
      clearing,network,reference,presented,authorization,authorized,settlement_days,window,verdict,reason
      "'000456","visa","'701100000002","2027-01-20","'000123","2027-01-15","2","2","qualified","in_window"
      "'+c2","visa","'=SUM(A1)","2027-01-20","a2","2027-01-14","3","2","downgraded","late"
      c3,visa,"Café ""Nord"", C:\\till",2027-01-20,,,,,unpaired,

      """
  })
}

test "due gives JSON with or without --all" with scenarios {
  with_awkward_values(() => {
    expired = as_lines([
      `{"authorization":"a6","network":"visa","reference":"'0042","authorized":"2027-01-04","settlement_days":12,"window":2,"last_day":"2027-01-06","state":"expired"}`,
    ])
    to_chase = as_lines([
      `{"authorization":"a4","network":"visa","reference":"row\t7\nseat 2","authorized":"2027-01-19","settlement_days":2,"window":2,"last_day":"2027-01-21","state":"urgent"}`,
      `{"authorization":"0005","network":"visa","reference":"0042","authorized":"2027-01-20","settlement_days":1,"window":2,"last_day":"2027-01-24","state":"open"}`,
    ])
    expect output_of("due books 2027-01-21 --json") == to_chase
    expect output_of("due books 2027-01-21 --json --all") == expired + to_chase
  })
}

test "with no rows, --json prints nothing, and it changes no error" with scenarios {
  with_ledger(() => {
    for command in ["report books", "due books 2027-01-20", "due books 2027-01-20 --all"] {
      expect output_of("{command} --json") == ""
    }

    for command in ["report", "report nowhere", "due books today", "due nowhere 2027-01-20"] {
      expect run_command("{command} --json") == run_command(command)
    }
  })
}

test "no command but report and due takes --json" with scenarios {
  with_batches(() => {
    for command in [
      "calendar books visa holidays --window 2",
      "import books friday",
      "pair books",
      "explain books c1",
      "status books",
    ] {
      result = run_command("{command} --json")
      expect (result.exit_code, result.stdout[..]) == (2, "")
    }
  })
}

// The rule that no card is shown outranks the one that a window is a number.
test "in JSON, a window that's a card is a string of stars" with scenarios {
  with_batches(() => {
    _ = output_of("pair books")
    for (window, shown) in [
      ("5555555555554444", `"****************"`),
      ("5555555555554445", "5555555555554445"),
    ] {
      _ = output_of("calendar books visa holidays --window {window}")
      for command in ["report books --json", "due books 2027-01-20 --all --json"] {
        expect output_of(command).contains(",\"window\":{shown},")
      }
    }
  })
}

// The keys and values of a line of JSON, as the CSV's header and row would have them.
fn cells_of(object: Str) -> (List<Text>, List<Text>) {
  document = json.parse(object)
  var keys = List<Text>(), cells = List<Text>()
  for member in document.root().entries() {
    keys.push(member.name)
    cells.push(
      if not member.value.has_value() {
        ""
      } else if member.name is "settlement_days" | "window" {
        "{member.value.int()}"
      } else {
        member.value.text(min: 1)
      }
    )
  }

  (keys, cells)
}

type Day = Int where 10 <= it <= 25
data Drawn { kind: Kind, is_first_order: Bool, day: Day }

test "JSON has the CSV's columns and rows, in order" (history: List<Drawn>, on: Day)
    with scenarios {
  var batch: Text = header
  for index, it in history {
    reference = if it.is_first_order { "0042" } else { "ref 5555555555554444" }
    batch.add("{it.kind.name},0{index},visa,4111111111111111,{reference},2027-01-{it.day},09:00\n")
  }

  with_expiry(() => {
    if each(true, false) { _ = output_of("pair books") }
    write_file("drawn", batch)
    _ = output_of("import books drawn")
    if each(true, false) { _ = output_of("pair books") }
    for command in ["report books", "due books 2027-01-{on}", "due books 2027-01-{on} --all"] {
      rows = csv.rows(output_of(command), ',')
      expect output_of("{command} --json").lines().map(object => cells_of(object))
        == rows[1..].map(row => (rows[0], row.map(cell => csv.unescape_formula(cell))))
    }
  })
}

test "an id, a network and a reference read back from JSON, whatever they hold" (
  before: Text,
  after: Text,
) with scenarios {
  // Digits are left out, since they might make up a card.
  value = "<{before}{each("", "\\", "\r\n", "\",\"window\":\}")}{after}>".char_list()
    .filter(char => unicode.digit_value(char) is none)
    .map(char => "{char}")
    .join("")
  cell = value.replace("\"", "\"\"")
  network = value.replace("\u{0}", "")  // An argument can't hold that.
  with_ledger(() => {
    _ = output_of(shlex.join(["calendar", "books", network, "holidays", "--window", "2"]))
    rest = "\"{cell.replace("\u{0}", "")}\",4111111111111111,\" {cell} \",2027-01-15,09:00\n"
    write_file("odd", "{header}authorization,\"a{cell}\",{rest}clearing,\"c{cell}\",{rest}")
    if (value.has('\n') or value.has('\r')) and value.count(",") >= 6 {
      expect run_command("import books odd") == stray_quote(2)
      return
    }

    _ = output_of("import books odd")
    [due] = output_of("due books 2027-01-15 --all --json").lines() else panic("not one line")
    expect cells_of(due).1[..3] == ["a{value}", network, value]
    _ = output_of("pair books")
    [verdict] = output_of("report books --json").lines() else panic("not one line")
    expect cells_of(verdict).1[..5] == ["c{value}", network, value, "2027-01-15", "a{value}"]
  })
}
