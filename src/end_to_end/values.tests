// Ids, references and names are printed as they came, unless they hold a card or could do harm.
import shlex
import server/scenarios { run_command, write_file }
import /src/matching/card
import /src/matching/samples { CardSize, TwoDigits, valid_number }
import ./helpers { header, one_order, output_of, with_ledger }

test "a reference can't run as a formula, or control the terminal" with scenarios {
  with_ledger(() => {
    write_file("odd", header + "clearing,c1,visa,4111111111111111,=A1\u{1b}[2J,2027-01-20,18:00\n")
    _ = output_of("import books odd")
    expect output_of("report books").contains("'=A1\u{fffd}[2J")
  })
}

test "a reference can't add a line to a transaction's history" with scenarios {
  with_ledger(() => {
    forged = "\"order-1\n  2027-01-19 08:00:00  reversal r1\n\nHistory of order-2\""
    write_file("odd", header + "clearing,c1,visa,4111111111111111,{forged},2027-01-20,18:00\n")
    _ = output_of("import books odd")
    expect not output_of("explain books c1").contains("\n  2027-01-19")
  })
}

// What the commands print for a ledger that has `value` in every name, id and reference.
fn wording_with(value: Str, folder: Str) -> Text {
  var batch: Text = header
  for (kind, reference, day) in [
    ("authorization", "late", 15),
    ("clearing", "late", 29),
    ("authorization", "excused", 15),
    ("reversal", "excused", 19),
    ("clearing", "excused", 29),
    ("clearing", "unpaired", 29),
  ] {
    batch.add("{kind},\"{value}{kind[..1]}{reference}\",\"{value}\",4111111111111111,")
    batch.add("\"{value}{reference}\",2027-01-{day},09:00\n")
  }

  write_file(value, batch)
  _ = run_command("calendar {folder} visa holidays --window 2")
  var commands: List<List<Text>> = [
    ["calendar", folder, value, "holidays", "--window", "2"],
    ["import", folder, value],
    ["pair", folder],
    ["calendar", folder, value, "holidays", "--window", "3"],
    ["status", folder],
  ]

  for id in ["clate", "cexcused", "rexcused", "cunpaired"] {
    commands.push(["explain", folder, "{value}{id}"])
  }

  commands.map(arguments => output_of(shlex.join(arguments))).join("")
}

table Fragment | text: Str {
  lf           | "\n"
  cr_lf        | "\r\n"
  separator    | "\u{2028}"
  letter       | "x"
  card         | "4111111111111111"
  split_card   | "4111x1111x1111x1111"
  first_half   | "41111111"
  second_half  | "11111111"
}

fn without_values(wording: Str) -> Text {
  wording.split('<').map(part => part.cut('>').1 else part).join("")
}

test "whatever a value holds, it stays on its line, and changes nothing around it" (
  fragments: [Fragment?; 3],
) with scenarios {
  value = "<{fragments.filter_map(it => it.map(fragment => fragment.text)).join("")}>"
  with_ledger(() => {
    plain = wording_with("VALUE", "plain")
    odd = wording_with(value, "odd")
    expect odd.lines().size == plain.lines().size
    expect without_values(odd) == plain.replace("VALUE", "")
  })
}

// Whether some groups in a row make up a valid number of a form that README.md lists.
fn has_usual_card(groups: [Text]) -> Bool {
  for end in 1..=groups.size {
    for start in 0..end {
      digits = groups[start..end].join("")
      if card.parse(digits) is none { continue }
      is_usual = match digits.size {
        13 => digits.starts_with("4")
        14 => digits.starts_with("3")
        15 => digits.starts_with("34") or digits.starts_with("37")
        16 | 19 => digits[..2] >= "22"
        17 | 18 => digits.starts_with("62")
        else => false
      }

      if is_usual { return true }
    }
  }

  false
}

test "at every size and start, a valid number is starred just if its form is usual" with scenarios {
  size = each(12..=19)
  numbers = List.filled_by(100, start => valid_number(size, start))
  rows = numbers.map(number => "clearing,c{number},visa,4111111111111111,r,2027-01-20,18:00\n")
  with_ledger(() => {
    write_file("odd", header + rows.join(""))
    _ = output_of("import books odd")
    report = output_of("report books")
    for index, number in numbers {
      shown = if has_usual_card([number]) { "*".repeat(size) } else { number }
      expect report.lines()[index + 1].starts_with("c{shown},")
    }
  })
}

type GroupSize = Int where 2 <= it <= 19

test "every result shows all of a value's digits, unless some of its groups are a card" (
  size: CardSize,
  start: TwoDigits,
  group_size: GroupSize,
  before: u16?,
  after: u16?,
) with scenarios {
  groups = [before.map(it => "{it}") else ""]
    + valid_number(size, start).bytes.chunks(group_size).map(group => group.utf8_lossy())
    + [after.map(it => "{it}") else ""]
  value = "<{groups.join("-")}>"
  starred = "<{groups.map(group => "*".repeat(group.size)).join("-")}>"
  shown = if has_usual_card(groups) { starred } else { value }
  with_ledger(() => {
    expect wording_with(value, "odd") == wording_with("VALUE", "plain").replace("VALUE", shown)

    // A row is quoted if a spreadsheet might misread one of its cells.
    expect output_of("report odd").replace("\"", "")
      == output_of("report plain").replace("VALUE", shown)
    expect output_of("report odd --json")
      == output_of("report plain --json").replace("VALUE", shown)
  })
}

// Whatever a number's other digits are, some last digit makes it pass the Luhn check.
test "dates, times and neighboring cells aren't taken for a card" with scenarios {
  digit = each(0..=9)
  with_ledger(() => {
    write_file("more", "2027-01-19\n2027-02-1{digit}")
    _ = output_of("calendar books visa more --window 2")
    write_file(
      "odd",
      header + """
        authorization,1000,visa,4111111111111111,100{digit},2027-01-18,09:00:0{digit}
        clearing,2000,visa,4111111111111111,100{digit},2027-02-22,18:00

        """,
    )
    for command in ["import books odd", "pair books", "report books", "explain books 2000"] {
      expect not output_of(command).contains("*")
    }
  })
}

// The long ids and references here all have a number that passes the Luhn check. In the last, it's
// one of the ledger's cards.
const long_numbers = """
  kind,id,network,card,date,time,reference
  authorization,12345678-0042-000121,visa,4111111111111111,2027-01-12,09:00:00,701100000002
  clearing,C-2027-01-12-000125,visa,4111111111111111,2027-01-19,18:00:00,701100000002
  clearing,u1,visa,500000000009,2027-01-20,10:00:00,ref 387012345678906
  clearing,u2,visa,500000000009,2027-01-20,10:00:00,ref 2027011210300010
  clearing,u3,visa,500000000009,2027-01-20,10:00:00,ref 2100000000000005
  clearing,u4,visa,500000000009,2027-01-20,10:00:00,ref 5000000000005
  clearing,u5,visa,500000000009,2027-01-20,10:00:00,ref 63123456789012345
  clearing,u6,visa,500000000009,2027-01-20,10:00:00,ref 4222222222222
  clearing,u7,visa,500000000009,2027-01-20,10:00:00,ref 36227206271667
  clearing,u8,visa,500000000009,2027-01-20,10:00:00,ref 3782 822463 10005
  clearing,u9,visa,500000000009,2027-01-20,10:00:00,ref 2223003122003222
  clearing,u10,visa,500000000009,2027-01-20,10:00:00,ref 12-5555-5555-5555-4444
  clearing,u11,visa,500000000009,2027-01-20,10:00:00,ref 62123456789012347
  clearing,u12,visa,500000000009,2027-01-20,10:00:00,ref 6205500000000000004
  clearing,u13,visa,500000000009,2027-01-20,10:00:00,ref 75000x0000x00097

  """

test "ordinary ids, references and names are shown, and cards aren't" with scenarios {
  with_ledger(() => {
    write_file("day.csv", one_order)
    write_file("ids-20270112000125.csv", long_numbers)
    _ = output_of("import books day.csv")
    expect output_of("import books ids-20270112000125.csv")
      == "imported 15 new records, and had 0 already\n"
    totals = "2 pairings in all, with 13 clearings and 0 authorizations unpaired"
    expect output_of("pair books") == "made 2 new pairings\n{totals}\n"
    expect output_of("report books") == """
      clearing,network,reference,presented,authorization,authorized,settlement_days,window,verdict,reason
      c1,visa,order-123,2027-01-05,a1,2027-01-04,1,2,qualified,in_window
      "C-2027-01-12-000125","visa","'701100000002","2027-01-19","'12345678-0042-000121","2027-01-12","4","2","downgraded","late"
      u1,visa,ref 387012345678906,2027-01-20,,,,,unpaired,
      u2,visa,ref 2027011210300010,2027-01-20,,,,,unpaired,
      u3,visa,ref 2100000000000005,2027-01-20,,,,,unpaired,
      u4,visa,ref 5000000000005,2027-01-20,,,,,unpaired,
      u5,visa,ref 63123456789012345,2027-01-20,,,,,unpaired,
      u6,visa,ref *************,2027-01-20,,,,,unpaired,
      u7,visa,ref **************,2027-01-20,,,,,unpaired,
      u8,visa,ref **** ****** *****,2027-01-20,,,,,unpaired,
      u9,visa,ref ****************,2027-01-20,,,,,unpaired,
      u10,visa,ref **-****-****-****-****,2027-01-20,,,,,unpaired,
      u11,visa,ref *****************,2027-01-20,,,,,unpaired,
      u12,visa,ref *******************,2027-01-20,,,,,unpaired,
      u13,visa,ref *****x****x*****,2027-01-20,,,,,unpaired,

      """
    expect output_of("explain books C-2027-01-12-000125") == """
      Clearing C-2027-01-12-000125 is downgraded.
      It was presented 4 settlement days after authorization 12345678-0042-000121.
      That exceeds the window of 2, and no reversal lies between them.
      Not counted: 2 weekend days and 1 holiday (2027-01-18).

      History of 701100000002 on visa:
        2027-01-12 09:00:00  authorization 12345678-0042-000121, from batch 2, paired with C-2027-01-12-000125
        2027-01-19 18:00:00  clearing C-2027-01-12-000125, from batch 2, paired with 12345678-0042-000121

      """
    expect output_of("status books") == """
      network visa: window of 2 settlement days, 1 holiday
      batch 1: 2 records from day.csv
      batch 2: 15 records from ids-20270112000125.csv
      {totals}

      """
  })
}
