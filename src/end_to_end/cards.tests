// No card is printed, wherever and however it's typed.
import shlex
import unicode
import server/scenarios { CommandResult, run_command, write_file }
import /src/matching/samples { CardSize, TwoDigits, valid_number }
import ./helpers { failure, friday, header, later, output_of, with_ledger }

test "a card number isn't shown, wherever it's typed" with scenarios {
  with_ledger(() => {
    number = "4111111111111111"
    write_file("from-{number}", friday.replace("order-1", number).replace("a3", "a{number}"))
    write_file("swapped", header + "clearing,c1,visa,order-1,{number},2027-01-20,18:00\n")
    write_file("later", later.replace("order-1", number).replace("c2", "c5555-5555-5555-4444"))
    for command in [
      "import books from-{number}",
      "import books later",
      "due books 2027-01-20 --all",
      "due books 2027-01-20 --all --json",
      "due books {number}",
      "calendar books visa holidays --window 2 --expiry x{number}",
      "pair books",
      "report books",
      "report books --json",
      "explain books c1",
      "explain books c5555-5555-5555-4444",
      "explain books {number}",
      "import books swapped",
      "import books missing-{number}",
      "calendar books {number} holidays --window 2",
      "calendar books visa friday --window 2",
      "calendar {number} visa holidays --window 2",
      "status books",
      "status books --{number}",
      "status books {number}",
      "{number}",
    ] {
      result = run_command(command)
      shown = result.stdout + result.stderr
      expect not shown.contains("111111") and not shown.contains("5555")
    }

    expect output_of("status books").contains("4 records from from-****************\n")
  })
}

fn shows_digits_of(result: CommandResult, groups: [Str]) -> Bool {
  groups.any(group => (result.stdout + result.stderr).contains(group.last_bytes(3)))
}

// No record has the second number as its card.
test "a card isn't shown if any mark groups it, even if the ledger doesn't know it" with scenarios {
  groups: [Str; 4] = each(["4111", "1111", "1111", "1111"], ["5555", "5555", "5555", "4444"])
  typed = groups.join(each("", "/", ",", "\t", "\n", "\"", "\u{a0}"))
  cell = "\"{typed.replace("\"", "\"\"")}\""
  with_ledger(() => {
    write_file(
      "odd",
      header + """
        authorization,{cell},{cell},4111111111111111,{cell},2027-01-15,09:00
        clearing,{cell.replace_first("\"", "\"c")},{cell},4111111111111111,{cell},2027-01-20,18:00

        """,
    )
    commands: List<List<Text>> = [
      ["calendar", "books", typed, "holidays", "--window", groups.join("")],
      ["import", "books", "odd"],
      ["due", "books", "2027-01-20", "--all"],
      ["due", "books", "2027-01-20", "--all", "--json"],
      ["explain", "books", typed],
      ["pair", "books"],
      ["explain", "books", typed],
      ["report", "books"],
      ["report", "books", "--json"],
      ["status", "books"],
    ]

    for arguments in commands {
      result = run_command(shlex.join(arguments))
      expect result.exit_code == 0 and not shows_digits_of(result, groups)
    }

    expect not shows_digits_of(run_command(shlex.join(["import", "books", typed])), groups)
    expect not shows_digits_of(run_command(shlex.join([typed])), groups)
  })
}

test "a card isn't shown if it's typed in full-width digits" with scenarios {
  with_ledger(() => {
    write_file("odd", later.replace("order-1", "４１１１１１１１１１１１１１１１"))
    _ = output_of("import books odd")
    expect output_of("explain books c1").contains("History of **************** on visa")
  })
}

// Unicode keeps each script's digits together, from 0 to 9. The first script is ASCII.
fn in_script(number: Str, script: u8) -> Text {
  ranges = unicode.category_ranges("Nd") else panic("that's the category of digits")
  zero = ranges[Int(script) % (ranges.size / 2) * 2]
  var written = ""
  for digit in number.bytes {
    written.push_char(Char.of(u32(zero + Int(digit - '0'))) else panic("not a digit"))
  }

  written
}

test "a card is hidden in any script's digits, and another number is left as it was typed" (
  first: u8,
  second: u8,
) with scenarios {
  typed = in_script("55555555", first) + in_script("55554444", second)
  other = in_script("55555555", first) + in_script("55554445", second)
  with_ledger(() => {
    write_file("odd", header + "clearing,{other},visa,4111111111111111,{typed},2027-01-20,18:00\n")
    _ = output_of("import books odd")
    for command in ["report books", "report books --json", "explain books {other}"] {
      expect output_of(command).contains("*".repeat(16)) and output_of(command).contains(other)
    }

    expect run_command("import books {typed}")
      == failure(3, "\"****************\": no such file or folder")
    expect run_command("status {typed}").exit_code == 2
  })
}

// With other digits around it, a card can only be found by its fingerprint.
test "a card is known to every command, from a record of any kind" with scenarios {
  kind = each("authorization", "reversal", "clearing")
  typed = "774111111111111111777"
  with_ledger(() => {
    write_file(
      typed,
      header + """
        {kind},x,visa,4111111111111111,order-1,2027-01-20,18:00
        clearing,c1,visa,5555555555554444,{typed},2027-01-20,18:00

        """,
    )
    _ = output_of("import books {typed}")
    for command in [
      "explain books c1",
      "report books",
      "report books --json",
      "status books",
      "calendar books {typed} holidays --window 2",
    ] {
      expect output_of(command).contains("*".repeat(typed.size))
    }
  })
}

test "a valid number of any form is kept out of paths and messages, and can be a record's card" (
  size: CardSize,
  start: TwoDigits,
) with scenarios {
  number = valid_number(size, start)
  stars = "*".repeat(size)
  with_ledger(() => {
    expect run_command("status {number}")
      == failure(2, "LEDGER: can't have what looks like a card number in it (see --help)")
    expect run_command("import books {number}") == failure(3, "\"{stars}\": no such file or folder")
    write_file("odd", header + "clearing,c1,visa,{number},ref {number},2027-01-20,18:00\n")
    _ = output_of("import books odd")
    expect output_of("report books").contains(",ref {stars},")
  })
}

test "a card that's typed as an expiry is hidden, and the numbers beside it aren't" with scenarios {
  with_ledger(() => {
    expect output_of("calendar books visa holidays --window 2 --expiry 5555555555554444")
      .ends_with("2 settlement days, 1 holiday, expiry after *,***,***,***,***,*** days\n")
  })
}

test "hiding a card in an id leaves the verdict's own numbers" with scenarios {
  with_ledger(() => {
    write_file("odd", later.replace("c2", "4111x1111x1111x1111"))
    for command in ["import books friday", "import books odd", "pair books"] {
      _ = output_of(command)
    }

    expect output_of("explain books a2").contains("It was presented 3 settlement days")
  })
}
