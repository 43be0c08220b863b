// Importing batches, and refusing those that are wrong or cut short.
import server/scenarios { CommandResult, run_command, write_file }
import ./helpers { failure, friday, header, later, one_order, output_of, stray_quote, with_ledger }

test "a batch that's sent again adds only what's new" with scenarios {
  with_ledger(() => {
    expect output_of("import books friday") == "imported 4 new records, and had 0 already\n"
    expect output_of("import books friday") == "imported 0 new records, and had 4 already\n"
    write_file("longer", friday + "clearing,c1,visa,4111111111111111,order-1,2027-01-20,18:00\n")
    expect output_of("import books longer") == "imported 1 new record, and had 4 already\n"
    expect output_of("status books")
      .contains("\nbatch 1: 4 records from friday\nbatch 2: 1 record from longer\n")
  })
}

test "one bad line refuses the whole batch" with scenarios {
  with_ledger(() => {
    _ = output_of("import books friday")
    before = output_of("status books")
    write_file("bad", later.replace("c5,visa", "c5,vsia"))
    expect run_command("import books bad")
      == failure(1, "line 9: the network has no calendar, so load one first")
    write_file("bad", later.replace("c5", "a1"))
    expect run_command("import books bad")
      == failure(1, "line 9: the ledger has a different record with this id")
    expect output_of("status books") == before
  })
}

fn cut_short(line: Int) -> CommandResult {
  failure(1, "line {line}: the last line doesn't end, so the file may be cut short")
}

test "a batch that's cut in its last cell is refused, and can be sent again" with scenarios {
  with_ledger(() => {
    write_file("cut.csv", one_order.trim_suffix("23\n"))
    expect run_command("import books cut.csv") == cut_short(3)
    write_file("day.csv", one_order)
    expect output_of("import books day.csv") == "imported 2 new records, and had 0 already\n"
  })
}

// A cut can fall in a character, or after a line break that doesn't end a row. Part of the last
// cell may be valid by itself.
test "any beginning of a batch and then all of it leaves what all of it would" with scenarios {
  (columns, first, second) = each(
    ("time,id,reference", "10:00,c1,\"é\n1\"", "10:00,c2,order-12"),
    ("reference,time,id", "r,10:00,c12", "r,10:00,c1"),
    ("id,reference,time", "c1,r,10:00:05", "c2,r,10:00:05.25"),
  )

  ending = each("\n", "\r\n")
  shared = "clearing,visa,4111111111111111,2027-01-05"
  head = "kind,network,card,date,{columns}{ending}"
  to_first = "{head}{shared},{first}{ending}"
  to_blank = to_first + ending
  whole = "{to_blank}{shared},{second}{ending}"
  row_ends = [head.size, to_first.size, to_blank.size, whole.size]
  with_ledger(() => {
    write_file("whole", whole)
    _ = output_of("import books whole")
    report = output_of("report books")
    for size in 0..=whole.size {
      beginning = whole.bytes[..size]
      write_file("cut", beginning)
      _ = run_command("calendar {size} visa holidays --window 2")
      result = run_command("import {size} cut")
      _ = output_of("import {size} whole")
      expect output_of("report {size}") == report

      expect result.exit_code == if row_ends.has(size) { 0 } else { 1 }
      if not beginning.ends_with("\n") { expect result == cut_short(beginning.split('\n').count()) }
    }
  })
}

fn with_notes(notes: [Str]) -> Text {
  var batch = header.replace("\n", ",note\n")
  for index, note in notes {
    batch.add("authorization,a{index + 1},visa,4111111111111111,order-{index + 1},")
    batch.add("2027-01-19,10:00:00,{note}\n")
  }

  batch
}

test "stray quotes can't swallow rows, and other quoted cells are imported" with scenarios {
  with_ledger(() => {
    write_file("stray.csv", with_notes([`"`, "ok", `"`, "ok"]))
    expect run_command("import books stray.csv") == stray_quote(2)
    write_file("day.csv", with_notes([
      "\"a,b,c,d\ne,f,g,h\"",
      `"a,b,c,d,e,f,g,h"`,
      `"TV, 55"" wide"`,
      "ok",
    ]))
    expect output_of("import books day.csv") == "imported 4 new records, and had 0 already\n"
    write_file(
      "references.csv",
      header + """
        clearing,c1,visa,4111111111111111,order-1,2027-01-20,18:00:00
        clearing,c2,visa,4111111111111111,"order-2,2027-01-20,18:00:00
        clearing,c3,visa,4111111111111111,order-3",2027-01-20,18:00:00

        """,
    )
    expect run_command("import books references.csv") == stray_quote(3)
    expect output_of("status books").lines()[1..] == [
      "batch 1: 4 records from day.csv",
      "0 pairings in all, with 0 clearings and 4 authorizations unpaired",
    ]
  })
}

test "a batch that ends, but isn't UTF-8, can't be read" with scenarios {
  with_ledger(() => {
    write_file("odd", friday.bytes.replace("order-1", [0xe9]))
    expect run_command("import books odd") == failure(3, "\"odd\": it isn't UTF-8 text")
  })
}
