// Commands that crash, meet a failing disk or run at the same time.
import server/scenarios {
  check_all_or_nothing, check_concurrent, power_loss, run_command, write_file,
}
import ./helpers { friday, output_of, verdicts, with_batches, with_ledger }

test "whatever fails, a calendar is loaded in full or not at all" with scenarios {
  with_ledger(() => {
    write_file("more", "2027-01-01\n2027-02-15\n")
    check_all_or_nothing("calendar books visa more --window 3 --expiry 7", reads: ["status books"])
  })
}

test "whatever fails, a batch is imported in full or not at all" with scenarios {
  with_ledger(() => {
    _ = output_of("import books friday")
    check_all_or_nothing("import books later", reads: ["status books"])
  })
}

test "whatever fails, no pairing is lost or doubled" with scenarios {
  with_batches(() => check_all_or_nothing("pair books", reads: ["status books", "report books"]))
}

test "whatever fails, the first calendar starts a ledger or leaves none" with scenarios {
  with_ledger(() => {
    check_all_or_nothing("calendar new visa holidays --window 2", reads: ["status new"])
  })
}

test "a crash while a ledger is being started doesn't block the next try" with scenarios {
  with_ledger(() => {
    simulate(() => { _ = run_command("calendar new visa holidays --window 2") })
    expect run_command("calendar new visa holidays --window 2").exit_code == 0
    power_loss()
    expect run_command("status new").stdout == output_of("status books")
  })
}

test "what was acknowledged outlasts any failure of the commands after it" with scenarios {
  with_ledger(() => {
    _ = output_of("import books friday")
    var is_acknowledged = false
    simulate(() => {
      is_acknowledged = run_command("import books later").exit_code == 0
      _ = run_command("pair books")
    })

    power_loss()
    status = run_command("status books").stdout
    expect status.contains("batch 1: 4 records from friday\n")
    if is_acknowledged { expect status.contains("batch 2: 8 records from later\n") }
    for command in ["import books later", "pair books"] {
      expect run_command(command).exit_code == 0
    }

    expect output_of("report books") == verdicts
  })
}

table Concurrent | arguments: Str {
  import_batch   | "import books later"
  pair           | "pair books"
  calendar       | "calendar books visa holidays --window 1"
  report         | "report books"
  due            | "due books 2027-01-20 --all"
}

test "two commands at once act as if one ran after the other" (
  first: Concurrent,
  second: Concurrent,
) with scenarios {
  with_ledger(() => {
    write_file("first", friday + "clearing,c1,visa,4111111111111111,order-1,2027-01-20,18:00\n")
    _ = output_of("import books first")
    check_concurrent(first.arguments, second.arguments, reads: ["status books", "report books"])
  })
}
