// The ledger's path, and the folder that it names.
import server/scenarios { CommandResult, run_command, write_file }
import ./helpers { all_commands, failure, output_of, with_ledger }

test "a ledger's path may have a long number in it, but not a card's" with scenarios {
  with_ledger(() => {
    expect run_command("calendar 4111111111111112 visa holidays --window 2").exit_code == 0
    expect run_command("calendar 4111111111111111 visa holidays --window 2")
      == failure(2, "LEDGER: can't have what looks like a card number in it (see --help)")
  })
}

test "a ledger's path is refused if it has a card in groups" with scenarios {
  with_ledger(() => {
    expect run_command("status dispute-4111-1111-1111-1111")
      == failure(2, "LEDGER: can't have what looks like a card number in it (see --help)")
  })
}

test "a folder that's open to others gets a warning, with any card in it starred" with scenarios {
  (folder, shown) = each(
    ("case-41111111111111112712", "case-********************"),
    ("202701074111111111111111", "************************"),
    ("4111x1111x1111x1111", "****x****x****x****"),
  )

  with_ledger(() => {
    for name in ["journal.0", "journal.1"] { write_file("{folder}/{name}", "") }
    expect run_command("calendar {folder} visa holidays --window 2") == CommandResult {
      stdout: "network visa: window of 2 settlement days, 1 holiday\n",
      stderr: """
        The folder {shown} should be private, but it's open to other users. Make sure that you own it, and run chmod 700 on it.
        journal: journal wasn't in {shown}, so a new empty one was created there

        """,
    }
  })
}

test "a ledger's path can end in /." with scenarios {
  with_ledger(() => expect output_of("status books/.") == output_of("status books"))
}

test "every command does the same, however the ledger's path is spelled" with scenarios {
  spelling = each("", "./", "books/../") + "odd" + each("", "/", "/.", "/./", "//.", "/./.")
  with_ledger(() => {
    // The commands are run before there's a ledger, and after.
    for command in all_commands + all_commands {
      plain = run_command(command.replace("LEDGER", "plain"))
      odd = run_command(command.replace("LEDGER", spelling))
      expect (odd.exit_code, odd.stdout[..]) == (plain.exit_code, plain.stdout[..])
    }

    expect output_of("status odd") == output_of("status plain")
  })
}
