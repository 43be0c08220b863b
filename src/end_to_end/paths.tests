// The ledger's path, and the folder that it names.
import file_details
import io
import server/scenarios { CommandResult, run_command, write_file }
import ./helpers { all_commands, failure, output_of, with_ledger }

test "a ledger's path may have a long number in it, but not a card's" with scenarios {
  with_ledger(() => {
    expect run_command("calendar 4111111111111112 visa holidays --window 2").exit_code == 0
    expect run_command("calendar 4111111111111111 visa holidays --window 2")
      == failure(2, "LEDGER: can't have what looks like a card number in it (see --help)")
  })
}

test "a ledger's path is refused if it has a card in groups" with scenarios {
  with_ledger(() => {
    expect run_command("status dispute-4111-1111-1111-1111")
      == failure(2, "LEDGER: can't have what looks like a card number in it (see --help)")
  })
}

test "a folder that's open to others gets a warning, with any card in it starred" with scenarios {
  (folder, shown) = each(
    ("case-41111111111111112712", "case-********************"),
    ("202701074111111111111111", "************************"),
    ("4111x1111x1111x1111", "****x****x****x****"),
  )

  with_ledger(() => {
    for name in ["journal.0", "journal.1"] { write_file("{folder}/{name}", "") }
    expect run_command("calendar {folder} visa holidays --window 2") == CommandResult {
      stdout: "network visa: window of 2 settlement days, 1 holiday\n",
      stderr: """
        The folder {shown} should be private, but it's open to other users. Make sure that you own it, and run chmod 700 on it.
        journal: journal wasn't in {shown}, so a new empty one was created there

        """,
    }
  })
}

test "a planted folder is refused, unless its path ends in .." with scenarios {
  with_ledger(() => {
    io.make_folders("public/theirs/below")
    file_details.chmod("public", 0o1777)
    file_details.chown("public/theirs", 54321, none)
    expect run_command("calendar public/theirs visa holidays --window 2").exit_code == 3
    result = run_command("calendar public/theirs/below/.. visa holidays --window 2")
    expect result.exit_code == 0 and result.stderr.contains("should be private")
  })
}

fn with_link_to_its_own_folder(scene: fn()) {
  with_ledger(() => {
    file_details.make_symlink(".", "here")
    scene()
  })
}

const link_denied = "\"here\": access is denied"

test "no command takes a link to a folder that the link is in" with scenarios {
  with_link_to_its_own_folder(() => {
    for command in all_commands {
      expect run_command(command.replace("LEDGER", "here")) == failure(3, link_denied)
    }
  })
}

test "a missing file is reported before a bad link, unless it's behind that link" with scenarios {
  command = each("import here FILE", "calendar here visa FILE --window 2")
  with_link_to_its_own_folder(() => {
    expect run_command(command.replace("FILE", "missing"))
      == failure(3, "\"missing\": no such file or folder")
    expect run_command(command.replace("FILE", "here/missing")) == failure(3, link_denied)
  })
}

test "a ledger's path can end in /." with scenarios {
  with_ledger(() => expect output_of("status books/.") == output_of("status books"))
}

test "every command does the same, however the ledger's path is spelled" with scenarios {
  spelling = each("", "./", "books/../") + "odd" + each("", "/", "/.", "/./", "//.", "/./.")
  with_ledger(() => {
    // The commands are run before there's a ledger, and after.
    for command in all_commands + all_commands {
      plain = run_command(command.replace("LEDGER", "plain"))
      odd = run_command(command.replace("LEDGER", spelling))
      expect (odd.exit_code, odd.stdout[..]) == (plain.exit_code, plain.stdout[..])
    }

    expect output_of("status odd") == output_of("status plain")
  })
}
