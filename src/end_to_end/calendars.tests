// Loading a network's holidays, window and expiry.
import server/scenarios { run_command, write_file }
import ./helpers { failure, output_of, with_ledger }

test "a calendar adds to the last one, unless it replaces it" with scenarios {
  with_ledger(() => {
    write_file("more", "2027-01-01\n2027-02-15\n")
    _ = output_of("calendar books visa more --window 3")
    expect output_of("status books").lines()[0]
      == "network visa: window of 3 settlement days, 3 holidays"
    _ = output_of("calendar books visa more --window 1 --replace")
    expect output_of("status books").lines()[0]
      == "network visa: window of 1 settlement day, 2 holidays"
  })
}

test "a network keeps its expiry until a calendar gives another" with scenarios {
  with_ledger(() => {
    for (options, ending) in [
      ("--expiry 7", ", expiry after 7 days"),
      ("", ", expiry after 7 days"),
      ("--replace", ", expiry after 7 days"),
      ("--expiry 1", ", expiry after 1 day"),
      ("--expiry never", ""),
      ("", ""),
      ("--expiry 0", ", expiry after 0 days"),
    ] {
      line = "network visa: window of 2 settlement days, 1 holiday{ending}\n"
      expect output_of("calendar books visa holidays --window 2 {options}") == line
      expect output_of("status books").starts_with(line)
    }

    expect output_of("calendar books amex holidays --window 2").ends_with("1 holiday\n")
  })
}

test "an expiry is a whole number from 0, or never" with scenarios {
  with_ledger(() => {
    for typed in ["-1", "1.5", "7d", "Never", "unlimited", "''", "' 7'"] {
      expect run_command("calendar books visa holidays --window 2 --expiry {typed}")
        == failure(2, "--expiry must be a whole number from 0, or never (see --help)")
    }

    expect run_command("calendar books visa holidays --window 2 --expiry").exit_code == 2
  })
}
