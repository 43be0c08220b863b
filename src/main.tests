// Tests of the program as a whole. Those of each subject are in end_to_end/.
import server/scenarios { run_command, write_file }
import ./end_to_end/helpers { failure, no_ledger, with_ledger }

test "mistakes have their own exit codes" with scenarios {
  with_ledger(() => {
    write_file("bad", "2027-01-01\nMonday\n")
    expect run_command("calendar books visa bad --window 2")
      == failure(1, "line 2: expected a date, as in 2027-01-18")
    expect run_command("calendar books visa holidays --window -1").exit_code == 2
    for path in ["nowhere", "holidays", "holidays/books"] {
      expect run_command("status {path}") == failure(3, no_ledger)
    }
  })
}
