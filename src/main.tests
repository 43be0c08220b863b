// These tests run the real main on a simulated machine.
import server/scenarios { CommandResult, check_all_or_nothing, run_command, write_file }

// Runs a test's commands on a machine whose ledger, in books/, knows one network.
fn with_ledger(scene: fn()) {
  scenarios.run(main, autostart: false, files: [("holidays", "2027-01-18\n")], () => {
    expect run_command("calendar books visa holidays --window 2") == CommandResult {
      stdout: "network visa: window of 2 settlement days, 1 holiday\n",
      stderr: "journal: journal wasn't in books, so a new empty one was created there\n",
    }

    scene()
  })
}

fn output_of(command: Str) -> Text {
  result = run_command(command)
  expect (result.exit_code, result.stderr[..]) == (0, "")
  result.stdout
}

fn failure(exit_code: Int, message: Str) -> CommandResult {
  CommandResult { exit_code, stderr: "clearing: {message}\n" }
}

test "a calendar adds to the last one, unless it replaces it" with scenarios {
  with_ledger(() => {
    write_file("more", "2027-01-01\n2027-02-15\n")
    _ = output_of("calendar books visa more --window 3")
    expect output_of("status books") == "network visa: window of 3 settlement days, 3 holidays\n"
    _ = output_of("calendar books visa more --window 1 --replace")
    expect output_of("status books") == "network visa: window of 1 settlement day, 2 holidays\n"
  })
}

test "mistakes have their own exit codes" with scenarios {
  with_ledger(() => {
    write_file("bad", "2027-01-01\nMonday\n")
    expect run_command("calendar books visa bad --window 2")
      == failure(1, "line 2: expected a date, as in 2027-01-18")
    expect run_command("calendar books visa holidays --window -1").exit_code == 2
    expect run_command("status nowhere")
      == failure(3, "there's no ledger in that folder. Loading a calendar starts one")
  })
}

test "whatever fails, a calendar is loaded in full or not at all" with scenarios {
  with_ledger(() => {
    write_file("more", "2027-01-01\n2027-02-15\n")
    check_all_or_nothing("calendar books visa more --window 3", reads: ["status books"])
  })
}
