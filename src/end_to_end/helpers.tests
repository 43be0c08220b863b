// What the tests in this folder share. They run the real main on a simulated machine.
import server/scenarios { CommandResult, run_command, write_file }
import /src/main

// Runs a command that has to succeed with no message.
pub fn output_of(command: Str) -> Text {
  result = run_command(command)
  expect (result.exit_code, result.stderr[..]) == (0, "")
  result.stdout
}

pub fn failure(exit_code: Int, message: Str) -> CommandResult {
  CommandResult { exit_code, stderr: "clearing: {message}\n" }
}

pub const no_ledger = "there's no ledger in that folder. Loading a calendar starts one"

pub fn stray_quote(line: Int) -> CommandResult {
  failure(1, "line {line}: a quote may be stray, since a cell seems to hold other rows")
}

// In these, LEDGER stands for the ledger's path.
pub const commands_that_need_a_ledger: List<Text> = [
  "import LEDGER friday",
  "pair LEDGER",
  "report LEDGER",
  "due LEDGER 2027-01-21 --json",
  "explain LEDGER c1",
  "status LEDGER",
]

pub const all_commands: List<Text> =
  commands_that_need_a_ledger + ["calendar LEDGER visa holidays --window 2"]

pub const header = "kind,id,network,card,reference,date,time\n"

// 15 January 2027 is a Friday, and the Monday after it is a holiday.
pub const friday = header + """
  authorization,a1,visa,4111111111111111,order-1,2027-01-15,09:00:00
  authorization,a2,visa,5555555555554444,order-2,2027-01-15,10:00:00
  authorization,a3,visa,4111111111111111,order-3,2027-01-15,11:00:00
  authorization,a4,visa,4111111111111111,order-4,2027-01-15,12:00:00

  """

pub const later = header + """
  reversal,r3,visa,4111111111111111,order-3,2027-01-19,08:00:00
  reversal,r4,visa,4111111111111111,order-4,2027-01-19,08:30:00
  authorization,a5,visa,4111111111111111,order-4,2027-01-19,08:30:00
  clearing,c1,visa,4111111111111111,order-1,2027-01-20,18:00:00
  clearing,c2,visa,5555555555554444,order-2,2027-01-21,18:00:00
  clearing,c3,visa,4111111111111111,order-3,2027-01-21,18:00:00
  clearing,c4,visa,4111111111111111,order-4,2027-01-21,18:00:00
  clearing,c5,visa,4111111111111111,order-5,2027-01-21,18:00:00

  """

// Runs a test's commands on a machine whose ledger, in books/, knows one network.
pub fn with_ledger(scene: fn()) {
  scenarios.run(main.main, autostart: false, () => {
    write_file("holidays", "2027-01-18\n")
    write_file("friday", friday)
    write_file("later", later)
    expect run_command("calendar books visa holidays --window 2") == CommandResult {
      stdout: "network visa: window of 2 settlement days, 1 holiday\n",
      stderr: "journal: journal wasn't in books, so a new empty one was created there\n",
    }

    scene()
  })
}

// Like `with_ledger`, with `friday` and `later` imported but not yet paired.
pub fn with_batches(scene: fn()) {
  with_ledger(() => {
    for batch in ["friday", "later"] { _ = output_of("import books {batch}") }
    scene()
  })
}

// What `report` prints once `friday` and `later` are paired.
pub const verdicts = """
  clearing,network,reference,presented,authorization,authorized,settlement_days,window,verdict,reason
  c1,visa,order-1,2027-01-20,a1,2027-01-15,2,2,qualified,in_window
  c2,visa,order-2,2027-01-21,a2,2027-01-15,3,2,downgraded,late
  c3,visa,order-3,2027-01-21,a3,2027-01-15,3,2,qualified,reversed
  c4,visa,order-4,2027-01-21,a5,2027-01-19,2,2,qualified,in_window
  c5,visa,order-5,2027-01-21,,,,,unpaired,

  """

const lapsing = header + """
  authorization,g1,visa,4111111111111111,gym,2026-12-14,09:00:00
  authorization,g2,visa,4111111111111111,gym,2027-01-14,09:00:00
  clearing,c1,visa,4111111111111111,gym,2027-01-15,18:00:00
  authorization,h1,visa,4111111111111111,hotel,2026-12-21,09:00:00
  authorization,h2,visa,4111111111111111,hotel,2027-01-04,09:00:00
  clearing,c2,visa,4111111111111111,hotel,2027-01-19,18:00:00
  authorization,s1,visa,4111111111111111,split,2027-01-12,09:00:00
  authorization,s2,visa,4111111111111111,split,2027-01-18,09:00:00
  clearing,c3,visa,4111111111111111,split,2027-01-19,18:00:00
  authorization,a1,visa,4111111111111111,order-1,2027-01-21,09:00:00
  authorization,a2,visa,4111111111111111,order-2,2027-01-20,09:00:00
  authorization,a3,visa,4111111111111111,ref 5555555555554444,2027-01-19,17:00:00
  authorization,a4,visa,4111111111111111,order-4,2027-01-13,09:00:00
  authorization,a5,visa,4111111111111111,order-5,2027-01-12,23:59:59
  authorization,v1,visa,4111111111111111,order-6,2027-01-11,09:00:00
  reversal,r1,visa,4111111111111111,order-6,2027-01-19,08:30:00
  authorization,v2,visa,4111111111111111,order-6,2027-01-19,08:30:00
  authorization,v3,visa,4111111111111111,order-7,2027-01-20,09:00:00
  reversal,r2,visa,4111111111111111,order-7,2027-01-20,09:05:00

  """

// Like `with_ledger`, with an expiry of 7 days, and `lapsing` imported but not yet paired.
pub fn with_expiry(scene: fn()) {
  with_ledger(() => {
    expect output_of("calendar books visa holidays --window 2 --expiry 7")
      == "network visa: window of 2 settlement days, 1 holiday, expiry after 7 days\n"
    write_file("lapsing", lapsing)
    expect output_of("import books lapsing") == "imported 19 new records, and had 0 already\n"
    scene()
  })
}

pub const one_order = """
  kind,id,network,card,date,time,reference
  authorization,a1,visa,4111111111111111,2027-01-04,10:00:00,order-123
  clearing,c1,visa,4111111111111111,2027-01-05,10:00:00,order-123

  """
