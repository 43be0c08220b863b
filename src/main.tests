// Tests of the program as a whole. Those of each subject are in end_to_end/.
import server/scenarios { run_command, write_file }
import ./end_to_end/helpers { failure, no_ledger, output_of, with_ledger }

test "mistakes have their own exit codes" with scenarios {
  with_ledger(() => {
    write_file("bad", "2027-01-01\nMonday\n")
    expect run_command("calendar books visa bad --window 2")
      == failure(1, "line 2: expected a date, as in 2027-01-18")
    expect run_command("calendar books visa holidays --window -1").exit_code == 2
    for path in ["nowhere", "holidays", "holidays/books"] {
      expect run_command("status {path}") == failure(3, no_ledger)
    }
  })
}

// The orders show some of README.md's limits: a reversal that excuses a delay, one that leaves a
// clearing unpaired, a clearing at 00:00, and values that the CSV changes.
const awkward_day = """
  Time, Date,amount,reference,card,network,id,kind
  09:00,2027-01-14,9.99,order-1,4111 1111 1111 1111,visa,a1,authorization
  08:00,2027-01-19,9.99,order-1,4111-1111-1111-1111,visa,r1,reversal
  18:00,2027-01-22,9.99,order-1,4111111111111111,visa,c1,clearing
  09:00,2027-01-11,20.00,a;=1,4111111111111111,visa,a2,authorization
  08:30,2027-01-19,20.00,a;=1,4111111111111111,visa,r2,reversal
  08:30,2027-01-19,25.00,a;=1,4111111111111111,visa,a3,authorization
  18:00,2027-01-22,15.00,a;=1,4111111111111111,visa,c2,clearing
  19:00,2027-01-22,10.00,a;=1,4111111111111111,visa,c3,clearing
  14:00,2027-01-20,5.00,"row 7\r\nseat 2",4111111111111111,visa,a4,authorization
  00:00,2027-01-20,5.00,"row 7\r\nseat 2",4111111111111111,visa,c4,clearing
  10:00,2027-01-22,1.00,5555555555554444,4111111111111111,visa,c5,clearing

  """

test "an awkward day goes from its calendar to its verdicts" with scenarios {
  with_ledger(() => {
    write_file("holidays.txt", "# 2027\r\n2027-01-18 # King Day\r\n\r\n2027-01-16\r\n2027-01-18")
    expect run_command("calendar data visa holidays.txt --window 2").stdout
      == "network visa: window of 2 settlement days, 2 holidays\n"
    write_file("day.csv", awkward_day)
    expect output_of("import data day.csv") == "imported 11 new records, and had 0 already\n"
    write_file(
      "clash.csv",
      """
        kind,id,network,card,reference,date,time
        authorization,a5,visa,4111111111111111,5555555555554444,2027-01-21,10:00
        clearing,c1,visa,4111111111111111,order-1,2027-01-22,18:00:01

        """,
    )
    expect run_command("import data clash.csv")
      == failure(1, "line 3: the ledger has a different record with this id")
    expect output_of("pair data")
      == "made 2 new pairings\n2 pairings in all, with 3 clearings and 2 authorizations unpaired\n"
    expect output_of("report data") == """
      clearing,network,reference,presented,authorization,authorized,settlement_days,window,verdict,reason
      c1,visa,order-1,2027-01-22,a1,2027-01-14,5,2,qualified,reversed
      "c2","visa","a;'=1","2027-01-22","a3","2027-01-19","3","2","downgraded","late"
      "c3","visa","a;'=1","2027-01-22","","","","","unpaired",""
      "c4","visa","row 7\nseat 2","2027-01-20","","","","","unpaired",""
      "c5","visa","'****************","2027-01-22","","","","","unpaired",""

      """
    expect output_of("explain data a1") == """
      Clearing c1 is qualified.
      It was presented 5 settlement days after authorization a1.
      That exceeds the window of 2, but reversal r1 lies between them.
      Not counted: 2 weekend days and 1 holiday (2027-01-18).

      History of order-1 on visa:
        2027-01-14 09:00:00  authorization a1, from batch 1, paired with c1
        2027-01-19 08:00:00  reversal r1, from batch 1
        2027-01-22 18:00:00  clearing c1, from batch 1, paired with a1

      """
  })
}
