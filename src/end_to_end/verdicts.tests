// Pairing, and the verdicts that `report` prints.
import server/scenarios { write_file }
import ./helpers { friday, later, output_of, verdicts, with_batches, with_expiry }

test "each clearing is paired once, and gets its verdict" with scenarios {
  with_batches(() => {
    totals = "4 pairings in all, with 1 clearing and 1 authorization unpaired\n"
    expect output_of("pair books") == "made 4 new pairings\n{totals}"
    expect output_of("pair books") == "made 0 new pairings\n{totals}"
    expect output_of("report books") == verdicts
    expect output_of("status books") == """
      network visa: window of 2 settlement days, 1 holiday
      batch 1: 4 records from friday
      batch 2: 8 records from later
      {totals}
      """
  })
}

test "a holiday that's loaded later lifts a downgrade" with scenarios {
  with_batches(() => {
    _ = output_of("pair books")
    write_file("more", "2027-01-21")
    _ = output_of("calendar books visa more --window 2")
    expect output_of("report books").contains(",a2,2027-01-15,2,2,qualified,in_window\n")
  })
}

test "a missed clearing doesn't downgrade the next, and the pairing stays" with scenarios {
  with_expiry(() => {
    totals = "3 pairings in all, with 0 clearings and 11 authorizations unpaired\n"
    expect output_of("pair books") == "made 3 new pairings\n{totals}"
    report = output_of("report books")
    expect report == """
      clearing,network,reference,presented,authorization,authorized,settlement_days,window,verdict,reason
      c1,visa,gym,2027-01-15,g2,2027-01-14,1,2,qualified,in_window
      c2,visa,hotel,2027-01-19,h2,2027-01-04,10,2,downgraded,late
      c3,visa,split,2027-01-19,s1,2027-01-12,4,2,downgraded,late

      """

    _ = output_of("calendar books visa holidays --window 2 --expiry never")
    expect output_of("pair books") == "made 0 new pairings\n{totals}"
    expect output_of("report books") == report
  })
}
