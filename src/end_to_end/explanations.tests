// What `explain` says.
import server/scenarios { run_command, write_file }
import ./helpers { failure, friday, later, output_of, with_batches, with_expiry, with_ledger }

test "a verdict is explained, from either side of its pairing" with scenarios {
  with_batches(() => {
    _ = output_of("pair books")
    expect output_of("explain books c2") == """
      Clearing c2 is downgraded.
      It was presented 3 settlement days after authorization a2.
      That exceeds the window of 2, and no reversal lies between them.
      Not counted: 2 weekend days and 1 holiday (2027-01-18).

      History of order-2 on visa:
        2027-01-15 10:00:00  authorization a2, from batch 1, paired with c2
        2027-01-21 18:00:00  clearing c2, from batch 2, paired with a2

      """
    expect output_of("explain books a5") == """
      Clearing c4 is qualified.
      It was presented 2 settlement days after authorization a5.
      That is within the window of 2.
      Not counted: 0 weekend days and 0 holidays.

      History of order-4 on visa:
        2027-01-15 12:00:00  authorization a4, from batch 1
        2027-01-19 08:30:00  reversal r4, from batch 2
        2027-01-19 08:30:00  authorization a5, from batch 2, paired with c4
        2027-01-21 18:00:00  clearing c4, from batch 2, paired with a5

      """
    expect output_of("explain books c3").lines()[2]
      == "That exceeds the window of 2, but reversal r3 lies between them."
  })
}

test "explain names the right batch for a batch's first and last records" with scenarios {
  with_batches(() => {
    expect output_of("explain books a1").contains("authorization a1, from batch 1\n")
    expect output_of("explain books a4").contains("authorization a4, from batch 1\n")
    expect output_of("explain books r3").contains("reversal r3, from batch 2\n")
    expect output_of("explain books c5").contains("clearing c5, from batch 2\n")
  })
}

// Authorization a2 is on Friday the 15th, and its clearing on Thursday the 21st.
test "explain lists just the holidays that would have been counted" with scenarios {
  with_batches(() => {
    _ = output_of("pair books")
    write_file("more", ["22", "21", "16", "15", "14"].map(day => "2027-01-{day}\n").join(""))
    _ = output_of("calendar books visa more --window 2")
    expect output_of("explain books c2").lines()[3]
      == "Not counted: 2 weekend days and 2 holidays (2027-01-18, 2027-01-21)."
  })
}

test "a verdict is explained by its own network's calendar" with scenarios {
  with_ledger(() => {
    write_file("more", "2027-01-19")
    _ = output_of("calendar books amex more --window 2")
    for batch in [friday, later] {
      write_file("amex", batch.replace("visa", "amex"))
      _ = output_of("import books amex")
    }

    _ = output_of("pair books")
    expect output_of("explain books c2").contains("and 1 holiday (2027-01-19).")
  })
}

test "explain says why a record has no verdict" with scenarios {
  with_batches(() => {
    for (id, start) in [
      ("c1", "There's no verdict, as clearing c1 is unpaired.\nThe next run of pair will pair it."),
      (
        "a1",
        "There's no verdict, as authorization a1 is unpaired.\nThe next run of pair will pair it.",
      ),
      (
        "c5",
        "There's no verdict, as clearing c5 is unpaired.\nNo authorization before it is open.\n\n",
      ),
      (
        "a4",
        "There's no verdict, as authorization a4 is unpaired.\nNo clearing is waiting for it.",
      ),
      ("r3", "Reversal r3 has no verdict of its own.\n\nHistory of order-3"),
    ] {
      expect output_of("explain books {id}").starts_with(start)
    }

    expect run_command("explain books c9") == failure(1, "no record has that id")
  })
}

test "an authorization that's still to be presented is explained with its dates" with scenarios {
  with_expiry(() => {
    expect output_of("explain books a4") == """
      There's no verdict, as authorization a4 is unpaired.
      No clearing is waiting for it.
      Its last day to present is 2027-01-18.
      It expires after 2027-01-20.

      History of order-4 on visa:
        2027-01-13 09:00:00  authorization a4, from batch 1

      """
    expect output_of("explain books g1").contains("is 2026-12-16.\nIt expires after 2026-12-21.\n")
    expect output_of("explain books g2").contains("The next run of pair will pair it.\n\n")
    expect output_of("explain books v1").contains("No clearing is waiting for it.\n\n")

    _ = output_of("calendar books visa holidays --window 2 --expiry never")
    expect output_of("explain books a4").contains("Its last day to present is 2027-01-18.\n\n")
    _ = output_of("calendar books visa holidays --window {1 << 56} --expiry {Int.max_value()}")
    expect output_of("explain books a4").contains("is 9999-12-31.\nIt expires after 9999-12-31.\n")
  })
}
