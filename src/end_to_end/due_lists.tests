// What `due` lists.
import server/scenarios { run_command, write_file }
import ./helpers { failure, header, no_ledger, output_of, with_expiry, with_ledger }

const due_header =
  "authorization,network,reference,authorized,settlement_days,window,last_day,state\n"

test "due --all lists every unpaired authorization, and saves nothing" with scenarios {
  with_expiry(() => {
    before = output_of("status books")
    expect output_of("due books 2027-01-20 --all") == due_header + """
      g1,visa,gym,2026-12-14,26,2,2026-12-16,expired
      h1,visa,hotel,2026-12-21,21,2,2026-12-23,expired
      h2,visa,hotel,2027-01-04,11,2,2027-01-06,ready
      v1,visa,order-6,2027-01-11,6,2,2027-01-13,reversed
      s1,visa,split,2027-01-12,5,2,2027-01-14,ready
      a5,visa,order-5,2027-01-12,5,2,2027-01-14,expired
      a4,visa,order-4,2027-01-13,4,2,2027-01-18,overdue
      g2,visa,gym,2027-01-14,3,2,2027-01-19,ready
      s2,visa,split,2027-01-18,2,2,2027-01-20,urgent
      a3,visa,ref ****************,2027-01-19,1,2,2027-01-21,open
      v2,visa,order-6,2027-01-19,1,2,2027-01-21,open
      a2,visa,order-2,2027-01-20,0,2,2027-01-24,open
      v3,visa,order-7,2027-01-20,0,2,2027-01-24,reversed
      a1,visa,order-1,2027-01-21,0,2,2027-01-25,open

      """
    expect output_of("status books") == before
  })
}

test "plain due lists only the authorizations to chase, by the current calendar" with scenarios {
  with_expiry(() => {
    if each(true, false) { _ = output_of("pair books") }
    write_file("more", "2027-01-18\n2027-01-21\n")
    expect output_of("calendar books visa more --window 2 --replace")
      == "network visa: window of 2 settlement days, 2 holidays, expiry after 7 days\n"
    expect output_of("due books 2027-01-20") == due_header + """
      a4,visa,order-4,2027-01-13,4,2,2027-01-18,overdue
      s2,visa,split,2027-01-18,2,2,2027-01-21,urgent
      a3,visa,ref ****************,2027-01-19,1,2,2027-01-24,open
      v2,visa,order-6,2027-01-19,1,2,2027-01-24,open
      a1,visa,order-1,2027-01-21,0,2,2027-01-25,open
      a2,visa,order-2,2027-01-20,0,2,2027-01-25,open

      """
  })
}

test "due needs a date and a ledger, but no rows" with scenarios {
  with_ledger(() => {
    expect output_of("due books 2027-01-20 --all") == due_header
    for date in ["", "--all", "2027-02-30", "2027-1-20", "today"] {
      expect run_command("due books {date}").exit_code == 2
    }

    expect run_command("due nowhere 2027-01-20") == failure(3, no_ledger)
  })
}

test "due quotes and hides as report does, and goes by each network's own terms" with scenarios {
  with_ledger(() => {
    _ = output_of("calendar books amex holidays --window 5555555555554444")
    write_file(
      "odd",
      header + """
        authorization,a774111111111111111777,amex,4111111111111111,r,2027-01-15,09:00
        authorization,a2,visa,4111111111111111,"=A1,\n2",2027-01-15,09:00

        """,
    )
    _ = output_of("import books odd")
    expect output_of("due books 2027-01-20") == due_header + """
      "a2","visa","'=A1,\n2","2027-01-15","2","2","2027-01-20","urgent"
      "a*********************","amex","r","2027-01-15","2","'****************","9999-12-31","open"

      """
  })
}
