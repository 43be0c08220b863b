#!/usr/bin/env python3
# Lists and pairs two million records of one transaction, whose oldest authorizations have expired.
# Neither that nor a huge window may slow a command down.
from functools import partial

import program

ORDERS = 500_000  # on each of the days below
SECONDS = 60  # for a command that should take about three

run = partial(program.run, timeout=SECONDS)


def load_calendar(window):
    run("calendar", "books", "visa", "holidays", "--window", window, "--expiry", "7")


with open("batch.csv", "w") as file:
    file.write("kind,id,network,card,reference,date,time\n")
    for day in [4, 19, 20, 21]:
        kind = "clearing" if day == 20 else "authorization"
        for order in range(ORDERS):
            file.write(f"{kind},d{day}-{order},visa,4111111111111111,N/A,2027-01-{day:02},09:00\n")

open("holidays", "w").close()
load_calendar("2")
run("import", "books", "batch.csv")
rows = run("due", "books", "2027-01-21", "--all")
assert rows.count("\n") == 1 + 3 * ORDERS
for ending in ["13,2,2027-01-06,expired", "2,2,2027-01-21,ready", "0,2,2027-01-25,open"]:
    assert rows.count(f",{ending}\n") == ORDERS, ending

objects = run("due", "books", "2027-01-21", "--all", "--json")
assert objects.count("\n") == 3 * ORDERS
for state in ["expired", "ready", "open"]:
    assert objects.count(f',"state":"{state}"}}\n') == ORDERS, state

run("pair", "books")
assert run("report", "books").count(",2027-01-19,1,2,qualified,in_window\n") == ORDERS
assert run("report", "books", "--json").count(',"reason":"in_window"}\n') == ORDERS

# A million settlement days are 200,000 weeks.
for window, last_day in [("1000000", "5860-02-16"), ("99999999999", "9999-12-31")]:
    load_calendar(window)
    rows = run("due", "books", "2027-01-21")
    assert rows.count(f",0,{window},{last_day},open\n") == rows.count("\n") - 1 == ORDERS
