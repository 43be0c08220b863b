#!/usr/bin/env python3
# Puts 450,000 records in one transaction, as a terminal's test card with a fixed reference would.
# No command may slow down, wherever the reversals fall and whatever order the records come in.
import random
from functools import partial

import program

ORDERS = 150_000
SECONDS = 30  # for a command that should take about one

run = partial(program.run, timeout=SECONDS)


def line(kind, order, day):
    time = f"09:{order // 60_000:02}:{order // 1000 % 60:02}.{order % 1000:03}"
    return f"{kind},{kind}-{order},visa,4111111111111111,N/A,2027-01-{day},{time}\n"


# Every order is authorized on the 15th and presented on the 22nd, which is late.
def check(books, reversal_day, arrange, verdict):
    days = sorted([(15, "authorization"), (22, "clearing"), (reversal_day, "reversal")])
    lines = [line(kind, order, day) for day, kind in days for order in range(ORDERS)]
    arrange(lines)
    with open("batch.csv", "w") as file:
        file.write("kind,id,network,card,reference,date,time\n" + "".join(lines))

    run("calendar", books, "visa", "holidays", "--window", "2")
    run("import", books, "batch.csv")
    run("pair", books)
    assert run("report", books).count(f",{verdict}\n") == ORDERS
    assert run("explain", books, "clearing-0").count(", from batch 1") == len(lines)


open("holidays", "w").close()
check("before", 14, lambda lines: None, "downgraded,late")
check("between", 19, random.Random(1).shuffle, "qualified,reversed")
check("after", 25, list.reverse, "downgraded,late")
