#!/usr/bin/env python3
# Puts 450,000 records in one transaction, as a terminal's test card with a fixed reference would.
import os
import subprocess

PROGRAM = os.environ["PROGRAM"]
ORDERS = 150_000
SECONDS = 30  # for a command that should take about one


def run(*arguments):
    return subprocess.run(
        [PROGRAM, *arguments], check=True, stdout=subprocess.PIPE, text=True, timeout=SECONDS
    ).stdout


def line(kind, order, day):
    return f"{kind},{kind}-{order},visa,4111111111111111,N/A,2027-01-{day},09:00\n"


with open("batch.csv", "w") as file:
    file.write("kind,id,network,card,reference,date,time\n")
    for order in range(ORDERS):
        file.write(line("reversal", order, 14))
        file.write(line("authorization", order, 15))
        file.write(line("clearing", order, 22))

open("holidays", "w").close()
run("calendar", "books", "visa", "holidays", "--window", "2")
run("import", "books", "batch.csv")
run("pair", "books")
assert run("report", "books").count(",downgraded,late\n") == ORDERS
