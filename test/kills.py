#!/usr/bin/env python3
# Imports and pairs 400,000 records with the built program, killing it all along the way.
import subprocess
import time

from program import PROGRAM, run

BATCHES = 4
ORDERS = 50_000  # in each batch, with an authorization and a clearing for each
KILLS = 8  # for each command


def card(order):
    digits = f"4{order:014}"
    weighted = (int(digit) * (2 - at % 2) for at, digit in enumerate(digits))
    return digits + str(-sum(value // 10 + value % 10 for value in weighted) % 10)


# Every order is authorized on Friday 15 January, and presented on a day from Monday, which is a
# holiday, to Friday. So it takes `order % 5` settlement days.
def write_batch(number):
    with open(f"batch{number}.csv", "w") as file:
        file.write("kind,id,network,card,reference,date,time\n")
        for order in range(number * ORDERS, (number + 1) * ORDERS):
            shared = f"visa,{card(order)},order-{order}"
            file.write(f"authorization,a{order},{shared},2027-01-15,09:00\n")
            file.write(f"clearing,c{order},{shared},2027-01-{18 + order % 5},09:00\n")


def expected_row(order):
    days = order % 5
    verdict = "downgraded,late" if days > 2 else "qualified,in_window"
    return f"c{order},visa,order-{order},2027-01-{18 + days},a{order},2027-01-15,{days},2,{verdict}"


# Runs the command on the ledger "calm" to learn its time and its outcome, and then on "killed".
def run_with_kills(command, *arguments):
    before = run("status", "killed")
    started = time.monotonic()
    run(command, "calm", *arguments)
    duration = time.monotonic() - started
    after = run("status", "calm")

    allowed = [before, after]
    for attempt in range(1, KILLS + 1):
        process = subprocess.Popen([PROGRAM, command, "killed", *arguments], stdout=subprocess.PIPE)
        time.sleep(duration * attempt / KILLS)
        process.kill()
        acknowledgement, _ = process.communicate()
        if acknowledgement:
            allowed = [after]
        status = run("status", "killed")
        assert status in allowed, status
        if status == after:
            allowed = [after]

    run(command, "killed", *arguments)
    assert run("status", "killed") == after


with open("holidays", "w") as file:
    file.write("2027-01-18\n")
for ledger in ["calm", "killed"]:
    run("calendar", ledger, "visa", "holidays", "--window", "2")

for number in range(BATCHES):
    write_batch(number)
    run_with_kills("import", f"batch{number}.csv")
    run_with_kills("pair")

rows = run("report", "killed").splitlines()[1:]
assert rows == [expected_row(order) for order in range(BATCHES * ORDERS)]
