#!/usr/bin/env python3
# Imports every character in a reference, and reads it back with another language's JSON parser.
import csv
import json
import unicodedata

from program import run

# Letters keep digits from making up a card of a usual form, and spaces from being trimmed.
chars = [chr(code) for code in range(0x110000) if not 0xD800 <= code <= 0xDFFF]
references = ["x" + "x".join(chars[at : at + 100]) + "x" for at in range(0, len(chars), 100)]
with open("batch.csv", "w", encoding="utf-8", newline="") as file:
    file.write("kind,id,network,card,reference,date,time\n")
    for index, reference in enumerate(references):
        for kind in ["authorization", "clearing"]:
            row = [kind, f"{kind}-{index}", "visa", "4111111111111111", reference]
            csv.writer(file).writerow(row + ["2027-01-15", "09:00"])

open("holidays", "w").close()
run("calendar", "books", "visa", "holidays", "--window", "2")
run("import", "books", "batch.csv")
for arguments in [["report", "--json", "books"], ["due", "--json", "books", "2027-01-15", "--all"]]:
    output = run(*arguments)

    # This splits at U+0085 and U+2028 too.
    assert [json.loads(line)["reference"] for line in output.splitlines()] == references
    shown = set(output)
    assert {char for char in shown if unicodedata.category(char) == "Cc"} == {"\n"}
    assert all(char in shown for char in chars if char.isalpha())
