# Clearing Match Ledger

`clearing` is a command for a card acquirer's reconciliation team. It pairs each card payment's
authorization with its clearing, and says whether the payment qualifies for the better fee rate.

An *authorization* approves a payment, and a *reversal* cancels that approval. A *clearing* presents
the payment to the card network for settlement. A *settlement day* is any day from Monday to Friday
that isn't one of the network's holidays. The network's *window* is the most settlement days that
may pass from authorization to presentment. A clearing that takes longer is *downgraded* to the
worse rate, unless a reversal lies between the two.

The records are kept in a folder, which is called the *ledger*. If a command crashes, just run it
again.

## Getting verdicts

Build the program with `stet release -o out/clearing`, and run these commands in the project's
folder.

First load the network's *calendar*, which lists its holidays, and give its window. This starts a
ledger in the folder `data`.

    $ cat examples/holidays.txt
    # One date on each line.
    2027-01-01
    2027-01-18  # Martin Luther King Jr. Day
    $ out/clearing calendar data visa examples/holidays.txt --window 2
    journal: journal wasn't in data, so a new empty one was created there
    network visa: window of 2 settlement days, 2 holidays

Then import each day's *batch*, which is a CSV file of records. In this one, two orders are
authorized on Friday 15 January and presented on Thursday the 21st. The first is reversed and
re-authorized in between.

    $ cat examples/batch.csv
    kind,id,network,card,reference,date,time
    authorization,a1,visa,4111111111111111,order-1,2027-01-15,09:00:00
    authorization,a2,visa,4012888888881881,order-2,2027-01-15,10:00:00
    reversal,r1,visa,4111111111111111,order-1,2027-01-19,08:30:00
    authorization,a3,visa,4111111111111111,order-1,2027-01-19,08:30:05
    clearing,c1,visa,4111111111111111,order-1,2027-01-21,18:00:00
    clearing,c2,visa,4012888888881881,order-2,2027-01-21,18:00:00
    $ out/clearing import data examples/batch.csv
    imported 6 new records, and had 0 already

Now pair the clearings with their authorizations, and print the verdicts. The first order qualifies,
since its count starts again from the re-authorization. The second is a day late.

    $ out/clearing pair data
    made 2 new pairings
    2 pairings in all, with 0 clearings and 1 authorization unpaired
    $ out/clearing report data
    clearing,network,reference,presented,authorization,authorized,settlement_days,window,verdict,reason
    c1,visa,order-1,2027-01-21,a3,2027-01-19,2,2,qualified,in_window
    c2,visa,order-2,2027-01-21,a2,2027-01-15,3,2,downgraded,late

## The other commands

`explain` takes a record's id, and says how its verdict was reached.

    $ out/clearing explain data c2
    Clearing c2 is downgraded.
    It was presented 3 settlement days after authorization a2.
    That exceeds the window of 2, and no reversal lies between them.
    Not counted: 2 weekend days and 1 holiday (2027-01-18).

    History of order-2 on visa:
      2027-01-15 10:00:00  authorization a2, from batch 1, paired with c2
      2027-01-21 18:00:00  clearing c2, from batch 1, paired with a2

`due` lists the authorizations that still have to be presented, as of a date, and the last day for
each. With `--all` it lists every unpaired one, such as the one that was reversed here.

    $ out/clearing due data 2027-01-21 --all
    authorization,network,reference,authorized,settlement_days,window,last_day,state
    a1,visa,order-1,2027-01-15,3,2,2027-01-20,reversed

`report` and `due` print JSON for other programs if you add `--json`.

    $ out/clearing report data --json
    {"clearing":"c1","network":"visa","reference":"order-1","presented":"2027-01-21","authorization":"a3","authorized":"2027-01-19","settlement_days":2,"window":2,"verdict":"qualified","reason":"in_window"}
    {"clearing":"c2","network":"visa","reference":"order-2","presented":"2027-01-21","authorization":"a2","authorized":"2027-01-15","settlement_days":3,"window":2,"verdict":"downgraded","reason":"late"}

`status` lists the ledger's networks and batches.

    $ out/clearing status data
    network visa: window of 2 settlement days, 2 holidays
    batch 1: 6 records from examples/batch.csv
    2 pairings in all, with 0 clearings and 1 authorization unpaired

The exit code is 0 once a command's work is safe on disk. It's 1 for a refused line or an unknown
id, 2 for a wrong command line, and 3 if a file or the ledger can't be read or written.

## The rules

- **Calendars.** Load a network's calendar before its batches. Loading another sets the window and
  adds its holidays, or with `--replace`, takes the place of the earlier ones. A calendar's last
  line doesn't need a line feed.
- **Expiry.** With `calendar --expiry DAYS`, a network's authorization has expired on any date more
  than DAYS calendar days after its own. `--expiry never` turns that off, as it is at first. A load
  without the option keeps the network's expiry, even with `--replace`.
- **Batches** are CSV, with the seven columns of the example above in any order. Dates and times are
  by the network's clock, and an id is unique across the ledger. One bad line refuses the whole
  batch. A record that the ledger already has is skipped, but a different record with the same id is
  a bad line. The last line must end in a line feed, or the file is refused, since it may be cut
  short. A file that's cut between rows is accepted, and is completed by importing it again once
  it's whole.
- **Stray quotes** can make one cell out of several rows. So a batch is refused if any cell, in any
  column or in the header, holds both a line break and at least as many commas as separate the
  header's columns (six, for seven columns). The message names the line where that row begins.
- **Pairing.** Records with the same network, card and reference are one transaction. Each clearing,
  oldest first, takes one of the unpaired authorizations before it, leaving out any that was
  reversed and then re-authorized. It takes the earliest that hasn't expired on the clearing's date,
  or if all have, the latest. `pair` uses the expiry that's in force when it runs. Pairings are
  final, so import all that you have before `pair`.
- **Verdicts.** The program counts the settlement days after the date of authorization, up to and
  including the date of presentment. A clearing is qualified if that count is within the window
  (`in_window`) or a reversal lies between the two (`reversed`). Otherwise it's downgraded (`late`).
- **What's due.** `due LEDGER DATE` lists unpaired authorizations by their networks' current terms,
  and saves nothing. All records count, whatever their dates. `settlement_days` is what a clearing
  on DATE would count, or 0 if the authorization is later. `last_day` is the latest date on which
  one would be within the window, and may be a weekend day or a holiday. Rows are sorted by that
  date, and then by order of import. Unless an authorization is `ready` or `reversed`, `explain`
  gives its last day too, and the last date before it expires. A date past 9999-12-31 is taken as
  that date. `state` is the first of these that fits, and the first three are listed only with
  `--all`:

  | State | When |
  |-|-|
  | `ready` | the next `pair` would pair it |
  | `reversed` | a reversal of its transaction follows it |
  | `expired` | it has expired on DATE |
  | `overdue` | the count exceeds the window |
  | `urgent` | the count equals the window |
  | `open` | otherwise |

- **JSON.** The CSV of `report` and `due` is for spreadsheets, so it may put a ' before a value or
  replace a character. For other programs, `--json` prints each row as one object on a line, with no
  header. Its keys are the CSV's columns, in order. `settlement_days` and `window` are numbers, an
  empty cell is `null`, and all else is a string. An id, a network or a reference reads back as it
  was imported, without the spaces around it. Control characters are escaped, and letters such as é
  are written in UTF-8. But card numbers are starred here too, so such a value won't match the
  original, and a window that's starred is a string.
- **The ledger's folder** holds the *journal*, whose files have an entry for each change. `calendar`
  makes a new folder private, and warns of one that's another user's or is open to others. It
  refuses, with exit code 3, a folder or a link that another user may have put there, as in /tmp.
  But another user's folder gets only the warning if its path is `.` or ends in `..`.
- **Card numbers.** The card column is saved only as SHA-256 fingerprints. That isn't encryption,
  and a card that's typed anywhere else is saved as it came, so keep the ledger's folder private. An
  id, a reference, a name, a window or an expiry has all its digits printed as stars if one of the
  ledger's cards is among them, whatever its form. Any other number is starred only if some of its
  whole groups of digits, in a row, pass the Luhn check and have one of the usual forms below.
  Anything but a letter from A to Z may separate the groups. In an error message, every number of 12
  or more digits is starred out. [Limits](#card-numbers) gives the exceptions.

| Digits | Begins with |
|-|-|
| 13 | 4 |
| 14 | 3 |
| 15 | 34 or 37 |
| 16 or 19 | 22 to 99 |
| 17 or 18 | 62 |

## Limits

### Pairing and verdicts
- A reversal with no re-authorization excuses any delay. Such a verdict has the reason `reversed`.
- A reversal applies to every earlier authorization of its transaction, even a re-authorization that
  was made seconds before it. So reversing one of an order's several authorizations can leave a
  clearing unpaired.
- A clearing at 00:00 doesn't pair with an authorization later that day.
- Pairings stay final, even if a reversal arrives after `pair`, and the order of import breaks a
  tie. So list a reversal before a re-authorization that has the same time.
- With no expiry, if a monthly charge keeps its reference, one missed clearing makes each later one
  pair with the month before. With one, a very late clearing may take a newer charge's
  authorization.
- Expiry never downgrades a clearing, so an authorization that `due` calls `expired` may still
  qualify.
- A calendar that has run out gives no warning. Later holidays then count as settlement days.
- Verdicts aren't frozen. A holiday, a window or a reversal that's loaded later can change one.

### Batches and reports
- A stray quote in the header can swallow a file of one or two rows. If it's closed in an earlier
  column of the last row, the whole file passes as a header, and `import` prints "imported 0 new
  records".
- A no-break space isn't trimmed, so a reference that ends in one doesn't match the same reference
  without it.
- The CSV can put a ' inside a cell, so `a;=1` is printed as `a;'=1`, and it drops the CR of a CR LF
  in a cell. `--json` does neither.

### Card numbers
- The journal is the store and not a log, so it keeps a card that's in an id, a reference or a name.
- An ordinary number of a usual form is still starred one time in ten, or more often if its groups
  make up several. `explain` still takes such an id.
- A card that the ledger doesn't have prints if it has another form, if other digits touch it, or if
  letters split it. One that it has prints if other digits are mixed into it, or if words split it
  in an error message.
- Stet's runtime prints a path unscreened when it denies access, and the command exits 3. A ledger's
  path is refused beforehand if it's typed with a valid card number in whole groups of digits. Any
  other card in it can be printed in three rare cases:
  - The path goes up by `..` from a missing folder, and then down two or more levels.
  - The path reaches the ledger by way of a link that's inside the ledger, and doesn't end there.
  - A batch or a calendar is behind a link that leads out of the ledger's folder, and its path
    doesn't begin with the ledger's, as that was typed.

### The ledger
- A record can't be corrected or removed once it's imported.
- If the journal has lost all its entries, every command says that it's damaged, changes nothing
  and exits 3, but only while something in the folder, such as `journal.end`, shows that it had
  some. If nothing does, it looks like a crash in the very first `calendar`, and there's no ledger:
  `calendar` starts one, and the other commands say so and exit 3.
- Each command reads the whole ledger into memory. For a million records, that takes about half a
  second and 600 MB. `report` takes about a second, or up to three if ids or references have 12 or
  more digits, since each has to be searched for cards. `due` takes about as long for each row.
  `--json` adds up to a third to the time, and up to 250 MB for each million rows.
- Nothing can be archived, so a ledger only grows. A command that runs out of memory exits 102.

## How it's checked

The proofs cover the calculations, and the order in which a command saves and prints. That each
command gives a calculation the right input, and prints its answer faithfully, is only tested,
except where the list says otherwise. The proofs rely on those of Stet's libraries, and don't show
that a command finishes. `stet prove --thorough` checks the proofs, and
`stet test --thorough --scripts` runs the tests.

### What's proved
- **Days.** The count of settlement days equals a count made one day at a time, and the holidays
  worked out for `explain` are exactly those that it left out. A record's date changes at midnight.
  Adding a holiday never increases a count, and nor does loading a calendar without `--replace`. A
  load changes only its own network's window, holidays and expiry, and keeps the expiry if it gives
  none.
- **Verdicts.** Every paired clearing gets one, by its own network's calendar and window. It's
  downgraded exactly when the count exceeds the window and no reversal lies between authorization
  and presentment. A row made for `report` has that verdict, count, window and authorization.
- **Pairing.** A clearing has at most one authorization, and an authorization at most one clearing.
  They're of the same transaction, and the authorization isn't the later one. New pairings are
  chosen by the rule above, and leave no clearing waiting beside an authorization that it could
  take. One run of `pair` pairs the same clearings with any expiry as with none. It may give them
  other authorizations, so later runs can differ in which clearings they pair.
- **What's due.** The list worked out for `due` has every unpaired authorization exactly once, in
  the order above, with the right count, last day and state. A clearing that pairs with one is
  qualified exactly when it's dated on or before that last day, provided that the network's terms
  stay the same and no reversal lies between them.
- **Changes to the ledger.** A batch that's accepted is added whole, and a row is skipped only if
  the ledger has that very record. Adding pairings changes nothing else. No command alters an
  earlier record, pairing or batch, or tries to save a change that the ledger would refuse.
- **Saving.** A command writes at most one entry in the ledger's journal, and prints its result only
  once the journal reports that it's safe on disk. An entry's bytes read back as that entry. When
  the ledger is opened, one that can't be read or applied is reported, and not skipped. That the
  disk then keeps it through a crash is only tested.
- **Hiding cards.** When a value is checked for cards, every digit is starred of a card that it's
  checked for, and of a valid number of a usual form that's written in whole groups. A value with
  neither keeps all its digits. When a message is checked, no number of 12 or more digits is left,
  though a word ends a number. This is proved for the digits 0 to 9, and isn't a proof that no card
  is ever printed: see [Limits](#card-numbers), and the list below.
- **Lines of output.** No value can add a line feed to a result, except in the CSV of `report` and
  `due`. JSON has one line feed for each object, and no other ASCII control character.

The compiler also checks that, once the card column has been parsed, only the module
src/matching/card can read the number.

### What's only tested
- **Crashes.** Acknowledged batches and pairings survive, whole and once, and reopening the ledger
  rebuilds it as it was. The tests simulate kills, power cuts, failing disks and overlapping
  commands, and kill the built program as it works through 400,000 records.
- **Lost entries.** An empty journal isn't taken for a new ledger while its folder shows that it had
  entries. The tests remove, empty, cut and zero its files in every combination, and run each
  command.
- **Input.** Options, files and dates are read correctly, and each command saves the change that
  they call for. Importing any beginning of a batch file, and then all of it, leaves the same
  records as importing it once. The tests cut files at every byte. Apart from the limit for a quote
  in the header, stray quotes can't hide a row in a cell. The tests put two in every pair of cells
  of a file of three rows.
- **Results.** `report` has a row for every clearing, with the right dates and reason. `due` prints
  the right rows of its list, with and without `--all`. The wording and layout are right, including
  all that `explain` says. Pairings, verdicts and what's due are also compared with a plain model,
  over generated histories.
- **JSON.** `--json` gives the CSV's rows, in order, each line is a valid JSON object, and values
  read back as they were imported. The tests compare the two formats over generated histories, and
  read every Unicode character back with Python's parser.
- **Where cards are sought.** Every value in a result, JSON included, is checked for all the
  ledger's cards, in any script's digits, and the usual forms are those in the table above. Every
  message is checked too, except those that Stet's runtime prints itself. The tests give each
  command paths with cards in them, typed or behind a link, and see that none of those shows one.
  They leave out the three rare cases under [Limits](#card-numbers).
- **Privacy.** A new ledger's folder is private, `calendar` warns of one that isn't, and a
  fingerprint is the card's SHA-256.
