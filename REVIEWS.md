# Reviews

## 2027-01-07, at 240b8d1

One small bug, in hiding cards. I found no wrong pairing or verdict, lost data, panic or slow case.

### What I tried, on the built program
- 300 random histories of calendars, batches and `pair`, with many ties, expiries, and dates in the
  years 1 to 9999. `report`, `due` and `explain`'s verdicts agreed with a model written in Python,
  and JSON with CSV.
- 200 imports and pairings ended by SIGKILL, SIGTERM, SIGINT or SIGHUP at random times, a limit on
  file size, twelve commands at once, and the folder swapped during an import.
- The journal's files flipped, cut or zeroed at every third byte, or removed: when closed, after a
  kill, and after recovery. Each was refused, or lost only an entry that wasn't acknowledged. Also
  links, a ledger inside another, and someone else's `journal.0`.
- Odd values and times, byte-order marks, pipes, joined files, and names that aren't UTF-8. Cards in
  arguments, paths, track data and other scripts.
- Eight million records in one batch (9 s, 4.7 GB), and a million in one transaction with 5,000
  holidays (no command over 3 s).

### Bugs
1. **`calendar` prints a card that's in the ledger's path, if other digits touch it.** Here the
   folder's name is a card and its expiry date, and the ledger has that card.

       $ mkdir -m 755 case-41111111111111112712
       $ clearing calendar case-41111111111111112712 visa examples/holidays.txt --window 2
       $ clearing import case-41111111111111112712 examples/batch.csv
       $ clearing calendar case-41111111111111112712 visa examples/holidays.txt --window 2

   The path should be refused or starred. SPEC.md says that card numbers are never printed in any
   log, NOTES.md's rule 6 that no message shows one, and README.md that a message loses every number
   of 12 or more digits. Its limits excuse touching digits only for a card that the ledger doesn't
   have. But both runs of `calendar` exit 0, and print this on standard error:

       The folder "case-41111111111111112712" should be private, but it's open to other users. …

   Other messages show that path as `case-********************`. The folders
   `202701074111111111111111` and `4111x1111x1111x1111` are printed in full too.

### For the owner to decide
These follow the rules as they're written, but each could hurt a user. I saw each one, with a window
of 2. In 1 to 5, the records are of one transaction, in 2027.

1. **A reversal can excuse any delay.** Authorized on 4 January, reversed on the 5th and presented
   on 29 December is `qualified`, after 256 settlement days.
2. **Re-authorizing just before the reversal stops the clock for good.** Authorized on 4 January,
   re-authorized on the 5th at 09:00:00, the first reversed at 09:00:05, and presented on the 29th
   is `qualified`, and `due` lists neither authorization without `--all`. So is a tie with the
   re-authorization's row first. With the reversal first, it's `downgraded`.
3. **Running `pair` early changes a verdict.** If the reversal and then the re-authorization of the
   5th arrive after `pair`, that clearing turns from `downgraded` to `qualified`, and the
   re-authorization stays in `due` as `overdue`. Nothing can undo a pairing, or correct a record.
4. **A monthly charge can pair with the wrong month.** Take authorizations on 4 January and 4
   February. With no expiry, a clearing on 5 February takes January's and is downgraded, and
   January's own clearing is left unpaired if it's imported after `pair`. With `--expiry 7`, if
   January's is presented late on 4 February, it's `qualified`, and February's is `downgraded`.
5. **A new window changes old verdicts.** Loading a calendar with `--window 5` turned a downgrade
   into `qualified`, with no warning. A window has no date from which it applies.
6. **The journal gives cards away to anyone who can read it.** Given a card's first six and last
   four digits, a few lines of Python found the rest from its fingerprint in 7 s. A card that's
   typed as a reference is there in plain text.
7. **Some cards in references are printed.** `55555555555544442712` (a card and its expiry date) and
   the 12-digit `675964982648` are, if the ledger doesn't have those cards.
   `4111%201111%201111%201111` is, even if it does.
8. **Some ordinary references are starred,** such as `9000000000000019`, even with `--json`, so
   those rows won't join. This is NOTES.md's open question.
9. **A stray quote in an ignored column can swallow rows.** Of four rows whose `note` cells are `"`,
   `ok`, `"` and `ok`, two are imported, with exit code 0. It's valid CSV, with rows 2 and 3 inside
   one cell. Like a file that's cut between rows, only the count shows it.

## 2027-01-07, a second review, at ce21304

Three bugs, all small or rare. I found no wrong pairing or verdict, and no crash or disk error that
lost an acknowledged batch by itself. The code is the same as in the review above, so its bug is
still open.

### What I tried, on the built program
- 2,800 runs with an I/O error, a full disk or a kill injected by `strace` at one call after
  another, in `calendar`, `import`, `pair` and recovery. Each left the ledger as it was before or
  after the command, and running it again finished the work. Also a sync that takes 35 s.
- 1,075 cuts and zeroed blocks in a journal of 3 MB: when closed, after a kill, and after a second
  kill at each step of recovery. All but two were refused or lost nothing acknowledged (bug 1).
- Ledgers written by three earlier commits, and left by a kill. A backup copied over a newer ledger,
  whole or a file at a time. Closed or full output, a report appended to the journal, and too little
  memory.
- Ledgers reached through links, `.` and `..`. Cards in the working folder's name, the program's
  name and a link's target, and in what's printed during a wait for the lock or on SIGQUIT.
- 49 odd references in CSV and JSON, odd headers and options, a million records with UUIDs for ids
  and 23-digit references (no command over 4 s), a batch of 2.3 GB, 1,500 batches over 50 networks,
  and 36,500 holidays.

### Bugs
1. **A journal that's been emptied is taken for a new ledger, with exit code 0.**

       $ clearing calendar data visa examples/holidays.txt --window 2
       $ clearing import data examples/batch.csv
       $ clearing pair data
       $ truncate -s 0 data/journal.0 data/journal.1
       $ clearing report data

   This should exit 3 and leave the folder alone, as it does if only `journal.0` is emptied.
   NOTES.md says that a damaged journal stops every command, and `journal.end` still shows that this
   one had entries. But `report` prints just its header and exits 0, and `due --json` prints no rows
   and exits 0, so another program would conclude that nothing is due. The first command says
   "journal wasn't in data, so a new empty one was created there" on standard error, and deletes
   `journal.end`. Later ones give no warning.

   Losing `journal.0` alone is enough after two crashes in a row, which can leave `journal.1` empty.
   To see that, run these in place of `pair` and `truncate`:

       $ strace -f -e inject=fdatasync:signal=KILL:when=1 clearing pair data
       $ strace -f -e inject=pwrite64:signal=KILL:when=1 clearing pair data
       $ rm data/journal.0

2. **`calendar` prints a card that's in the target of a link on the way to the ledger.** Unlike in
   the earlier review's bug, the card stands by itself, and isn't on the command line.

       $ mkdir -p -m 755 dispute-4111111111111111/books
       $ ln -s dispute-4111111111111111 current
       $ clearing calendar current/books visa examples/holidays.txt --window 2

   The path should be refused, starred or shown as it was typed, by SPEC.md's last rule and
   NOTES.md's rule 6. But it exits 0, and prints this on standard error, even once the ledger has
   that card:

       The folder "dispute-4111111111111111/books" should be private, but it's open to other users. …

3. **A ledger's path can't end in `/.`.** For the ledger `data`, `clearing status data/.` should
   print its status, as `data/./` and `.` from inside it do. But it exits 3, as does `calendar`:

       clearing: "(an invalid path, such as one with a name that's empty, . or .., or contains a slash)": the path or the operation is invalid

### For the owner to decide
These aren't in the list above, and I saw each one. In 1 to 5 the window is 2, and the year 2027.

1. **A calendar that has run out downgrades without warning.** With only 2026's holidays loaded,
   authorized on 15 January and presented on the 20th is `downgraded`. With 2027's, it's
   `qualified`. Loading an empty file with `--replace`, as from a failed download, does the same,
   and exits 0 with "0 holidays".
2. **A clearing with no real time of day never pairs on its authorization's day.** Authorized on 4
   January at 14:00 and presented that day at `00:00` stays `unpaired`, and `due` later calls the
   authorization `overdue`. The record can't be corrected.
3. **Reversing one of an order's authorizations cancels them all.** Of two authorizations with one
   reference, one is reversed and re-authorized, and then both are cleared. One clearing stays
   `unpaired` for good, and plain `due` lists nothing.
4. **`due` can hide an authorization that could still qualify.** With `--expiry 2`, one from Friday
   15 January is `expired` on the 18th, and so listed only with `--all`. But its `last_day` is the
   20th, and a clearing on that day is `qualified`. Expiry never downgrades.
5. **An invisible character splits a transaction.** A reference that ends in a no-break space
   doesn't pair with the same one without it, though they look alike in `report`.
6. **Starring also hits UUIDs and dated folders.** Of 500,000 random UUIDs used as ids, 272 were
   starred in part, even with `--json`. Of a year's ledgers named like
   `backups/2027-01-06_02-30-00`, 36 were refused as holding a card.
7. **A ledger can outgrow memory, and nothing can be archived.** At README.md's 600 MB for a million
   records, a million a day fill 24 GB in 40 days. Under a memory limit, even `status` stopped with
   a stack trace and exit code 102, which README.md doesn't list. The ledger was unharmed.
8. **The CSV changes values in two ways that NOTES.md doesn't give.** A ' can go inside a cell, so
   `a;=1` is printed as `a;'=1`, and a CR LF inside a cell loses its CR. `--json` keeps both.
