# Reviews

## 2027-01-07, at 240b8d1

One small bug, in hiding cards. I found no wrong pairing or verdict, lost data, panic or slow case.

### What I tried, on the built program
- 300 random histories of calendars, batches and `pair`, with many ties, expiries, and dates in the
  years 1 to 9999. `report`, `due` and `explain`'s verdicts agreed with a model written in Python,
  and JSON with CSV.
- 200 imports and pairings ended by SIGKILL, SIGTERM, SIGINT or SIGHUP at random times, a limit on
  file size, twelve commands at once, and the folder swapped during an import.
- The journal's files flipped, cut or zeroed at every third byte, or removed: when closed, after a
  kill, and after recovery. Each was refused, or lost only an entry that wasn't acknowledged. Also
  links, a ledger inside another, and someone else's `journal.0`.
- Odd values and times, byte-order marks, pipes, joined files, and names that aren't UTF-8. Cards in
  arguments, paths, track data and other scripts.
- Eight million records in one batch (9 s, 4.7 GB), and a million in one transaction with 5,000
  holidays (no command over 3 s).

### Bugs
1. **`calendar` prints a card that's in the ledger's path, if other digits touch it.** Here the
   folder's name is a card and its expiry date, and the ledger has that card.

       $ mkdir -m 755 case-41111111111111112712
       $ clearing calendar case-41111111111111112712 visa examples/holidays.txt --window 2
       $ clearing import case-41111111111111112712 examples/batch.csv
       $ clearing calendar case-41111111111111112712 visa examples/holidays.txt --window 2

   The path should be refused or starred. SPEC.md says that card numbers are never printed in any
   log, NOTES.md's rule 6 that no message shows one, and README.md that a message loses every number
   of 12 or more digits. Its limits excuse touching digits only for a card that the ledger doesn't
   have. But both runs of `calendar` exit 0, and print this on standard error:

       The folder "case-41111111111111112712" should be private, but it's open to other users. …

   Other messages show that path as `case-********************`. The folders
   `202701074111111111111111` and `4111x1111x1111x1111` are printed in full too.

### For the owner to decide
These follow the rules as they're written, but each could hurt a user. I saw each one, with a window
of 2. In 1 to 5, the records are of one transaction, in 2027.

1. **A reversal can excuse any delay.** Authorized on 4 January, reversed on the 5th and presented
   on 29 December is `qualified`, after 256 settlement days.
2. **Re-authorizing just before the reversal stops the clock for good.** Authorized on 4 January,
   re-authorized on the 5th at 09:00:00, the first reversed at 09:00:05, and presented on the 29th
   is `qualified`, and `due` lists neither authorization without `--all`. So is a tie with the
   re-authorization's row first. With the reversal first, it's `downgraded`.
3. **Running `pair` early changes a verdict.** If the reversal and then the re-authorization of the
   5th arrive after `pair`, that clearing turns from `downgraded` to `qualified`, and the
   re-authorization stays in `due` as `overdue`. Nothing can undo a pairing, or correct a record.
4. **A monthly charge can pair with the wrong month.** Take authorizations on 4 January and 4
   February. With no expiry, a clearing on 5 February takes January's and is downgraded, and
   January's own clearing is left unpaired if it's imported after `pair`. With `--expiry 7`, if
   January's is presented late on 4 February, it's `qualified`, and February's is `downgraded`.
5. **A new window changes old verdicts.** Loading a calendar with `--window 5` turned a downgrade
   into `qualified`, with no warning. A window has no date from which it applies.
6. **The journal gives cards away to anyone who can read it.** Given a card's first six and last
   four digits, a few lines of Python found the rest from its fingerprint in 7 s. A card that's
   typed as a reference is there in plain text.
7. **Some cards in references are printed.** `55555555555544442712` (a card and its expiry date) and
   the 12-digit `675964982648` are, if the ledger doesn't have those cards.
   `4111%201111%201111%201111` is, even if it does.
8. **Some ordinary references are starred,** such as `9000000000000019`, even with `--json`, so
   those rows won't join. This is NOTES.md's open question.
9. **A stray quote in an ignored column can swallow rows.** Of four rows whose `note` cells are `"`,
   `ok`, `"` and `ok`, two are imported, with exit code 0. It's valid CSV, with rows 2 and 3 inside
   one cell. Like a file that's cut between rows, only the count shows it.
