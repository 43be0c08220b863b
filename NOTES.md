# Notes

## Rules that must always hold
1. Adding a holiday never increases the number of settlement days between two dates.
2. A clearing is downgraded exactly when that count exceeds the window, and no reversal lies between
   its authorization and its presentment.
3. Each clearing pairs with at most one authorization, and each authorization with at most one
   clearing. The two are always of the same transaction.
4. Whatever crashes and whatever is run again, every batch that was acknowledged is there in full,
   no batch is there in part, and no pairing is lost or doubled. After a crash, running the command
   again works.
5. No result shows a card that the ledger has, or another that's written in whole groups of digits
   and has one of the usual forms that README.md lists. No message shows a card of any form, even
   one in a path that was typed or reached through a link. The only exceptions are those under
   README.md's Limits, such as the three rare paths that the runtime prints. This rule outranks
   reading a value back from JSON.
6. In a result, an id, a reference or a name that holds neither kind of card keeps all its digits.
7. Importing any beginning of a good batch file, and then all of it, leaves the same records as
   importing all of it once.
8. A batch that's accepted has lost no row inside another row's cell, except that a quote in the
   header can swallow a file of one or two rows.
9. While its network's terms stay the same and no reversal lies between them, a clearing that pairs
   with an authorization that `due` listed is qualified exactly when it's dated on or before that
   row's `last_day`.
10. `due --all` lists every unpaired authorization exactly once.
11. Expiry never costs a clearing its pairing: a run of `pair` pairs the same clearings as it would
    with no expiry, and moves no earlier pairing.
12. With `--json`, a command gives the same rows as without it, in the same order, with the same
    dates, counts, verdicts and states. Each line is one valid JSON object, whatever was imported.
13. No command answers from a journal that has lost all its entries, or starts afresh in a folder
    that shows it had some.

## Other rules
- Records with the same date and time count in the order they were imported, except that clearings
  come after the others. So a reversal at the very time of presentment lies between authorization
  and presentment.
- Times count to the millisecond, and finer digits are dropped.
- Networks, references and ids are compared exactly, apart from the spaces around them.
- A card must have 12 to 19 digits and a correct Luhn check digit, which also catches swapped
  columns. Spaces and dashes in it are ignored.
- Amounts play no part in pairing. A batch's other columns are ignored, and aren't saved. But all of
  the file must be UTF-8, and no two columns may have the same name.
- A batch whose last line doesn't end is refused for that before anything else in it is checked,
  even if it's empty or isn't UTF-8.
- In the rule for stray quotes, a line break is a LF or a CR, and a cell is judged before the spaces
  around it are dropped.
- An id that appears twice in a file refuses the batch, even if the two rows are the same.
- A batch with no new records isn't listed by `status`.
- `--expiry` reads its number as `--window` does, so `+7` and `007` are 7. One that's too large for
  a signed 64-bit integer exits 2.
- A folder whose path is refused for having a card in it can still be used from inside it, as `.`.
- A link inside the ledger's folder can't lead out of it, and the ledger's path can't be a link to a
  folder that the link is in. Where the path has 12 or more digits, that goes even for a link to a
  batch or a calendar that leaves the folder and comes back.
- In CSV, `report` and `due` put a ' before a cell that a spreadsheet would run as a formula or
  change as a number. They go by the value as it was before any card in it was starred.
- Without `--json`, a control character in a value is printed as U+FFFD. So is a line break, except
  in `report` and `due`, which quote the cell. `--json` escapes all such characters. They include
  DEL, U+0080 to U+009F, the line and paragraph separators, and marks that change the direction of
  text.
- With `--json`, cards are sought in a value as it reads back, so the letters and digits of an
  escape neither split a card nor make one up.
- In a value that has a card starred, digits of other scripts that are left are printed as ASCII.
- Commands on one ledger wait for each other. Even those that only read need to write in its folder,
  and after a crash or a failed write they need room there for a copy of the journal.
- A damaged journal stops every command. But damage to the last entry, if the last command
  crashed, looks like the crash itself, so that entry is dropped with a message.
- What shows that an empty journal once had entries is `journal.end`, even if it's empty too, or
  `journal.torn` beside two files that are empty or missing.
