// Opening a journal that's damaged, emptied or written by another version.
import bytes
import json
import server/scenarios { read_file_bytes, remove_file, run_command, write_file }
import server/wal
import /src/matching/book { Pairing }
import /src/matching/record { Record }
import /src/matching/samples { sample, transaction }
import /src/storage/ledger { Batch, Entry }
import ./helpers {
  all_commands, commands_that_need_a_ledger, failure, no_ledger, output_of, with_batches,
  with_ledger,
}

test "a journal that's damaged or cut short is refused, and not read in part" with scenarios {
  with_batches(() => {
    var journal = read_file_bytes("books/journal.0") else panic("there's a journal")
    at = journal.find_bytes("order-5") else panic("the last batch is in it")
    if each(true, false) { journal[at] = 'x' } else { journal.truncate(at) }
    write_file("books/journal.0", journal)
    result = run_command("status books")
    expect (result.exit_code, result.stdout[..]) == (3, "")
  })
}

const damaged = "the journal is damaged. Keep its files unchanged, and restore a backup"

test "a journal that's been emptied isn't taken for a new ledger" with scenarios {
  with_batches(() => {
    for name in ["books/journal.0", "books/journal.1"] {
      if each(true, false) { write_file(name, "") } else { remove_file(name) }
    }

    expect run_command("due books 2027-01-21 --json") == failure(3, damaged)
    expect run_command("calendar books visa holidays --window 2") == failure(3, damaged)
  })
}

type Loss = nothing | file | contents | all_but_a_scrap | all_but_the_header | zeroed

fn lose(name: Str, loss: Loss) {
  contents = read_file_bytes(name) else panic("the journal has this file")
  match loss {
    :nothing => {}
    :file => remove_file(name)
    :contents => write_file(name, "")
    :all_but_a_scrap => write_file(name, contents.first_items(5))
    :all_but_the_header => write_file(name, contents.first_items(15))
    :zeroed => write_file(name, List.filled(contents.size, u8(0)))
  }
}

fn journal_files() -> List<List<u8>?> {
  ["0", "1", "end", "torn"].map(ending => read_file_bytes("books/journal.{ending}"))
}

fn append_to_journal(saved: [u8]) {
  var log = wal.open_blocking("books", "journal", _ => true)
  log.append(saved)
}

// The entries are in one of the journal's two files, and move to the other after a crash.
test "whatever the journal loses, a command has all its entries or changes nothing" with scenarios {
  (from_entries, from_spare, from_end) =
    (each(Loss.all), each(Loss.all), each(Loss.nothing, Loss.contents))
  has_crashed = each(false, true)
  with_batches(() => {
    if has_crashed { append_to_journal(bytes.encode(Entry.pairings([]))) }
    status = output_of("status books")
    lose(if has_crashed { "books/journal.1" } else { "books/journal.0" }, from_entries)
    lose(if has_crashed { "books/journal.0" } else { "books/journal.1" }, from_spare)
    lose("books/journal.end", from_end)
    if from_entries is :nothing {
      expect run_command("status books").stdout == status
      return
    }

    files = journal_files()
    for command in all_commands {
      result = run_command(command.replace("LEDGER", "books"))
      expect (result.exit_code, result.stdout[..]) == (3, "")
      expect result.stderr.ends_with("clearing: {damaged}\n") and journal_files() == files
    }
  })
}

test "a journal that's cut short gets advice, and other damage doesn't" with scenarios {
  with_batches(() => {
    lose("books/journal.0", :all_but_the_header)
    [advice, _] = run_command("status books").stderr.lines() else panic("not two lines")
    expect advice.contains("is cut short") and advice.contains("remove journal.end")
    lose("books/journal.0", :all_but_a_scrap)
    expect run_command("status books") == failure(3, damaged)
  })
}

test "a torn entry that was set aside shows that an empty journal is damaged" with scenarios {
  with_batches(() => {
    for name in ["journal.0", "journal.1"] { lose("books/{name}", each(Loss.file, Loss.contents)) }
    remove_file("books/journal.end")
    write_file("books/journal.torn", "part of an entry")
    expect run_command("calendar books visa holidays --window 2") == failure(3, damaged)
  })
}

test "with no sign of an entry there's no ledger, until a calendar starts one" with scenarios {
  with_ledger(() => {
    status = output_of("status books")
    (first, second) = each(
      (Loss.file, Loss.file),
      (Loss.contents, Loss.file),
      (Loss.contents, Loss.contents),
      (Loss.all_but_the_header, Loss.contents),
      (Loss.all_but_the_header, Loss.nothing),
    )

    lose("books/journal.0", first)
    lose("books/journal.1", second)
    remove_file("books/journal.end")
    files = journal_files()
    for command in commands_that_need_a_ledger {
      expect run_command(command.replace("LEDGER", "books")) == failure(3, no_ledger)
      expect journal_files() == files
    }

    expect run_command("calendar books visa holidays --window 2").exit_code == 0
    expect output_of("status books") == status
  })
}

test "two empty files are no ledger, even by a path that ends in /." with scenarios {
  with_ledger(() => {
    for name in ["blank/journal.0", "blank/journal.1"] { write_file(name, "") }
    expect run_command("due blank/. 2027-01-22") == failure(3, no_ledger)
  })
}

// A later version of the program might write such an entry.
test "an intact entry that can't be read or applied is refused, and not skipped" with scenarios {
  bad_pairings = Entry.pairings([Pairing { clearing: 0, authorization: 0 }])
  saved = if each(true, false) { bytes.encode(bad_pairings) } else { copy "nonsense".bytes }
  with_batches(() => {
    append_to_journal(saved)
    result = run_command("status books")
    expect (result.exit_code, result.stdout[..]) == (3, "")
  })
}

test "a ledger opens even if it has a value that a batch is refused for" with scenarios {
  reference = "order-2,2027-01-20,18:00:00\nclearing,c3,visa,,order-3"
  clearing = Record {
    ..sample(:clearing, "c2", 20),
    transaction: transaction(reference: reference),
  }

  with_ledger(() => {
    append_to_journal(bytes.encode(Entry.batch(Batch { name: "old", records: [clearing] })))
    expect json.parse(output_of("report books --json")).at("reference").text() == reference
  })
}
