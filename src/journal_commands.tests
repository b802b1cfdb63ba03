// What commands say about a journal that they can't use. journal.tests has the engine's side.
import server/scenarios { read_file_bytes, run_command, write_file }
import ./crash_commands { leave_in_journal }
import ./main { failure, stored_pages, succeed, with_no_store, with_store }
import ./page

test "a damaged journal, or a format from a later version, stops every command" with scenarios {
  command = each("db top", "db show 1", "db vote 1 1", "db check")
  with_store(() => {
    write_file("db/pages", page.seal(0, :header, [4]))
    expect run_command(command)
      == failure(2, "the store has format 4, which this version can't read")
    write_file("db/journal", "not pages")
    expect run_command(command) == failure(4, "the journal is damaged")
  })
}

test "a damaged journal is reported even if the header is damaged too" with scenarios {
  with_no_store(() => {
    write_file("db/pages", "not a header\n")
    write_file("db/journal", "not a journal\n")
    for command in ["db vote 1 1", "db top"] {
      expect run_command(command) == failure(4, "the journal is damaged")
    }
  })
}

test "init is refused beside a journal, whatever it holds" with scenarios {
  with_no_store(() => {
    write_file("db/journal", "left behind\n")
    expect run_command("db init") == failure(1, "db already has a store")
  })
}

test "a journal isn't used with pages that were restored from a backup" with scenarios {
  with_store(() => {
    backup = stored_pages()
    succeed("db add 6 0 0")
    leave_in_journal("db vote 1 1")
    write_file("db/pages", backup)
    for command in ["db vote 1 1", "db top -n 1", "db show 1", "db check"] {
      outcome = run_command(command)
      expect stored_pages() == backup
      expect outcome == failure(4, "the journal and the file of pages don't belong together")
    }
  })
}

test "another store's journal isn't believed beside a damaged header" with scenarios {
  with_no_store(() => {
    for command in ["first init", "first add 1 1 10", "db init", "db add 2 2 20"] {
      succeed(command)
    }

    leave_in_journal("first vote 1 1")
    foreign = read_file_bytes("first/journal") else panic("the vote left no journal")
    var pages = stored_pages()
    pages[100] ^= 1
    write_file("db/journal", foreign)
    write_file("db/pages", pages)
    for command in ["db top", "db vote 2 1"] {
      expect run_command(command)
        == failure(4, "the journal and the file of pages don't belong together")
      expect stored_pages() == pages and read_file_bytes("db/journal") == foreign
    }
  })
}
