// What commands say about a damaged page. damage.tests has the engine's side.
import server/scenarios { CommandResult, run_command, write_file }
import ./helpers { page_in, put_page }
import ./main { failure, listed, stored_pages, succeed, with_no_store, with_store }

test "a damaged page is reported, and no part of an answer is printed" with scenarios {
  with_store(() => {
    var pages = stored_pages()
    var damaged = page_in(pages, 3)
    damaged[40] ^= 1
    put_page(edit pages, 3, damaged)
    write_file("db/pages", pages)
    expect run_command("db top") == failure(4, "page 3 is damaged: its checksum is wrong")
    expect run_command("db vote 5 1") == failure(4, "page 3 is damaged: its checksum is wrong")
    expect run_command("db check") == failure(4, "page 3 is damaged: its checksum is wrong")
    expect listed("-n 3") == "1 2 3"
  })
}

test "a vote that the disk lost is reported, and the old score isn't printed" with scenarios {
  with_no_store(() => {
    succeed("db init --per-page 3")
    batch = List.filled_by(6, at => "add {at + 1} {at + 1} {90 - 10 * at}\n").join("")
    expect run_command("db apply", input: batch) == CommandResult {}
    before = stored_pages()
    succeed("db vote 6 15")
    var pages = stored_pages()
    put_page(edit pages, 3, page_in(before, 3))
    write_file("db/pages", pages)

    message = "page 3 is damaged: it and the page that leads to it are from different changes"
    for command in ["db top", "db show 6", "db vote 6 1", "db check"] {
      expect run_command(command) == failure(4, message)
    }
  })
}
