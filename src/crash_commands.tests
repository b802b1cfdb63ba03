// A kill, a power cut or a failing disk during a command. crash.tests has the engine's side.
import server/scenarios { check_all_or_nothing, run_command, set_disk_fault }
import ./main {
  listed, succeed, whole_state, with_deep_store, with_hidden, with_no_store, with_store,
}

// A vote syncs its journal, then the folder, and then the pages.
table FailedSync | good_syncs: Int | exit_code: Int | message: Str                                       | ranking: Str {
  of_journal     | 0               | 3              | "db/journal"                                       | "1 2 3 4 5"
  of_folder      | 1               | 5              | "the change was made, but a power cut may undo it" | "1 2 3 5 4"
  of_pages       | 2               | 0              | "the change is saved, but only in the journal so far" | "1 2 3 5 4"
}

// Runs a vote whose last sync fails, so that its journal stays.
pub fn leave_in_journal(vote: Str) {
  set_disk_fault(:error_after(FailedSync.of_pages.good_syncs))
  expect run_command(vote).exit_code == 0
  set_disk_fault(:ok)
}

test "when the disk fails, the exit code says whether the vote counted" with scenarios {
  sync = each(FailedSync.all)
  with_store(() => {
    set_disk_fault(:error_after(sync.good_syncs))
    outcome = run_command("db vote 5 1")
    set_disk_fault(:ok)
    expect outcome.exit_code == sync.exit_code and outcome.stderr.contains(sync.message)
    expect listed("") == sync.ranking

    // The next change makes this one durable too.
    succeed("db vote 1 1")
    scenarios.power_loss()
    expect listed("") == sync.ranking
  })
}

test "an init whose last sync fails doesn't say that it made no store" with scenarios {
  with_no_store(() => {
    set_disk_fault(:error_after(2))
    outcome = run_command("db init")
    set_disk_fault(:ok)
    expect run_command("db check").exit_code == 0
    expect outcome.exit_code == 5
  })
}

test "whatever fails during a promotion, no story is dropped or duplicated" with scenarios {
  with_deep_store(() => check_all_or_nothing("db vote 20 100", reads: whole_state))
}

test "whatever fails while a gap is refilled, no story is dropped or duplicated" with scenarios {
  with_deep_store(() => check_all_or_nothing("db score 1 0", reads: whole_state))
}

test "whatever fails in a batch that rebuilds the tree, it's made whole or not at all"
    with scenarios {
  batch = List.filled_by(12, at => "add {at + 21} {at + 21} {8 * at}\nvote {at + 1} -9\n").join("")
  with_deep_store(() => check_all_or_nothing("db apply", input: batch, reads: whole_state))
}

test "whatever fails as the first story is hidden, it's in just one tree" with scenarios {
  with_deep_store(() => check_all_or_nothing("db hide 1", reads: with_hidden))
}

test "whatever fails in a change to a hidden story, it's made whole or not at all" with scenarios {
  set_time_limit(120s)
  command = each("db unhide 1", "db remove 1", "db vote 1 5")
  with_deep_store(() => {
    succeed("db hide 1")
    check_all_or_nothing(command, reads: with_hidden)
  })
}

test "whatever fails in a batch that rebuilds the hidden tree and merges the index, it's whole"
    with scenarios {
  set_time_limit(120s)
  batch = List.filled_by(9, at => "hide {at + 1}\nremove {at + 10}\n").join("")
  with_deep_store(() => check_all_or_nothing("db apply", input: batch, reads: with_hidden))
}

test "whatever fails as a put moves a story in time, it's there just once" with scenarios {
  set_time_limit(120s)
  is_hidden = each(false, true)
  with_deep_store(() => {
    if is_hidden { succeed("db hide 1") }
    check_all_or_nothing("db put 1 30 85", reads: with_hidden)
  })
}

test "whatever fails during init, there's an empty store or none" with scenarios {
  with_no_store(() => check_all_or_nothing("db init", reads: whole_state))
}
