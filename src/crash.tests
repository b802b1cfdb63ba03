// A power cut or a failing disk at each step of a commit. crash_commands.tests does the same to
// whole commands, and test/kill.sh kills real ones.
import io
import system { FakeDisk }
import ./helpers { story_at }
import ./journal { Unconfirmed, leave_a_journal }
import ./pager { add_one_and_append, start_with_two_pages, stored_values }
import ./store { Change, everything }
import ./story { Story }

with Fs, Disk, FileInfo, FileControl = FakeDisk.new()

test "a power cut at any step leaves the old pages or the new ones" {
  start_with_two_pages()
  Disk.garbles_torn_writes = each(false, true)
  Disk.power_loss_after = each(0..16)
  is_confirmed = {
    _ = add_one_and_append(30)
    true
  } catch _ {
    false
  }

  Disk.restart(each(0..8))

  survived = stored_values()
  expect survived == [12, 21, 30] or (survived == [11, 20] and not is_confirmed)
  expect add_one_and_append(40) is none
  expect stored_values() == survived.map(value => value + 1) + [40]
}

test "a power cut in the change after an unfinished one loses neither" {
  leave_a_journal()
  Disk.garbles_torn_writes = each(false, true)
  Disk.power_loss_after = each(0..24)
  _ = add_one_and_append(30) catch _ {}
  Disk.restart(each(0..8))
  expect stored_values() == [11, 77] or stored_values() == [12, 78, 30]
}

fn stories_if_created() -> List<Story>? {
  some(everything()) catch pager.Refusal.no_store { none }
}

test "whichever write or sync fails, a call fails with a disk error just if it changed nothing" {
  steps: List<Change?> = [none, :add(story_at(1, 1, 1)), :vote(1, 1)]
  (failing_step, failing_change) = (each(0..steps.size), each(0..16))
  for at, step in steps[..=failing_step] {
    before = stories_if_created()
    if at == failing_step { Fs.failing_changes = [failing_change] }
    is_made = {
      if step is some(change) { _ = store.apply("db", [change]) } else { store.create("db", 3) }
      true
    } catch failure {
      match failure {
        Unconfirmed(_) => true
        io.Error(_) => false
        else => fail failure
      }
    }

    Fs.failing_changes = []
    expect is_made == (stories_if_created() != before)
  }
}
