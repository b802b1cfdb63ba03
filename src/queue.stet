// Gives commands their turns in order of arrival. The flock on the file of pages is what keeps them
// apart, but it goes to whoever tries first. So a command only tries once nobody is ahead of it.
//
// While it waits, it holds a *mark*: a shared lock on one byte of the folder, at an offset that
// says when it arrived. That takes no permission to write, stores nothing, and ends with the
// process.
import io
import system { FsError }
import tasks

pub type Access = reading | changing

const notice_time = 10s

// A reading of the monotonic clock, which all of a machine's processes share.
type Micros = Int where 0 <= it <= 1 << 53

// Queries put their marks in one lane, and changes in another.
const lane_size = 1 << 54

data Waiter { access: Access, arrived: Micros }

// The offsets from `start` up to `end`, which is left out.
data Stretch { start: Int, end: Int }

fn Waiter.mark(self) -> Int { Int(@access) * lane_size + lane_size - 2 - @arrived }

// Returns where the marks are of those in one lane that arrived earlier.
fn Waiter.ahead(self, lane: Access) -> Stretch {
  Stretch { start: Waiter { ..self, access: lane }.mark() + 1, end: (Int(lane) + 1) * lane_size }
}

fn can_share(first: Access, second: Access) -> Bool { first is :reading and second is :reading }

spec fn Waiter.waits_for(self, other: Waiter) -> Bool {
  ahead = @ahead(other.access)
  not can_share(@access, other.access) and ahead.start <= other.mark() < ahead.end
}

// A command waits for just those that arrived before it, unless both are queries.
claim every one: Waiter, other: Waiter {
  one.waits_for(other)
    == (other.arrived < one.arrived and (one.access is :changing or other.access is :changing))
}

// Returns once the file is locked. Readers share a turn.
pub fn take_turn(folder: io.Folder, file: io.File, access: Access) {
  waiter = Waiter { access, arrived: Clock.monotonic_micros() }
  set_lock(folder, Stretch { start: waiter.mark(), end: waiter.mark() + 1 }, :shared)
  var has_said = false
  while not (waiter.is_next(folder) and try_lock(file, access)) {
    waited = 1us * (Clock.monotonic_micros() - waiter.arrived)
    if waited >= notice_time and not has_said {
      Log.line("stories: still waiting for a turn at {file.name}")
      has_said = true
    }

    if tasks.sleep(pause_after(waited)) is not :woke { fail file.error(:canceled) }
  }

  set_lock(folder, Stretch { start: 0, end: 2 * lane_size }, :unlock)
}

// The store stands idle for part of a pause between turns, so pauses have to be short. They grow a
// little, so that a crowd doesn't take the processor from a long batch that it's waiting for.
fn pause_after(waited: Duration) -> Duration { min(1ms + waited / 400, 10ms) }

fn Waiter.is_next(self, folder: io.Folder) -> Bool {
  Access.all.all(lane => can_share(@access, lane) or not has_mark(folder, @ahead(lane)))
}

fn try_lock(file: io.File, access: Access) -> Bool {
  file.lock(0s, shared: access is :reading) catch io.Error { reason: :busy, .. } { return false }
  true
}

fn set_lock(folder: io.Folder, stretch: Stretch, mode: system.Lock) {
  if Disk.lock(folder.handle, stretch.start, stretch.end - stretch.start, mode) is :failed(reason) {
    fail folder.error("", reason)
  }
}

fn has_mark(folder: io.Folder, stretch: Stretch) -> Bool {
  match Disk.is_locked(folder.handle, stretch.start, stretch.end - stretch.start) {
    :locked => true
    :unlocked => false
    :failed(reason) => fail folder.error("", reason)
  }
}
