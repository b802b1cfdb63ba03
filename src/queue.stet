// Gives commands their turns in order of arrival. The flock on the file of pages is what keeps them
// apart, but it goes to whoever tries first. So a command only tries once nobody is ahead of it.
//
// While it waits, it holds a *mark*: a shared lock on one byte of the folder, at an offset that
// says how long ago it arrived. That takes no permission to write, stores nothing, and ends with
// the process. A suspended process keeps its locks, so each mark is only good for one *period* of
// the clock. A waiter keeps marking the present period and the next, and only looks at the present.
import io
import system

pub type Access = reading | changing

// A suspended command keeps its place for between one period and two.
const period_ms = 3000
const notice_time = 10s

// A reading of the monotonic clock, which all of a machine's processes share.
type Milliseconds = Int where 0 <= it <= (1 << 53) / 1000
type Period = Int where 0 <= it < 3 << 30

// Each period has a lane of offsets for queries, and one for changes. A lane has an offset for each
// millisecond of six days. Those that have waited for longer share its last one.
const lane_size = 1 << 29
const period_size = 2 * lane_size

data Waiter { access: Access, arrived: Milliseconds }

// The offsets from `start` up to `end`, which is left out.
data Stretch { start: Int, end: Int }

fn now() -> Milliseconds { Clock.monotonic_micros() / 1000 }

fn period_of(time: Milliseconds) -> Period { time / period_ms }

fn periods(from: Period, before: Period) -> Stretch {
  Stretch { start: from * period_size, end: before * period_size }
}

fn lane(period: Period, access: Access) -> Stretch {
  start = period * period_size + Int(access) * lane_size
  Stretch { start, end: start + lane_size }
}

// Returns how long it will have waited at the end of a period.
fn Waiter.age(self, period: Period) -> Int { (period + 1) * period_ms - @arrived }

fn Waiter.mark(self, period: Period) -> Int {
  lane(period, @access).start + min(@age(period), lane_size - 1)
}

// Returns where to look for those with this access that have to go first.
fn Waiter.ahead(self, period: Period, access: Access) -> Stretch? {
  if @access is :reading and access is :reading { return none }
  whole = lane(period, access)
  start = whole.start + @age(period) + 1
  if start < whole.end { Stretch { ..whole, start } } else { none }
}

spec fn Waiter.waits_for(self, present: Period, other: Waiter, marked: Period) -> Bool {
  Access.all.any(access => {
    @ahead(present, access) is some(ahead) and ahead.start <= other.mark(marked) < ahead.end
  })
}

// A command waits for just those that arrived before it, unless both are queries.
claim every one: Waiter, other: Waiter, present: Period {
  if 0 < one.age(present) < lane_size - 1 and 0 < other.age(present) {
    one.waits_for(present, other, present)
      == (other.arrived < one.arrived and (one.access is :changing or other.access is :changing))
  }
}

// However long they've waited, nobody is held up by a later command, or by a mark that has run out.
claim every one: Waiter, other: Waiter, present: Period, marked: Period {
  if 0 < one.age(present) and 0 < other.age(marked) and one.waits_for(present, other, marked) {
    other.arrived < one.arrived and marked == present
  }
}

// Returns once the file is locked. Readers share a turn.
pub fn take_turn(folder: io.Folder, file: io.File, access: Access) {
  claim before io.File.lock(_, _, _) { last Waiter.is_next returned true }

  waiter = Waiter { access, arrived: now() }
  var period = period_of(waiter.arrived), has_said = false
  waiter.put_marks(folder, period)
  while not (waiter.is_next(folder, period) and try_lock(file, access)) {
    waited = 1ms * (now() - waiter.arrived)
    if waited >= notice_time and not has_said {
      Log.line("stories: still waiting for a turn at {file.name}")
      has_said = true
    }

    if Timer.sleep(pause_after(waited)) is not :woke { fail file.error(:canceled) }
    present = period_of(now())
    if present > period {
      waiter.put_marks(folder, present)
      set_lock(folder, periods(period, present), :unlock)
      period = present
    }
  }

  set_lock(folder, periods(period, period + 2), :unlock)
}

// The store stands idle for part of a pause between turns, so pauses have to be short. They grow a
// little, so that a crowd doesn't take the processor from a long batch that it's waiting for.
fn pause_after(waited: Duration) -> Duration { min(1ms + waited / 400, 10ms) }

fn Waiter.put_marks(self, folder: io.Folder, present: Period) {
  for period in present..=present + 1 {
    set_lock(folder, Stretch { start: @mark(period), end: @mark(period) + 1 }, :shared)
  }
}

fn Waiter.is_next(self, folder: io.Folder, period: Period) -> Bool {
  for access in Access.all {
    if @ahead(period, access) is some(ahead) and has_mark(folder, ahead) { return false }
  }

  // If the period has just ended, those ahead may have taken their marks out of it.
  period_of(now()) == period
}

fn try_lock(file: io.File, access: Access) -> Bool {
  file.lock(0s, shared: access is :reading) catch io.Error { reason: :busy, .. } { return false }
  true
}

fn set_lock(folder: io.Folder, stretch: Stretch, mode: system.Lock) {
  if Disk.lock(folder.handle, stretch.start, stretch.end - stretch.start, mode) is :failed(reason) {
    fail folder.error("", reason)
  }
}

fn has_mark(folder: io.Folder, stretch: Stretch) -> Bool {
  match Disk.is_locked(folder.handle, stretch.start, stretch.end - stretch.start) {
    :locked => true
    :unlocked => false
    :failed(reason) => fail folder.error("", reason)
  }
}
