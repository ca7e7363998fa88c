// Gives up on work that takes too much processor time or memory.
//
// The work stays on the main thread, while a second one watches what it has used. `tasks.isolated`
// has limits of its own, but it prints a trace when one is passed, and work that can be stopped
// runs about 5% slower.
import cores
import runtime
import tasks
import unix

// A limit of 0 is lifted.
pub type Limit = Int where 0 <= it <= 1_000_000

pub data Budget { seconds: Limit, megabytes: Limit }

const megabyte = 1 << 20

// The limit that was passed.
pub type Overrun = time(Limit) | memory(Limit)

// The time that the process has used so far, and the memory that it holds now.
port Meter {
  processor_time() readonly -> Duration
  bytes_held() readonly -> Int
}

default Meter = ProcessMeter {}

type ProcessMeter {}

ProcessMeter is Meter {
  fn processor_time(self) -> Duration {
    :ok(user, kernel, _) = unix.Process.resource_usage() else panic("a process can read its usage")
    1us * (user + kernel)
  }

  fn bytes_held(self) -> Int {
    runtime.read(:memory) else panic("a native program counts its memory")
  }
}

const check_interval = 10ms

// The work's result leaves its core as a failure, because that's what cancels the watch.
data Finished<R> { outcome: R }

// Returns the work's result, or fails with its failure, once the watch has ended. If a limit is
// passed first, `give_up` has to end the program. Only main's own task can call this.
pub fn Budget.spend_on<R: Copy + Owned, E: Copy>(
  self,
  give_up: concurrent fn(Overrun) -> never,
  work: pure fn() -> R fails E,
) -> R {
  cores.each(2, core => {
    if core == 0 { fail Finished { outcome: work() } }
    if @watch() is some(overrun) { give_up(overrun) }
  }) catch Finished(finished) {
    return finished.outcome
  }

  panic("the work's core always ends in a failure")
}

// Waits until a limit is passed. Returns none if it's canceled first.
fn Budget.watch(self) -> Overrun? {
  start = Meter.processor_time()
  while tasks.sleep(check_interval) is :woke {
    spent = Meter.processor_time() - start
    if @overrun(spent, Meter.bytes_held()) is some(overrun) { return overrun }
  }

  none
}

fn Budget.overrun(self, time: Duration, bytes: Int) -> Overrun? {
  // It only names a limit that's in force and has been passed.
  claim if result is some(:time(limit)) { 0 < limit == @seconds and time > 1s * limit }
  claim if result is some(:memory(limit)) { 0 < limit == @megabytes and bytes > limit * 1_048_576 }

  // Work only goes on past a limit that's lifted, whatever the other limit is.
  claim if result is none { @seconds == 0 or time <= 1s * @seconds }
  claim if result is none { @megabytes == 0 or bytes <= @megabytes * 1_048_576 }

  if @seconds > 0 and time > 1s * @seconds { return :time(@seconds) }
  if @megabytes > 0 and bytes > @megabytes * megabyte { return :memory(@megabytes) }
  none
}
