// Gives up on work that takes too much processor time or memory.
//
// The work runs on a helper thread, while a task watches what it has used. `tasks.isolated` has
// limits of its own, but the runtime prints a trace when one of those is passed.
import cores
import runtime
import tasks
import unix

// A limit of 0 is lifted.
pub type Limit = Int where 0 <= it <= 1_000_000

pub data Budget { seconds: Limit, megabytes: Limit }

const megabyte = 1 << 20

// The limit that was passed.
pub type Overrun = time(Limit) | memory(Limit)

// The time that the process has used so far, and the memory that it holds now.
port Meter {
  processor_time() readonly -> Duration
  bytes_held() readonly -> Int
}

default Meter = ProcessMeter {}

type ProcessMeter {}

ProcessMeter is Meter {
  fn processor_time(self) -> Duration {
    :ok(user, kernel, _) = unix.Process.resource_usage() else panic("a process can read its usage")
    1us * (user + kernel)
  }

  fn bytes_held(self) -> Int {
    runtime.read(:memory) else panic("a native program counts its memory")
  }
}

const check_interval = 10ms

// Returns the work's result, or fails with its failure. If a limit is passed first, `give_up` has
// to end the program. Canceling the work would let it finish filling a table of any size.
pub fn Budget.spend_on<R: Copy + Owned, E: Copy>(
  self,
  give_up: concurrent fn(Overrun) -> never,
  work: pure fn() -> R fails E,
) -> R {
  tasks.cancel_when(
    () => compute(work),
    () => {
      if @watch() is some(overrun) { give_up(overrun) }
    },
  )
}

// A panic or a lack of memory ends the program with its usual exit code.
fn compute<R: Copy + Owned, E: Copy>(work: pure fn() -> R fails E) -> R {
  // Without `isolated`, a machine that ran out of memory would give the exit code of a panic.
  finished = tasks.isolated(() => cores.compute(work)) catch tasks.StopReport(stop) {
    if stop.reason is :memory { out_of_memory() }
    panic("the work was stopped")
  }

  finished else panic("nothing cancels the work")
}

// Waits until a limit is passed. Returns none if it's canceled first.
fn Budget.watch(self) -> Overrun? {
  start = Meter.processor_time()
  while tasks.sleep(check_interval) is :woke {
    spent = Meter.processor_time() - start
    if @overrun(spent, Meter.bytes_held()) is some(overrun) { return overrun }
  }

  none
}

fn Budget.overrun(self, time: Duration, bytes: Int) -> Overrun? {
  // It only names a limit that's in force and has been passed.
  claim if result is some(:time(limit)) { 0 < limit == @seconds and time > 1s * limit }
  claim if result is some(:memory(limit)) { 0 < limit == @megabytes and bytes > limit * 1_048_576 }

  // Work only goes on past a limit that's lifted, whatever the other limit is.
  claim if result is none { @seconds == 0 or time <= 1s * @seconds }
  claim if result is none { @megabytes == 0 or bytes <= @megabytes * 1_048_576 }

  if @seconds > 0 and time > 1s * @seconds { return :time(@seconds) }
  if @megabytes > 0 and bytes > @megabytes * megabyte { return :memory(@megabytes) }
  none
}
