// Work takes no time in a test, so test/limits.sh has the cases where real work is stopped.
import sim

// A process that had used an hour before the work began. Each second, it gets half of a core and
// grows by 10 MB.
type FakeMeter { start: MonotonicTime }

FakeMeter is Meter {
  fn processor_time(self) -> Duration { 1h + (Clock.monotonic() - @start) / 2 }
  fn bytes_held(self) -> Int { (Clock.monotonic() - @start).ms() * 1_048_576 / 100 }
}

with Meter = FakeMeter { start: Clock.monotonic() }

test "time runs out by what the processor has spent since the work began" {
  seconds = Limit(each(1, 120))
  expect Budget { seconds, megabytes: each(0, 2500) }.watch() == :time(seconds)
  expect 1s * seconds < Meter.processor_time() - 1h < 1s * seconds + 100ms
}

test "memory runs out once the process holds more than the limit" {
  megabytes = Limit(each(1, 2000))
  expect Budget { seconds: each(0, 120), megabytes }.watch() == :memory(megabytes)
  expect Meter.bytes_held() / 1_048_576 == megabytes
}

test "a limit that's lifted is never passed" {
  expect tasks.limit_waits(5m, () => Budget { seconds: 0, megabytes: 0 }.watch()) is none
}

data Refusal {}

fn refuse() -> Int { fail Refusal {} }

fn must_not_give_up(_overrun: Overrun) -> never { panic("it gave up") }

test "work that ends in time keeps its result or its failure" (budget: Budget) {
  expect budget.spend_on(must_not_give_up, () => 7) == 7
  expect budget.spend_on(must_not_give_up, refuse) fails Refusal {}

  // Every limit is passed during this wait, as one might be while an answer is printed.
  _ = tasks.sleep(1000h)
}

fn defect() -> Int { panic("a defect") }

test "a defect in the work is a panic, and not an overrun" (budget: Budget) {
  sim.allow_panics(1)
  expect tasks.isolated(() => budget.spend_on(must_not_give_up, defect)) fails tasks.StopReport {
    ..,
  }

  expect runtime.last_stop()?.message == "a defect"
}
