// Work takes no time in a test, so test/limits.sh has the cases where real work is stopped.

// A process that had used an hour before the work began, and now gets half of a core.
type FakeMeter { start: MonotonicTime }

FakeMeter is Meter {
  fn processor_time(self) -> Duration { 1h + (Clock.monotonic() - @start) / 2 }
}

with Meter = FakeMeter { start: Clock.monotonic() }

test "time runs out by what the processor has spent since the work began" {
  seconds = Limit(each(1, 120))
  expect Budget { seconds }.watch() == :time(seconds)
  expect 1s * seconds < Meter.processor_time() - 1h < 1s * seconds + 100ms
}

test "a limit that's lifted is never passed" {
  expect tasks.limit_waits(5m, () => Budget { seconds: 0 }.watch()) is none
}

data Refusal {}

fn refuse() -> Int { fail Refusal {} }

test "work that ends in time keeps its result or its failure" (budget: Budget) {
  expect budget.spend_on(() => 7) == 7
  expect budget.spend_on(refuse) fails Refusal {}
}
