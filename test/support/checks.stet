// What the test programs share: a way to fail, a timer, and a look at the heap.

import runtime
import unix

pub fn check(holds: Bool, rule: Str) {
  if not holds { panic("broken: {rule}") }
}

// The processor's time, which other scripts disturb less than the clock's.
pub fn time_of<E>(work: fn() fails E) -> Duration fails E {
  start = unix.Process.read_clock(:thread)
  work()
  nanoseconds = unix.Process.read_clock(:thread) - start
  Duration.checked_from_micros(nanoseconds / 1000) else panic("a job doesn't take centuries")
}

pub fn print_result(name: Str, result: Str) { Console.print("{name.pad_end(60)} {result}") }

// Prints how long the work took, and fails if that reaches a limit.
pub fn timed<E>(name: Str, work: fn() fails E, limit: Duration? = none) fails E {
  time = time_of(work)
  print_result(name, "{time}")
  if limit is some(most) { check(time < most, "the job takes less than its limit") }
}

pub fn heap_bytes() -> Int {
  _ = Timer.sleep(30ms)  // The runtime's figure is a sample, which is up to 10 ms old.
  runtime.read(:memory) else panic("a native program knows its memory")
}

// Prints what was counted and how much the heap really grew, which has to be within two bounds.
pub fn check_heap(name: Str, counted: Int, real: Int, least: Int, most: Int) {
  print_result(name, "{counted.with_commas()} counted, {real.with_commas()} real")
  check(real <= most, "{name}: the history takes no more than it counts")
  check(real >= least, "{name}: it doesn't count far too much")
}
