// Checks on a test program's memory. Its peak never falls, so make them while that's still low.

import io
import ./harness { Failed }

// Threads' stacks and the like take some memory. Two bytes for each task or lock of a run with
// 3,000,000 would take more.
const spare_kb = 5000

// The most memory that this process has had so far. Returns none on a system that doesn't say.
pub fn peak_kb() -> Int? {
  status = io.read("/proc/self/status") catch _ { return none }
  line = try status.split('\n').first_where(each => each.starts_with("VmHWM:"))
  (try line.words().get(1)).to_int()
}

// Fails if `larger` raises the peak much beyond where `baseline` left it.
pub fn check_growth(load: Str, baseline: fn() fails Failed, larger: fn() fails Failed) {
  baseline()
  before = peak_kb()
  larger()
  if before is some(low) and peak_kb() is some(high) {
    Console.print("{load}: the peak went from {low} KB to {high}")
    if high > low + spare_kb { fail Failed { run: load, problem: "memory grew" } }
  }
}
