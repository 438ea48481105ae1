import io

// The most memory that this process has had so far. Returns none on a system that doesn't say.
pub fn peak_kb() -> Int? {
  status = io.read("/proc/self/status") catch _ { return none }
  line = try status.split('\n').first_where(each => each.starts_with("VmHWM:"))
  (try line.words().get(1)).to_int()
}
