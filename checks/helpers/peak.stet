// Reads this process's memory from Linux, which remembers its peak however brief that was.

import io

pub fn peak_bytes() -> Int { status_bytes("VmHWM:") }

pub fn resident_bytes() -> Int { status_bytes("VmRSS:") }

fn status_bytes(name: Str) -> Int {
  status = io.read("/proc/self/status").utf8_lossy()
  line = status.lines().first_where(one => one.starts_with(name)) else panic("Linux reports it")
  1024 * (line.words().get(1)?.to_int() else panic("it's a number of KiB"))
}
