// What a script has cost so far. It goes by processor time, since scripts run side by side.
import unix { Process }

pub data Usage { time: Duration, peak_mib: Int }

pub fn so_far() -> Usage {
  :ok(user, system, peak) = Process.resource_usage() else panic("usage can't be read")
  Usage { time: 1us * (user + system), peak_mib: peak >> 20 }
}

// Does some work, and panics if it takes too long, or the script's peak memory is then too high.
pub fn limit(name: Str, most: Usage, work: fn()) {
  start = so_far().time
  work()
  used = Usage { ..so_far(), time: so_far().time - start }
  Console.print("{name}: {used.time}, and a peak of {used.peak_mib} MiB")
  if used.time >= most.time or used.peak_mib >= most.peak_mib { panic("{name} costs too much") }
}
