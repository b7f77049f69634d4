// What the scripts in test/ check with, and what they measure.

import unix { Process }

pub fn check(is_met: Bool, rule: Str) {
  if not is_met { panic("broken: {rule}") }
}

// What the process has used so far. Its time is the processor's, for user and system together.
pub data Usage { peak_bytes: Int, time: Duration }

pub fn usage() -> Usage {
  :ok(user_micros, system_micros, peak_bytes) =
    Process.resource_usage() else panic("the peak memory is known")
  Usage { peak_bytes, time: 1us * (user_micros + system_micros) }
}
