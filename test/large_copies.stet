// Checks that neither making a copy nor its coming of age takes time or memory for each of its
// bytes, whether its body is listed in the table or turns out to have a twin.

import unix { Process }

import dedup { Collector, Options }

const size = 4_000_000
const copies = 10_000  // Reading each one would take several seconds.

fn main() -> u8 {
  var heap = Collector.new(Options { min_age: 1 }), work = 0
  for _ in 0..2 {
    original = heap.new_string(heap.site("attachment"), "x".repeat(size))
    for _ in 0..copies { heap.keep(heap.new_copy(original)) }
    work += heap.collect()
  }

  :ok(user_micros, system_micros, peak) =
    Process.resource_usage() else panic("the peak memory is known")
  Console.print("{work} of work, {peak} bytes, {user_micros + system_micros} us")

  // Each body is hashed, and the second is compared with the first.
  is_shared = work == 3 * size + 2 * copies and heap.report().body_bytes == size
  if is_shared and peak < 8 * size and user_micros + system_micros < 1_000_000 { 0 } else { 1 }
}
