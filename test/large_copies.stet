// Checks that neither making a copy nor its coming of age takes time or memory for each of its
// bytes, whether its body is listed in the table or turns out to have a twin.

import dedup { Collector, Options }

import ./support/checks { usage }

const size = 4_000_000
const copies = 10_000  // Reading each one would take several seconds.

fn main() -> u8 {
  var heap = Collector.new(Options { min_age: 1 }), work = 0
  for _ in 0..2 {
    original = heap.new_string(heap.site("attachment"), "x".repeat(size))
    for _ in 0..copies { heap.keep(heap.new_copy(original)) }
    work += heap.collect()
  }

  used = usage()
  Console.print("{work} of work, {used.peak_bytes} bytes, {used.time}")

  // Each body is hashed, and the second is compared with the first.
  is_shared = work == 3 * size + 2 * copies and heap.report().body_bytes == size
  if is_shared and used.peak_bytes < 8 * size and used.time < 1s { 0 } else { 1 }
}
