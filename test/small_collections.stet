// Checks that a collection's time depends on what has changed, and not on the size of the heap.

import dedup { Collector, Options }

const small = 100
const large = 60_000

// Visiting the whole of the large heap is hundreds of times slower. This leaves room for the
// caches.
const allowed_ratio = 20

// Returns the best of several times, since the machine may be busy.
fn time_collections(size: Size) -> Duration {
  var heap = Collector.new(Options { min_age: 1, budget: 0 }), best = 1h
  site = heap.site("footer")
  var strings = List.filled_by(size, _ => heap.new_string(site, "Kind regards"))
  for string in strings { heap.keep(string) }
  heap.collect()
  for _ in 0..5 {
    start = Clock.monotonic()
    for n in 0..500 {
      string = heap.new_string(site, "Kind regards")
      heap.keep(string)
      heap.release(replace(edit strings[n % size], string))
      heap.collect()
    }

    best = min(best, Clock.monotonic() - start)
  }

  best
}

fn main() -> u8 {
  (quick, slow) = (time_collections(small), time_collections(large))
  if slow <= quick * allowed_ratio { return 0 }
  Console.print("{quick} with {small} strings waiting, but {slow} with {large}")
  1
}
