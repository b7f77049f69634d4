// Checks that what an edit of a message costs doesn't depend on the rest of the heap, and that the
// parts that it removes don't pile up until the next collection.

import dedup { Collector, Options, Part, Ref }

import ./support/checks { usage }

const rounds = 1_000_000

// Keeping a slot for each removed part would take 32 MB.
const allowed_peak = 16_000_000

// Visiting the whole of the large heap is hundreds of times slower.
const allowed_ratio = 20

fn new_letter(edit heap: Collector) -> Ref {
  site = heap.site("body")
  message = heap.new_message(site, [Part { site, text: "Hello NAME, welcome." }])
  heap.keep(message)
  message
}

fn fill_in(edit heap: Collector, message: Ref) {
  heap.splice(message, 6, 10, "Ann")
  heap.set_text(message, "Hello NAME, welcome.")
}

// Every part is waiting in a queue when it's cut. Returns the best of several times, since the
// machine may be busy.
fn time_edits(size: Size) -> Duration {
  var heap = Collector.new(Options { min_age: 1, budget: 0 }), best = 1h
  messages = List.filled_by(size, _ => new_letter(edit heap))
  for _ in 0..5 {
    heap.collect()
    start = Clock.monotonic()
    for message in messages[..500] { fill_in(edit heap, message) }
    best = min(best, Clock.monotonic() - start)
  }

  best
}

fn main() -> u8 {
  var heap = Collector.new()
  messages = List.filled_by(10, _ => new_letter(edit heap))
  for round in 0..rounds { fill_in(edit heap, messages[round % messages.size]) }
  peak = usage().peak_bytes

  (quick, slow) = (time_edits(500), time_edits(500_000))
  Console.print("a peak of {peak} bytes, and {quick} in a small heap against {slow} in a large one")
  if peak <= allowed_peak and slow <= quick * allowed_ratio { 0 } else { 1 }
}
