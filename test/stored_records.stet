// Checks that storing a record in a field costs a collection no time for the rest of the heap.

import dedup { Collector, Ref }

import ./support/checks { check }

fn kept(edit heap: Collector, object: Ref) -> ignorable Ref {
  heap.keep(object)
  object
}

// Each email is either stored in the outbox's next field, or kept.
fn time_outbox(is_stored: Bool) -> Duration {
  var heap = Collector.new()
  (site, start) = (heap.site("email"), Clock.monotonic())
  outbox = kept(edit heap, heap.new_empty_record(1_000_000))
  for n in 0..1_000_000 {
    email = heap.new_record(List.filled_by(5, field => heap.new_string(site, "{n} {field}")))
    if is_stored { heap.set_field(outbox, n, email) } else { heap.keep(email) }
    heap.collect()
  }

  check(heap.report().records == 1_000_001, "the outbox and its emails are alive")
  Clock.monotonic() - start
}

// The machine may be busy, so it has several tries.
fn check_outbox() {
  var stored = 1h, by_keep = 1h
  for _ in 0..3 {
    by_keep = min(by_keep, time_outbox(is_stored: false))
    stored = min(stored, time_outbox(is_stored: true))
    Console.print("an outbox takes {stored}, against {by_keep} by keep")
    if stored <= by_keep * 2 { return }
  }

  panic("broken: filling an outbox takes at most twice as long as keeping its emails")
}

fn check_beside_strings() {
  var heap = Collector.new(), best = 1h
  site = heap.site("number")
  for n in 0..10_000_000 { heap.keep(heap.new_string(site, "{n}")) }
  for _ in 0..3 { heap.collect() }
  holder = kept(edit heap, heap.new_empty_record(1))
  for _ in 0..3 {
    start = Clock.monotonic()
    for _ in 0..100_000 {
      heap.set_field(holder, 0, heap.new_empty_record(1))
      heap.collect()
    }

    best = min(best, Clock.monotonic() - start)
  }

  Console.print("100,000 rounds take {best} beside 10 million strings")
  check(heap.report().records == 2, "just the last record is held")
  check(best < 500ms, "unrelated strings don't slow a collection")
}

fn main() {
  check_beside_strings()
  check_outbox()
}
