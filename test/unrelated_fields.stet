// Checks that `set_field` doesn't slow the collection of records that it has nothing to do with.

import dedup { Collector }

// Builds a list whose root moves to each new head.
fn time_list(edit heap: Collector, size: Size) -> Duration {
  start = Clock.monotonic()
  var head = heap.new_empty_record(0)
  heap.keep(head)
  for n in 1..=size {
    next = heap.new_record([head])
    heap.keep(next)
    heap.release(replace(edit head, next))
    if n % 100 == 0 { heap.collect() }
  }

  Clock.monotonic() - start
}

fn main() -> u8 {
  var heap = Collector.new()
  holder = heap.new_empty_record(1)
  heap.keep(holder)
  heap.set_field(holder, 0, heap.new_empty_record(0))
  time = time_list(edit heap, 300_000)
  if time < 1s and heap.report().records == 300_003 { return 0 }
  Console.print("a list took {time} after one set_field, and left {heap.report().records} records")
  1
}
