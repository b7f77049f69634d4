// Checks that a small collection is as quick in a large heap, whatever has been done to records. It
// makes the same drawn calls on a few records in a small heap and in each kind of large one.

import random

import dedup { Collector, Options, Ref }

const small = 100
const large = 4_000_000

// Even a bit for each slot of the large heap makes it many times slower.
const allowed_ratio = 5

// What the rest of the heap is. The linked records have all been stored in a kept one's fields.
type Crowd = strings | waiting_strings | kept_records | linked_records

fn Crowd.heap(self, size: Size) -> Collector {
  var heap =
    Collector.new(if self is :waiting_strings { Options { budget: 0 } } else { Options {} })
  (site, outbox) = (heap.site("crowd"), heap.new_empty_record(size))
  heap.keep(outbox)
  for n in 0..size {
    match self {
      :strings | :waiting_strings => heap.keep(heap.new_string(site, "{n}"))
      :kept_records => heap.keep(heap.new_empty_record(1))
      :linked_records => heap.set_field(outbox, n, heap.new_empty_record(1))
    }
  }

  for _ in 0..5 { heap.collect() }
  heap
}

// The calls make chains, cycles and garbage among eight kept records and those that they lead to.
fn time_rounds(edit heap: Collector, seed: u64) -> Duration {
  var rng = random.new(seed), roots = List.filled_by(8, _ => heap.new_empty_record(2))
  for root in roots { heap.keep(root) }
  (site, start) = (heap.site("email"), Clock.monotonic())
  for round in 0..5000 {
    (root, index) = (roots[rng.below(roots.size)], rng.below(2))
    other = roots[rng.below(roots.size)]
    match rng.below(6) {
      0 => heap.set_field(root, index, none)
      1 => heap.set_field(root, index, other)
      2 => heap.set_field(root, index, heap.new_record([other]))
      3 => heap.set_field(root, index, heap.new_record([heap.new_string(site, "{round}")]))
      4 => heap.set_field(root, index, heap.field(other, index))
      else => replace_root(edit heap, edit roots[rng.below(8)])
    }

    heap.collect()
  }

  for root in roots { heap.release(root) }
  Clock.monotonic() - start
}

fn replace_root(edit heap: Collector, edit root: Ref) {
  heap.release(replace(edit root, heap.new_empty_record(2)))
  heap.keep(root)
}

// Returns the best of several times, since the machine may be busy.
fn Crowd.time(self, size: Size) -> Duration {
  var heap = @heap(size), best = 1h
  for seed in 0..10 { best = min(best, time_rounds(edit heap, u64(seed))) }
  best
}

fn main() -> u8 {
  var status: u8 = 0
  for crowd in Crowd.all {
    (quick, slow) = (crowd.time(small), crowd.time(large))
    Console.print("{crowd}: {quick} beside {small} objects, and {slow} beside {large}")
    if slow > quick * allowed_ratio { status = 1 }
  }

  status
}
