// Checks that `set_field` doesn't slow the collection of records that it has nothing to do with. It
// builds each shape beside each use of `set_field`, and again with those calls left out.

import dedup { Collector, Ref }

const steps = 30_000
const steps_per_collection = 20

// Searching the shape in each collection is hundreds of times slower.
const allowed_ratio = 20

// What's built by `new_record` alone. In each, a record that leads to all the rest keeps losing a
// hold, or being new.
type Shape = moving_root | kept_versions | ladder | passing_readers

// What `set_field` does to other records. A dead ring leaves its slots for the shape to reuse.
type Use = one_link | live_ring | dead_ring | link_for_each_collection | ring_for_each_collection

data Load { shape: Shape, use: Use, sets_fields: Bool }

fn Load.link(self, edit heap: Collector, record: Ref, value: Ref) {
  if @sets_fields { heap.set_field(record, 0, value) }
}

fn Load.ring(self, edit heap: Collector, size: Size) -> ignorable Ref {
  tail = heap.new_empty_record(1)
  var head = tail
  for _ in 1..size { head = heap.new_record([head]) }
  @link(edit heap, tail, head)
  head
}

// Returns the new head, which is kept.
fn Shape.grow(self, edit heap: Collector, head: Ref) -> Ref {
  next = match self {
    :moving_root | :kept_versions => heap.new_record([head])
    :ladder => heap.new_record([heap.new_record([head]), heap.new_record([head])])
    :passing_readers => {
      _ = heap.new_record([head])
      heap.new_record([heap.new_record([head])])
    }
  }

  heap.keep(if self is :kept_versions { heap.new_record([next]) } else { next })
  if self is not :kept_versions { heap.release(head) }
  next
}

fn Load.time(self, size: Size, batch_size: Size) -> Duration {
  var heap = Collector.new()
  holder = heap.new_empty_record(1)
  heap.keep(holder)
  match @use {
    :one_link => @link(edit heap, holder, heap.new_empty_record(0))
    :live_ring => heap.keep(@ring(edit heap, size))
    :dead_ring => {
      @ring(edit heap, size)
      heap.collect()
    }
    :link_for_each_collection | :ring_for_each_collection => {}
  }

  start = Clock.monotonic()
  var head = heap.new_empty_record(0)
  heap.keep(head)
  for step in 1..=size {
    head = @shape.grow(edit heap, head)
    if step % batch_size != 0 { continue }
    if @use is :link_for_each_collection { @link(edit heap, holder, heap.new_empty_record(1)) }
    if @use is :ring_for_each_collection { @ring(edit heap, 3) }
    heap.collect()
  }

  time = Clock.monotonic() - start
  if @shape is :moving_root and @use is :one_link and @sets_fields {
    if heap.report().records != size + 3 { panic("just the list and the link are left") }
  }

  time
}

// The machine may be busy, so it has several tries.
fn is_as_quick(shape: Shape, use: Use, size: Size, batch_size: Size) -> Bool {
  var without = 1h, with_calls = 1h
  for _ in 0..5 {
    without = min(without, Load { shape, use, sets_fields: false }.time(size, batch_size))
    with_calls = min(with_calls, Load { shape, use, sets_fields: true }.time(size, batch_size))
    if with_calls <= without * allowed_ratio and with_calls < 1s { return true }
  }

  Console.print("{shape} of {size} beside {use}: {with_calls}, but {without} without set_field")
  false
}

fn main() -> u8 {
  var status: u8 = if is_as_quick(:moving_root, :one_link, 300_000, batch_size: 100) {
    0
  } else {
    1
  }

  for shape in Shape.all {
    for use in Use.all {
      if not is_as_quick(shape, use, steps, steps_per_collection) { status = 1 }
    }
  }

  status
}
