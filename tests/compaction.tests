import random

import dedup { Collector, Options, Ref }

// Each site takes one of these for its short strings.
const chunk_count = 65_535

test "the memory of freed strings is given back when every chunk is in use" {
  var heap = Collector.new(Options { budget: 0 })
  for n in 0..70_000 {
    site = heap.site("customer {n}")
    heap.keep(heap.new_string(site, "Dear Ann"))
    _ = heap.new_string(site, "a draft that nothing refers to")
  }

  heap.collect()
  expect heap.report().arena_bytes == 70_000 * 8
}

type Written { ref: Ref, site: Text, text: Text }

// Each string has to read as it was written, and still belong to its site.
fn Collector.expect_strings(self, written: [Written]) {
  expect written.all(string => @text(string.ref) == string.text)
  for site in @report().sites.filter(site => site.name.starts_with("busy")) {
    expect site.bytes
      == written.filter(string => string.site == site.name).sum(string => string.text.size)
  }
}

test "no collection leaves more gaps than the notes allow, however few chunks are left" {
  set_time_limit(120s)
  var rng = random.new(each(0..3))
  var heap = Collector.new(Options { min_age: 2, budget: each(0, 1 << 30) })
  var alive = List<Written>()

  // These strings stay, and so do their chunks unless they're examined.
  var made = each(0, chunk_count - 40, chunk_count - 3, chunk_count)
  for n in 0..made { heap.keep(heap.new_string(heap.site("idle {n}"), "-")) }

  for _ in 0..6 {
    for _ in 0..1500 {
      site = "busy {rng.below(5)}"
      text = "ก{rng.below(400)}".repeat(1 + rng.below(1 << rng.below(11)))
      ref = heap.new_string(heap.site(site), text)
      heap.keep(ref)
      alive.push(Written { ref, site, text })
      made += 1
    }

    for _ in 0..rng.below(alive.size) { heap.release(alive.swap_remove(rng.below(alive.size)).ref) }
    heap.collect()
    report = heap.report()
    expect report.arena_bytes - report.body_bytes <= max(report.arena_bytes / 8, made)
    heap.expect_strings(alive)
  }
}
