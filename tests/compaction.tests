import dedup { Collector, Options }

// There are only 65,535 chunks, and each site takes one.
test "the memory of freed strings is given back when every chunk is in use" {
  var heap = Collector.new(Options { budget: 0 })
  for n in 0..70_000 {
    site = heap.site("customer {n}")
    heap.keep(heap.new_string(site, "Dear Ann"))
    _ = heap.new_string(site, "a draft that nothing refers to")
  }

  heap.collect()
  expect heap.report().arena_bytes == 70_000 * 8
}
