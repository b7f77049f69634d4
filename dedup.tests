// Checks what the strings that found no twin go on costing. The report doesn't count the bodies, so
// this looks inside the collector.

import random

type Scale = Int where 0 <= it <= 7

// Strings of one size, which all last. The duplicates among them are all of one text. Each Scale
// picks from a range that `expect_bounded_extra` gives.
type Greetings {
  seed: u64,
  size: Scale,
  twin_every: Scale,
  batch_size: Scale,
  sites: Scale,
  sample_every: Scale,
  table_capacity: Scale,
  is_budget_short: Bool,
}

const count = 6000

fn Collector.body_count(self) -> Size {
  var ids = Set<u32>()
  @objects.each_string(@bodies, (_, place, _) => {
    if place is :own(id) | :joined(id, _) { ids.add(id) }
  })

  ids.size
}

fn Greetings.expect_bounded_extra(self) {
  (size, batch_size, capacity) = (16 << @size, 12 << @batch_size, 8 + 20 * @table_capacity)
  var heap = Collector.new(Options {
    min_age: 2,
    budget: if @is_budget_short { batch_size * size / 2 } else { 1 << 30 },
    table_capacity: capacity,
    sample_every: u32(1 + 2 * @sample_every),
  })

  var rng = random.new(@seed), written = List<(Ref, Int)>()
  sites = List.filled_by(1 + @sites, n => heap.site("greeting {n}"))
  padding = "-".repeat(size - 8)
  for n in 1..=count {
    number = if rng.below(2 << @twin_every) == 0 { 0 } else { n }
    string = heap.new_string(sites[rng.below(sites.size)], padding + number.zero_pad(8))
    heap.keep(string)
    written.push((string, number))
    if n % batch_size == 0 { heap.collect() }
  }

  expect written.all(((string, number)) => heap.text(string) == padding + number.zero_pad(8))

  // The duplicates need another body each time that the table forgets theirs.
  report = heap.report()
  twins = written.filter(((_, number)) => number == 0).map(((string, _)) => string)
  twin_bodies = twins.size - report.bytes_saved / size

  // Some that the table has forgotten are still waiting to be repacked.
  allowed_bodies = capacity + capacity / 4 + twin_bodies
  expect heap.body_count() <= allowed_bodies

  // With a budget of 0, the arena would hold each string once.
  expect report.arena_bytes <= (count + allowed_bodies) * size
}

test "strings that found no twin cost no extra but what the table's size bounds" (
  greetings: Greetings,
) {
  set_time_limit(120s)
  greetings.expect_bounded_extra()
}

// When each string is copied, and which of the two is released.
type Parting = copy_at_once | original_at_once | copy_once_old | copy_made_once_old

test "nor do they once a copy or its original has gone" {
  (parting, capacity) = (each(Parting.all), 16)
  var heap = Collector.new(Options { min_age: 1, table_capacity: capacity, sample_every: 1 })
  site = heap.site("greeting")
  originals = List.filled_by(1000, n => heap.new_string(site, n.zero_pad(24)))
  for string in originals { heap.keep(string) }
  if parting is :copy_made_once_old { heap.collect() }
  copies = originals.map(string => heap.new_copy(string))
  for string in copies { heap.keep(string) }
  if parting is :copy_once_old { heap.collect() }

  (gone, left) = if parting is :original_at_once {
    (originals, copies)
  } else {
    (copies, originals)
  }

  for string in gone { heap.release(string) }
  heap.collect()

  // Where both come of age, the table has forgotten each body by the time of its copy's turn.
  expect heap.report().sites[0].examined == if parting is :copy_once_old { 2000 } else { 1000 }
  expect heap.body_count() <= capacity + capacity / 4
  for n, string in left { expect heap.text(string) == n.zero_pad(24) }
}

// One site's spare capacity is too small to see in the peak memory of a large heap.
test "each site's queue has capacity for about twice the strings that are waiting in it" (
  seed: u64,
) {
  var rng = random.new(seed), kept = List<Ref>()
  var heap = Collector.new(Options { min_age: 1, budget: rng.below(1 << rng.below(16)) })
  for _ in 0..40 {
    site = heap.site("site {rng.below(4)}")
    for _ in 0..rng.below(1 << rng.below(9)) {
      text = rng.below(1 << (2 + 7 * site.id)).zero_pad(20)
      object = if rng.below(2) == 0 {
        heap.new_string(site, text)
      } else {
        heap.new_message(site, [Part { site, text }])
      }

      heap.keep(object)
      kept.push(object)
    }

    for _ in 0..min(rng.below(1 << rng.below(10)), kept.size) {
      if rng.below(3) == 0 { heap.set_text(kept[kept.size - 1], "edited") }
      if rng.below(8) > 0 { heap.release(try kept.pop()) }
    }

    heap.collect()
    for reported in heap.report().sites {
      id = heap.site(reported.name).id
      arrivals = heap.sharing.sites.states[id].queue.arrivals
      expect reported.waiting - 1 <= arrivals <= 2 * reported.waiting + 16  // One may be paused.
    }
  }
}
