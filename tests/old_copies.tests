// What happens to copies and their originals as they come of age.

import dedup { Collector, Options }

import ./letters { footer, kept_copy, kept_string, site_report }

test "an original keeps its age, and its later copies cost no work" {
  var heap = Collector.new()
  original = kept_string(edit heap, "footer", footer)
  works = List.filled_by(7, _ => {
    work = heap.collect()
    kept_copy(edit heap, original)
    work
  })

  expect works == [0, 0, 28, 0, 0, 0, 0] and heap.report().bytes_saved == 7 * 27
}

test "a body is examined once for the strings that come of age with it" {
  var heap = Collector.new(Options { min_age: 1 })
  original = kept_string(edit heap, "footer", footer)
  for _ in 0..5 { kept_copy(edit heap, original) }
  expect heap.collect() == 28 + 5
  site = site_report(heap, "footer")
  expect (site.examined, site.duplicates, site.waiting, site.bytes_saved) == (1, 0, 0, 5 * 27)
}

test "an original keeps its place in the queue, even part way through its search" {
  var heap = Collector.new(Options { min_age: 1, budget: 0 })
  strings = List.filled_by(3, _ => kept_string(edit heap, "footer", footer))
  heap.collect()
  spent = heap.deduplicate(each(0, 10, 28, 40, 70))
  kept_copy(edit heap, strings[each(0, 1)])
  expect heap.deduplicate(83 - spent) == 83 - spent
  expect heap.shares_body(strings[0], strings[1]) and not heap.shares_body(strings[0], strings[2])
  expect site_report(heap, "footer").waiting == 1
}

test "nothing is compared with a young body that copies share" {
  var heap = Collector.new(Options { min_age: 2 })
  older = kept_string(edit heap, "footer", footer)
  heap.collect()
  copied = kept_copy(edit heap, kept_string(edit heap, "footer", footer))
  expect heap.collect() == 28 and not heap.shares_body(older, copied)
}

test "a copy meets its twin, even if its original has gone or been edited" {
  var heap = Collector.new(Options { min_age: 2 })
  original = kept_string(edit heap, "footer", footer)
  heap.collect()
  copied = kept_copy(edit heap, original)
  if each(false, true) { heap.release(original) } else { heap.set_text(original, "") }
  expect heap.collect() == 0
  twin = kept_string(edit heap, "footer", footer)
  for _ in 0..2 { heap.collect() }
  expect heap.shares_body(copied, twin) and heap.report().body_bytes == 27
}

test "copies follow their original to its twin, without being compared" {
  var heap = Collector.new(Options { min_age: 2 })
  twin = kept_string(edit heap, "footer", footer)
  original = kept_string(edit heap, "footer", footer)
  early = kept_copy(edit heap, original)
  heap.collect()
  late = kept_copy(edit heap, original)
  expect heap.collect() == 83 + 1
  expect heap.shares_body(early, twin) and not heap.shares_body(late, twin)
  expect heap.collect() == 1 and heap.shares_body(late, twin)
  site = site_report(heap, "footer")
  expect (site.examined, site.duplicates, site.bytes_saved) == (2, 1, 3 * 27)
}

test "a twin isn't kept alive for a copy, which doesn't take the next body with its id for it" {
  var heap = Collector.new(Options { min_age: 1, budget: 0 })
  (twin, original) = (kept_string(edit heap, "a", footer), kept_string(edit heap, "a", footer))
  copied = kept_copy(edit heap, original)
  heap.collect()
  expect heap.deduplicate(83) == 83 and heap.shares_body(original, twin)
  heap.release(twin)
  heap.release(original)
  heap.collect()
  expect heap.report().body_bytes == 27

  kept_string(edit heap, "a", "x".repeat(27))
  heap.collect()
  expect heap.deduplicate(1000) == 2 * 28 and heap.text(copied) == footer
}

fn age(edit heap: Collector) {
  for _ in 0..3 { heap.collect() }
}

// This has the table forget what it listed before.
fn send_other_mail(edit heap: Collector, tag: Str) {
  for n in 0..100_000 {
    for _ in 0..1 + Int(n % 10 == 0) { kept_string(edit heap, "other", "{tag} {n}") }
  }

  age(edit heap)
}

test "a copy stays at its site when it's left with a body that was made at another" {
  set_time_limit(120s)
  var heap = Collector.new()
  first = kept_string(edit heap, "header", footer)
  for n in 0..10_000 { kept_string(edit heap, "header", "Subject {n}") }
  age(edit heap)
  twin = kept_string(edit heap, "footer", footer)
  age(edit heap)
  _ = heap.new_copy(twin)
  send_other_mail(edit heap, "x")

  copied = kept_copy(edit heap, twin)
  heap.release(first)
  heap.release(twin)
  age(edit heap)
  send_other_mail(edit heap, "y")

  for _ in 0..1000 { kept_copy(edit heap, copied) }
  (footers, headers) = (site_report(heap, "footer"), site_report(heap, "header"))
  expect (footers.strings, footers.bytes, footers.bytes_saved) == (1001, 27_027, 27_000)
  expect (headers.strings, headers.bytes, headers.bytes_saved) == (10_000, 118_890, 0)
}
