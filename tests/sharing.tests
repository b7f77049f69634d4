import dedup { Collector, Options }

import ./letters { footer, kept_string, site_report }

fn eager(budget: Size = 1 << 20) -> Collector { Collector.new(Options { min_age: 1, budget }) }

test "equal strings share a body at the chosen age, and no work is done on them before" {
  min_age: u16 = each(1, 2, 5)
  var heap = Collector.new(Options { min_age })
  (a, b) = (kept_string(edit heap, "test", "สวัสดีค่ะ"), kept_string(edit heap, "test", "สวัสดีค่ะ"))
  for _ in 1..min_age {
    expect heap.collect() == 0 and heap.deduplicate(1000) == 0 and not heap.shares_body(a, b)
  }

  heap.collect()
  expect heap.shares_body(a, b) and a != b
}

test "strings that look alike but have different bytes don't share" {
  var heap = eager()

  // The Thai pair is "water", with its vowel as one character and as two.
  (first, second) = each(
    ("น\u{e49}\u{e33}", "น\u{e49}\u{e4d}\u{e32}"),
    ("caf\u{e9}", "cafe\u{301}"),
    ("Dear", "dear"),
  )
  (a, b) = (kept_string(edit heap, "test", first), kept_string(edit heap, "test", second))
  heap.collect()
  expect not heap.shares_body(a, b)
}

test "editing either of two strings that share a body leaves the other alone" {
  var heap = eager()
  strings = List.filled_by(2, _ => kept_string(edit heap, "test", "Dear Ann"))
  heap.collect()
  edited = each(0, 1)
  heap.splice(strings[edited], 5, 8, "Kim")
  expect heap.text(strings[edited]) == "Dear Kim" and heap.text(strings[1 - edited]) == "Dear Ann"
}

test "a shared body outlives the string that first had it" {
  var heap = eager()
  a = kept_string(edit heap, "test", "Kind regards")
  b = kept_string(edit heap, "test", "Kind regards")
  heap.collect()
  heap.release(a)
  c = kept_string(edit heap, "test", "Kind regards")
  heap.collect()
  expect not heap.is_alive(a) and heap.text(b) == "Kind regards" and heap.shares_body(b, c)
}

test "an edited string has to come of age again" {
  var heap = Collector.new(Options { min_age: 2, budget: 0 })
  (a, b) = (kept_string(edit heap, "test", "Hello"), kept_string(edit heap, "test", "Help"))
  for _ in 0..2 { heap.collect() }
  heap.set_text(b, "Hello")
  for age in 1..=2 {
    heap.collect()
    heap.deduplicate(1000)
    expect heap.shares_body(a, b) == (age == 2)
  }
}

test "an edit that changes no byte still ends a string's sharing, and restarts its age" {
  var heap = Collector.new(Options { min_age: 2 })
  (a, b) = (kept_string(edit heap, "footer", footer), kept_string(edit heap, "footer", footer))
  for _ in 0..2 { heap.collect() }
  expect heap.shares_body(a, b)

  heap.append(b, "")
  expect not heap.shares_body(a, b) and heap.report().bytes_saved == 0
  expect heap.collect() == 0 and not heap.shares_body(a, b)
  expect heap.collect() == 55 and heap.shares_body(a, b)
  site = site_report(heap, "footer")
  expect (site.examined, site.duplicates, site.work, site.bytes_saved) == (3, 2, 138, 27)
}

test "strings that are larger than the budget are compared a piece at a time" {
  var heap = eager(100)
  text = "x".repeat(1000)
  (a, b) = (kept_string(edit heap, "test", text), kept_string(edit heap, "test", text))

  // That's two strings to take from the queue, two to hash and one to compare.
  for _ in 0..30 { expect heap.collect() == 100 and not heap.shares_body(a, b) }
  expect heap.collect() == 2 and heap.shares_body(a, b)
}

test "an edit in the middle of a comparison is never lost" {
  var heap = eager(each(0..35))
  strings = List.filled_by(2, _ => kept_string(edit heap, "test", "aaaaabbbbb"))
  heap.collect()
  edited = each(0, 1)
  heap.splice(strings[edited], 0, 1, "x")
  heap.collect()
  heap.deduplicate(1000)
  expect heap.text(strings[edited]) == "xaaaabbbbb"
    and heap.text(strings[1 - edited]) == "aaaaabbbbb"
}

test "a young string in a queued one's old slot isn't compared" {
  var heap = Collector.new(Options { min_age: 2, budget: each(0, 3) })
  queued = kept_string(edit heap, "test", "Kind regards")
  for _ in 0..2 { heap.collect() }
  heap.release(queued)
  heap.collect()
  kept_string(edit heap, "test", "Kind regards")
  expect heap.deduplicate(1000) == 0
}
