import dedup { Collector, Options, Ref }

import ./letters { footer, kept_string, site_report }

fn Collector.kept(edit self, text: Str) -> Ref {
  string = @new_string(@site("test"), text)
  @keep(string)
  string
}

fn eager(budget: Size = 1 << 20) -> Collector { Collector.new(Options { min_age: 1, budget }) }

test "equal strings share a body at the chosen age, and no work is done on them before" {
  min_age: u16 = each(1, 2, 5)
  var heap = Collector.new(Options { min_age })
  (a, b) = (heap.kept("สวัสดีค่ะ"), heap.kept("สวัสดีค่ะ"))
  for _ in 1..min_age {
    expect heap.collect() == 0 and heap.deduplicate(1000) == 0 and not heap.shares_body(a, b)
  }

  heap.collect()
  expect heap.shares_body(a, b) and a != b
}

test "strings that look alike but have different bytes don't share" {
  var heap = eager()

  // The Thai pair is "water", with its vowel as one character and as two.
  (first, second) = each(
    ("น\u{e49}\u{e33}", "น\u{e49}\u{e4d}\u{e32}"),
    ("caf\u{e9}", "cafe\u{301}"),
    ("Dear", "dear"),
  )
  (a, b) = (heap.kept(first), heap.kept(second))
  heap.collect()
  expect not heap.shares_body(a, b)
}

test "editing either of two strings that share a body leaves the other alone" {
  var heap = eager()
  strings = [heap.kept("Dear Ann"), heap.kept("Dear Ann")]
  heap.collect()
  edited = each(0, 1)
  heap.splice(strings[edited], 5, 8, "Kim")
  expect heap.text(strings[edited]) == "Dear Kim" and heap.text(strings[1 - edited]) == "Dear Ann"
}

test "a shared body outlives the string that first had it" {
  var heap = eager()
  (a, b) = (heap.kept("Kind regards"), heap.kept("Kind regards"))
  heap.collect()
  heap.release(a)
  c = heap.kept("Kind regards")
  heap.collect()
  expect not heap.is_alive(a) and heap.text(b) == "Kind regards" and heap.shares_body(b, c)
}

test "an edited string has to come of age again" {
  var heap = Collector.new(Options { min_age: 2, budget: 0 })
  (a, b) = (heap.kept("Hello"), heap.kept("Help"))
  for _ in 0..2 { heap.collect() }
  heap.set_text(b, "Hello")
  for age in 1..=2 {
    heap.collect()
    heap.deduplicate(1000)
    expect heap.shares_body(a, b) == (age == 2)
  }
}

test "an edit that changes no byte still ends a string's sharing, and restarts its age" {
  var heap = Collector.new(Options { min_age: 2 })
  (a, b) = (kept_string(edit heap, "footer", footer), kept_string(edit heap, "footer", footer))
  for _ in 0..2 { heap.collect() }
  expect heap.shares_body(a, b)

  heap.append(b, "")
  expect not heap.shares_body(a, b) and heap.report().bytes_saved == 0
  expect heap.collect() == 0 and not heap.shares_body(a, b)
  expect heap.collect() == 55 and heap.shares_body(a, b)
  site = site_report(heap, "footer")
  expect (site.examined, site.duplicates, site.work, site.bytes_saved) == (3, 2, 138, 27)
}

test "strings that are larger than the budget are compared a piece at a time" {
  var heap = eager(100)
  (a, b) = (heap.kept("x".repeat(1000)), heap.kept("x".repeat(1000)))

  // That's two strings to take from the queue, two to hash and one to compare.
  for _ in 0..30 { expect heap.collect() == 100 and not heap.shares_body(a, b) }
  expect heap.collect() == 2 and heap.shares_body(a, b)
}

test "an edit in the middle of a comparison is never lost" {
  var heap = eager(each(0..35))
  strings = [heap.kept("aaaaabbbbb"), heap.kept("aaaaabbbbb")]
  heap.collect()
  edited = each(0, 1)
  heap.splice(strings[edited], 0, 1, "x")
  heap.collect()
  heap.deduplicate(1000)
  expect heap.text(strings[edited]) == "xaaaabbbbb"
    and heap.text(strings[1 - edited]) == "aaaaabbbbb"
}

test "a young string in a queued one's old slot isn't compared" {
  var heap = Collector.new(Options { min_age: 2, budget: each(0, 3) })
  queued = heap.kept("Kind regards")
  for _ in 0..2 { heap.collect() }
  heap.release(queued)
  heap.collect()
  _ = heap.kept("Kind regards")
  expect heap.deduplicate(1000) == 0
}
