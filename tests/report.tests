import dedup { Collector, Options, Part, Ref }

import ./letters { footer, kept_copy, kept_string, site_report }

test "the saving goes to the site whose string gave up its body, for as long as it lasts" {
  var heap = Collector.new(Options { min_age: 1 })
  kept_string(edit heap, "scrap", "x")

  // This leaves an early slot for a later string.
  heap.release(kept_string(edit heap, "scrap", "y"))
  original = kept_string(edit heap, "template", "0123456789")
  heap.collect()
  duplicates = List.filled_by(2, _ => kept_string(edit heap, "footer", "0123456789"))
  heap.collect()
  expect site_report(heap, "template").bytes_saved == 0
    and site_report(heap, "footer").bytes_saved == 20

  heap.release(original)
  heap.collect()
  expect site_report(heap, "footer").bytes_saved == 10

  heap.append(duplicates[0], "!")
  expect site_report(heap, "footer").bytes_saved == 0
}

test "a body that's in the table is freed with its last string" {
  var heap = Collector.new(Options { min_age: 1 })
  strings = List.filled_by(2, _ => kept_string(edit heap, "footer", "Kind regards"))
  heap.collect()
  expect heap.report().table_entries == 1 and heap.report().arena_bytes == 12

  for string in strings {
    if each(true, false) { heap.release(string) } else { heap.set_text(string, "") }
  }

  heap.collect()
  expect heap.report().table_entries == 0 and heap.report().arena_bytes == 0
}

test "the table keeps to its size" {
  var heap = Collector.new(Options { min_age: 1, table_capacity: 50, sample_every: 1 })
  for n in 0..2000 { kept_string(edit heap, "token", "{n}") }
  heap.collect()
  expect heap.report().table_entries == 50
}

test "strings that the budget hasn't reached are reported as waiting" {
  var heap = Collector.new(Options { min_age: 1, budget: 4 + 7 })
  for _ in 0..5 { kept_string(edit heap, "footer", "abc") }
  heap.collect()
  site = heap.report().sites[0]
  expect (site.examined, site.duplicates, site.waiting, site.work) == (2, 1, 3, 11)
}

test "a report prints as a table, with the best site first" {
  var heap = Collector.new(Options { min_age: 1 })
  for n in 0..100 {
    kept_string(edit heap, "token", "{n}")
    kept_string(edit heap, "greeting", "สวัสดี")
  }

  heap.collect()
  expect "{heap.report()}" == """
    site      standing    strings  examined  duplicates  bytes  saved
    greeting  productive      100       100          99  1,800  1,782
    token     on_trial        100       100           0    190      0
    1,782 bytes saved, 208 in use
    """
}

fn Collector.kept_and_aged(edit self, site_name: Str, times: Size = 1) -> ignorable List<Ref> {
  strings =
    List.filled_by(100 * times, n => kept_string(edit self, site_name, (n % 100).zero_pad(1000)))
  for _ in 0..3 { @collect() }
  strings
}

fn Collector.free(edit self, strings: [Ref]) {
  for string in strings { @release(string) }
  @collect()
}

test "the saving goes to the site that gave up its body, even once the first string has gone" {
  var heap = Collector.new()
  at_a = heap.kept_and_aged("a", times: 2)
  heap.free(at_a[..100])
  expect heap.report().sites[0].strings == 100 and site_report(heap, "a").bytes_saved == 0

  heap.kept_and_aged("b")
  expect site_report(heap, "b").bytes_saved == 100_000 and site_report(heap, "a").bytes_saved == 0

  heap.free(at_a[100..])
  expect site_report(heap, "b").bytes_saved == 0

  heap.kept_and_aged("c")
  expect site_report(heap, "c").bytes_saved == 100_000 and site_report(heap, "b").bytes_saved == 0
}

test "a new collector has no work, and its report is just the headings and the total" {
  var heap = Collector.new(Options { min_age: 1 })
  expect heap.collect() == 0 and heap.deduplicate(100) == 0
  expect "{heap.report()}" == """
    site  standing  strings  examined  duplicates  bytes  saved
    0 bytes saved, 0 in use
    """
}

test "a Thai mark in a site's name takes no column of the table" {
  var heap = Collector.new(Options { min_age: 1 })
  _ = heap.new_copy(heap.new_string(heap.site("ท้ายจดหมาย"), footer))
  _ = heap.new_string(heap.site("link"), "/a")
  expect "{heap.report()}" == """
    site       standing  strings  examined  duplicates  bytes  saved
    ท้ายจดหมาย  on_trial        2         0           0     54     27
    link       on_trial        1         0           0      2      0
    27 bytes saved, 29 in use
    """
}

test "a replaced part's saving moves to the message's site, and ties go by the sites' order" {
  var heap = Collector.new(Options { min_age: 1 })
  (_, edits, b) = (heap.site("a"), heap.site("edits"), heap.site("b"))
  kept_string(edit heap, "a", footer)
  heap.collect()
  message = heap.new_message(edits, [Part { site: b, text: footer }])
  heap.keep(message)
  heap.collect()
  kept_copy(edit heap, message)
  expect site_report(heap, "b").bytes_saved == 54

  heap.set_text(message, footer)
  expect site_report(heap, "b").bytes_saved == 27
  expect site_report(heap, "edits").strings == 1 and site_report(heap, "edits").bytes_saved == 0

  expect heap.collect() == 55
  report = heap.report()
  expect report.sites.map(site => (site.name, site.bytes_saved))
    == [("edits", 27), ("b", 27), ("a", 0)]
  expect report.body_bytes == 27
}
