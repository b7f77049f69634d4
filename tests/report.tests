import dedup { Collector, Options, Ref }

fn Collector.kept(edit self, site_name: Str, text: Str) -> Ref {
  string = @new_string(@site(site_name), text)
  @keep(string)
  string
}

fn Collector.saved_by(self, site_name: Str) -> Int? {
  @report().sites.first_where(site => site.name == site_name)?.bytes_saved
}

test "the saving goes to the site whose string gave up its body, for as long as it lasts" {
  var heap = Collector.new(Options { min_age: 1 })
  _ = heap.kept("scrap", "x")
  heap.release(heap.kept("scrap", "y"))  // This leaves an early slot for a later string.
  original = heap.kept("template", "0123456789")
  heap.collect()
  copies = [heap.kept("footer", "0123456789"), heap.kept("footer", "0123456789")]
  heap.collect()
  expect heap.saved_by("template") == 0 and heap.saved_by("footer") == 20

  heap.release(original)
  heap.collect()
  expect heap.saved_by("footer") == 10

  heap.append(copies[0], "!")
  expect heap.saved_by("footer") == 0
}

test "a body that's in the table is freed with its last string" {
  var heap = Collector.new(Options { min_age: 1 })
  strings = [heap.kept("footer", "Kind regards"), heap.kept("footer", "Kind regards")]
  heap.collect()
  expect heap.report().table_entries == 1 and heap.report().arena_bytes == 12

  for string in strings {
    if each(true, false) { heap.release(string) } else { heap.set_text(string, "") }
  }

  heap.collect()
  expect heap.report().table_entries == 0 and heap.report().arena_bytes == 0
}

test "the table keeps to its size" {
  var heap = Collector.new(Options { min_age: 1, table_capacity: 50, sample_every: 1 })
  for n in 0..2000 { _ = heap.kept("token", "{n}") }
  heap.collect()
  expect heap.report().table_entries == 50
}

test "strings that the budget hasn't reached are reported as waiting" {
  var heap = Collector.new(Options { min_age: 1, budget: 4 + 7 })
  for _ in 0..5 { _ = heap.kept("footer", "abc") }
  heap.collect()
  site = heap.report().sites[0]
  expect (site.examined, site.duplicates, site.waiting, site.work) == (2, 1, 3, 11)
}

test "a report prints as a table, with the best site first" {
  var heap = Collector.new(Options { min_age: 1 })
  for n in 0..100 {
    _ = [heap.kept("token", "{n}"), heap.kept("greeting", "สวัสดี")]
  }

  heap.collect()
  expect "{heap.report()}" == """
    site      standing    strings  examined  duplicates  bytes  saved
    greeting  productive      100       100          99  1,800  1,782
    token     on_trial        100       100           0    190      0
    1,782 bytes saved, 208 in use
    """
}

fn Collector.kept_and_aged(edit self, site_name: Str, times: Size = 1) -> ignorable List<Ref> {
  strings = List.filled_by(100 * times, n => @kept(site_name, (n % 100).zero_pad(1000)))
  for _ in 0..3 { @collect() }
  strings
}

fn Collector.free(edit self, strings: [Ref]) {
  for string in strings { @release(string) }
  @collect()
}

test "the saving goes to the site that gave up its body, even once the first string has gone" {
  var heap = Collector.new()
  at_a = heap.kept_and_aged("a", times: 2)
  heap.free(at_a[..100])
  expect heap.report().sites[0].strings == 100 and heap.saved_by("a") == 0

  heap.kept_and_aged("b")
  expect heap.saved_by("b") == 100_000 and heap.saved_by("a") == 0

  heap.free(at_a[100..])
  expect heap.saved_by("b") == 0

  heap.kept_and_aged("c")
  expect heap.saved_by("c") == 100_000 and heap.saved_by("b") == 0
}
