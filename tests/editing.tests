// Editing a message, and what that does to each of its parts.

import dedup { Collector, Options, Part }

import ./letters { Letters, footer, kept_message, parts_of, site_report, whole_text }

fn savings(heap: Collector) -> (Size, Size) {
  report = heap.report()
  (report.bytes_saved, report.body_bytes)
}

test "the parts that an edit doesn't touch go on being shared" {
  var letters = Letters.new()
  edit heap = letters.heap
  heap.append(letters.to_ann, " P.S.")
  heap.splice(letters.to_ann, 5, 8, "มาลี")
  expect parts_of(heap, letters.to_ann) == ["Dear ", "มาลี", ", ", footer, " P.S."]
  expect heap.size(letters.to_ann) == 51 and savings(heap) == (54, 60)
  expect ["greeting", "footer", "edits"].map(name => site_report(heap, name).strings) == [3, 3, 2]
  expect whole_text(heap, letters.to_bo) == "Dear Bo, {footer}"
  expect heap.text(letters.string) == footer
}

test "a part that's cut or covered stops being shared at once" {
  var letters = Letters.new()
  edit heap = letters.heap
  heap.splice(letters.to_ann, 8, 19, "!")
  expect parts_of(heap, letters.to_ann) == ["Dear Ann", "!", "คุณค่ะ"] and savings(heap) == (27, 63)

  heap.set_text(letters.to_bo, "Bye")
  expect parts_of(heap, letters.to_bo) == ["Bye"] and savings(heap) == (0, 57)
  expect heap.text(letters.string) == footer
}

test "what's left of a cut part starts at age 0, and the other parts keep their ages" {
  var heap = Collector.new()
  messages = ["Ann", "Bo"].map(name => {
    (kept_message(edit heap, [("body", "Hello NAME, welcome. "), ("footer", footer)]), name)
  })

  for _ in 0..2 { heap.collect() }
  for (message, name) in messages { heap.splice(message, 6, 10, name) }
  expect List.filled_by(3, _ => (heap.collect(), heap.report().bytes_saved))
    == [(83, 27), (0, 27), (62, 44)]

  expect site_report(heap, "body").bytes_saved == 17
}

test "a refused edit changes nothing" {
  var letters = Letters.new()
  edit heap = letters.heap
  report = heap.report()
  expect heap.splice(letters.to_ann, 8, 11, "x") fails :splits_character
  (start, end) = each((0, 38), (9, 8), (-1, 0), (11, 38), (Int.min_value(), Int.max_value()))
  expect heap.splice(letters.to_ann, start, end, "x") fails :out_of_range
  expect heap.report() == report and parts_of(heap, letters.to_ann) == ["Dear Ann, ", footer]
}

test "an empty edit cuts a part that it's inside, and not those that it's between" {
  var letters = Letters.new()
  edit heap = letters.heap
  heap.splice(letters.to_ann, 10, 10, "")
  expect heap.part_count(letters.to_ann) == 2 and heap.report().bytes_saved == 54

  heap.splice(letters.to_ann, 13, 13, "")
  expect whole_text(heap, letters.to_ann) == "Dear Ann, {footer}"
  expect heap.part_count(letters.to_ann) == 3 and heap.report().bytes_saved == 27
}

test "a message can gain its first part, and lose its last" {
  var heap = Collector.new()
  message = kept_message(edit heap, [("body", "")])
  expect heap.size(message) == 0 and heap.part_count(message) == 0
  heap.append(message, "a")
  heap.append(message, "")
  expect parts_of(heap, message) == ["a"]
  heap.set_text(message, "")
  expect heap.part_count(message) == 0 and heap.report().strings == 0
}

// Each part is a byte longer than the one before, so the work says which was examined.
test "the parts around an edit keep their places in the queue" {
  var heap = Collector.new(Options { min_age: 1, budget: 0 })
  message = kept_message(edit heap, ["a", "bb", "ccc", "dddd"].map(text => ("body"[..], text[..])))
  heap.collect()
  heap.splice(message, 1, 3, "new")
  expect site_report(heap, "body").waiting == 3
  for done, size in [1, 3, 4] {
    expect heap.deduplicate(size) == size and site_report(heap, "body").examined == done
    expect heap.deduplicate(1) == 1 and site_report(heap, "body").examined == done + 1
  }

  expect heap.deduplicate(100) == 0
}

test "a search that's paused in a part goes on, unless the edit cuts that part" {
  var heap = Collector.new(Options { min_age: 1, budget: 0 })
  kept_message(edit heap, [("footer", footer)])
  message = kept_message(edit heap, [("footer", footer)])
  heap.collect()
  expect heap.deduplicate(28 + 40) == 28 + 40

  is_cut = each(true, false)
  at = if is_cut { 3 } else { 0 }
  heap.splice(message, at, at, "!")
  expect heap.deduplicate(100) == if is_cut { 0 } else { 15 }
  expect heap.report().bytes_saved == if is_cut { 0 } else { 27 }
  expect whole_text(heap, message) == "{footer[..at]}!{footer[at..]}"
}

test "a string that takes a removed part's slot doesn't take its age or its turn" {
  var heap = Collector.new(Options { min_age: 3, budget: 0 })
  long = footer.repeat(10)
  message = kept_message(edit heap, List.filled(200, ("footer"[..], long[..])))
  for _ in 0..each(0..4) { heap.collect() }
  heap.set_text(message, "")
  for _ in 0..200 { heap.keep(heap.new_string(heap.site("footer"), long)) }
  for _ in 0..3 {
    expect heap.deduplicate(1 << 30) == 0
    heap.collect()
  }

  heap.deduplicate(1 << 30)
  expect heap.report().bytes_saved == 199 * long.size
}

test "a message's and a large part's sites can be too wide for their objects" {
  var heap = Collector.new()
  sites = List.filled_by(0x10001, n => heap.site("{n}"))
  message = heap.new_message(sites[0x10000], [Part { site: sites[0xffff], text: "-".repeat(9000) }])
  heap.splice(message, 4500, 4500, "+")
  used = heap.report().sites.filter(site => site.strings > 0)
  expect used.map(site => (site.name, site.bytes)) == [("65535", 9000), ("65536", 1)]
}
