// Making messages, sharing their parts and collecting them.

import dedup { Collector, Options, Part, Problem }

import ./letters { Letters, footer, kept_message, parts_of, site_report }

test "parts share a body with each other and with a plain string" {
  Letters { heap, to_ann, .. } = Letters.new()
  expect parts_of(heap, to_ann) == ["Dear Ann, ", footer]

  report = heap.report()
  expect (report.messages, report.records, report.strings) == (2, 0, 5)
  expect (report.body_bytes, report.bytes_saved) == (46, 54)
  expect site_report(heap, "footer").bytes_saved == 54
}

test "a message lives while a record holds it, and its parts go when it does" {
  var letters = Letters.new()
  edit heap = letters.heap
  record = heap.new_record([letters.to_bo])
  heap.keep(record)
  heap.release(letters.to_ann)
  heap.release(letters.to_bo)
  heap.collect()
  expect heap.part_count(letters.to_ann) fails :collected
  expect parts_of(heap, letters.to_bo) == ["Dear Bo, ", footer]
  var report = heap.report()
  expect (report.messages, report.records, report.strings, report.bytes_saved) == (1, 1, 3, 27)

  heap.release(record)
  heap.release(letters.string)
  heap.collect()
  report = heap.report()
  expect (report.messages, report.strings, report.body_bytes, report.table_entries) == (0, 0, 0, 0)
}

test "a dead cycle takes its messages with it, unless something else holds them" {
  var heap = Collector.new()
  lost = kept_message(edit heap, [("body", "lost")])
  kept = kept_message(edit heap, [("body", "kept")])
  first = heap.new_record([lost, lost, kept])
  heap.set_field(first, 0, heap.new_record([first, lost, kept]))
  heap.release(lost)
  heap.collect()
  expect not heap.is_alive(lost) and parts_of(heap, kept) == ["kept"]
  expect (heap.report().messages, heap.report().records, heap.report().strings) == (1, 0, 1)
}

test "empty parts are dropped, and equal neighbors aren't merged" {
  var heap = Collector.new(Options { min_age: 1 })
  blank = kept_message(edit heap, [("body", "")])
  bare = kept_message(edit heap, [])
  twice = kept_message(edit heap, [("body", "มาก"), ("body", ""), ("body", "มาก")])
  heap.collect()
  expect heap.part_count(blank) == 0 and heap.part_count(bare) == 0 and blank != bare
  expect parts_of(heap, twice) == ["มาก", "มาก"] and heap.report().bytes_saved == 9
}

test "the three kinds of object aren't mistaken for each other" {
  var letters = Letters.new()
  edit heap = letters.heap
  (message, string, record) = (letters.to_ann, letters.string, heap.new_empty_record(1))
  report = heap.report()
  expect heap.text(message) fails :not_a_string
  expect heap.bytes(message) fails :not_a_string
  expect heap.shares_body(message, string) fails :not_a_string
  expect heap.shares_body(string, message) fails :not_a_string
  expect heap.field_count(message) fails :not_a_record
  expect heap.field(message, 0) fails :not_a_record
  expect heap.set_field(message, 0, string) fails :not_a_record
  expect heap.part_count(each(string, record)) fails :not_a_message
  expect heap.part_text(each(string, record), 0) fails :not_a_message
  expect heap.part_text(message, each(-1, 2, Int.max_value())) fails :out_of_range
  expect heap.report() == report
}

test "a problem's wording is true of either of the other kinds" {
  expect "{Problem.not_a_string}" == "the object isn't a string"
  expect "{Problem.not_a_record}" == "the object isn't a record"
  expect "{Problem.not_a_message}" == "the object isn't a message"
}

test "a message with an unknown site is refused, and leaves no part behind" {
  var heap = Collector.new(), other = Collector.new()
  (known, _, unknown) = (heap.site("body"), other.site("first"), other.site("second"))
  report = heap.report()
  first = Part { site: known, text: "a" }
  expect heap.new_message(unknown, [first]) fails :unknown_site
  expect heap.new_message(known, [
    first,
    Part { site: unknown, text: each("", "b") },
  ]) fails :unknown_site

  expect heap.report() == report
}

test "a collected string's Ref doesn't lead to the part that takes its slot" {
  var heap = Collector.new()
  gone = List.filled_by(3, _ => heap.new_string(heap.site("body"), "gone"))
  heap.collect()
  kept_message(edit heap, [("body", "a"), ("body", "b")])
  for string in gone { expect heap.text(string) fails :collected }
}
