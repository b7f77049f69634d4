// Making copies, and reading, editing and collecting them.

import random

import dedup { Collector, Options, Problem, Ref }

import ./letters {
  Letters, footer, kept_copy, kept_message, kept_string, parts_of, site_report, whole_text,
}

test "a string's copies share its body at once, and don't keep it alive" {
  var heap = Collector.new()
  original = kept_string(edit heap, "footer", footer)
  first = heap.new_copy(original)
  expect heap.text(first) == footer and first != original and heap.shares_body(first, original)
  var report = heap.report()
  expect (report.strings, report.body_bytes, report.bytes_saved) == (2, 27, 27)
  site = site_report(heap, "footer")
  expect (site.strings, site.bytes_saved, site.examined, site.work) == (2, 27, 0, 0)

  second = heap.new_copy(first)
  expect heap.shares_body(second, original)
  expect (heap.report().body_bytes, heap.report().bytes_saved) == (27, 54)

  heap.keep(first)
  heap.release(original)
  heap.collect()
  gone = each(original, second)
  expect heap.text(gone) fails :collected
  expect heap.new_copy(gone) fails :collected
  expect heap.text(first) == footer
  report = heap.report()
  expect (report.strings, report.body_bytes, report.bytes_saved) == (1, 27, 0)
}

test "a copy's keeps are counted apart from its original's" {
  var heap = Collector.new(Options { min_age: 1 })
  original = kept_string(edit heap, "footer", footer)
  heap.keep(original)
  copied = kept_copy(edit heap, original)
  heap.release(copied)
  expect heap.release(copied) fails :not_kept
  expect "{Problem.not_kept}" == "the object has been released as often as it was kept"

  heap.release(original)
  heap.collect()
  expect heap.is_alive(original) and not heap.is_alive(copied)
  expect heap.release(copied) fails :collected
  expect "{Problem.collected}" == "the object has been collected"
}

test "the copy of a duplicate shares with its twin too, for no work" {
  var heap = Collector.new(Options { min_age: 1 })
  twins = List.filled_by(2, _ => kept_string(edit heap, "footer", footer))
  expect heap.collect() == 83
  copied = heap.new_copy(twins[1])
  expect twins.all(twin => heap.shares_body(copied, twin)) and heap.report().bytes_saved == 54
  site = site_report(heap, "footer")
  expect (site.examined, site.duplicates, site.work) == (2, 1, 83)
}

test "the copy of an empty string shares nothing" {
  var heap = Collector.new()
  empty = kept_string(edit heap, "footer", "")
  copied = heap.new_copy(empty)
  expect heap.size(copied) == 0 and not heap.shares_body(copied, empty)
  expect heap.report().bytes_saved == 0 and site_report(heap, "footer").strings == 2
}

test "a record isn't copied" {
  var heap = Collector.new()
  record = heap.new_record([kept_string(edit heap, "footer", footer)])
  report = heap.report()
  expect heap.new_copy(record) fails :not_a_string
  expect heap.report() == report
}

// A string that's large or has been edited would otherwise be edited in place.
test "editing a string or its copy never changes the other" {
  var heap = Collector.new(Options { min_age: 1 })
  text = footer.repeat(each(1, 200))
  original = kept_string(edit heap, "footer", text)
  if each(false, true) { heap.append(original, "") }
  if each(false, true) { heap.collect() }
  pair = [original, kept_copy(edit heap, original)]
  edited = each(0, 1)
  heap.splice(pair[edited], 0, 3, "!")
  expect heap.text(pair[edited]) == "!{text[3..]}" and heap.text(pair[1 - edited]) == text
  expect heap.report().bytes_saved == 0
}

test "a message's copy shares each part, and only loses those that are edited" {
  var heap = Collector.new()
  original =
    kept_message(edit heap, [("greeting", "Dear "), ("greeting", "NAME"), ("footer", footer)])
  copied = heap.new_copy(original)
  expect copied != original and parts_of(heap, copied) == ["Dear ", "NAME", footer]
  report = heap.report()
  expect (report.messages, report.strings, report.body_bytes, report.bytes_saved) == (2, 6, 36, 36)
  expect site_report(heap, "greeting").bytes_saved == 9
  expect site_report(heap, "footer").bytes_saved == 27

  heap.splice(copied, 5, 9, "มาลี")
  expect parts_of(heap, copied) == ["Dear ", "มาลี", footer]
  expect parts_of(heap, original) == ["Dear ", "NAME", footer]
  expect site_report(heap, "edits").strings == 1
  expect (heap.report().bytes_saved, heap.report().body_bytes) == (32, 48)
}

test "a message with no parts is copied" {
  var heap = Collector.new()
  copied = heap.new_copy(kept_message(edit heap, []))
  expect heap.part_count(copied) == 0 and heap.report().messages == 2
}

test "a message's copy outlives it in a field, and takes its own parts when it goes" {
  var letters = Letters.new()
  edit heap = letters.heap
  copied = heap.new_copy(heap.new_copy(letters.to_ann))
  record = heap.new_record([copied])
  heap.keep(record)
  heap.set_text(letters.to_ann, "")
  for object in [letters.to_ann, letters.to_bo, letters.string] { heap.release(object) }
  heap.collect()
  expect heap.new_copy(letters.to_ann) fails :collected
  expect parts_of(heap, copied) == ["Dear Ann, ", footer]
  var report = heap.report()
  expect (report.messages, report.strings, report.body_bytes, report.bytes_saved) == (1, 2, 37, 0)

  heap.release(record)
  heap.collect()
  report = heap.report()
  expect (report.messages, report.strings, report.arena_bytes, report.table_entries) == (0, 0, 0, 0)
}

// An object only has room for the first 65,535 sites.
test "a copy has its original's sites, however many sites there are" {
  var heap = Collector.new()
  for n in 0..66_000 { _ = heap.site("site {n}") }
  kept_copy(edit heap, kept_string(edit heap, "footer", footer))
  heap.append(kept_copy(edit heap, kept_message(edit heap, [("footer", footer)])), "!")
  expect site_report(heap, "footer").strings == 4 and site_report(heap, "edits").strings == 1
}

// The copy takes the slot of the string that first had the body, so the report comes to it first.
test "a copy's saving goes to its own site, even once the body's first string has gone" {
  var heap = Collector.new(Options { min_age: 1 })
  first = kept_string(edit heap, "first", footer)
  heap.collect()
  kept_string(edit heap, "second", footer)
  third = kept_string(edit heap, "third", footer)
  heap.collect()
  heap.release(first)
  heap.collect()
  expect ["second", "third"].map(name => site_report(heap, name).bytes_saved) == [0, 27]
  kept_copy(edit heap, third)
  expect ["second", "third"].map(name => site_report(heap, name).bytes_saved) == [0, 54]
}

// Each site's saving grows by just the bytes that it gains, and nothing else about it changes.
fn checked_copy(edit heap: Collector, original: Ref) -> Ref {
  (before, text) = (heap.report(), whole_text(heap, original))
  copied = kept_copy(edit heap, original)
  expect whole_text(heap, copied) == text and whole_text(heap, original) == text

  after = heap.report()
  expect after.body_bytes == before.body_bytes and after.table_entries == before.table_entries
  expect after.bytes_saved == before.bytes_saved + text.size
  for was in before.sites {
    now = site_report(heap, was.name)
    expect now.bytes_saved - was.bytes_saved == now.bytes - was.bytes
    expect (now.standing, now.waiting, now.examined, now.duplicates, now.work)
      == (was.standing, was.waiting, was.examined, was.duplicates, was.work)
  }

  copied
}

test "whatever came before, a copy only adds its bytes to its sites' savings" (seed: u64) {
  var rng = random.new(seed), kept = List<Ref>()
  var heap = Collector.new(Options { min_age: 1, budget: rng.below(400), table_capacity: 8 })
  for _ in 0..400 {
    (site, text) = ("site {rng.below(3)}", footer.repeat(rng.below(3)))
    match if kept.is_empty() { 0 } else { rng.below(14) } {
      0 | 1 => kept.push(kept_string(edit heap, site, text))
      2 => kept.push(kept_message(edit heap, [(site, text), ("site {rng.below(3)}", footer)]))
      3..=5 => kept.push(checked_copy(edit heap, kept[rng.below(kept.size)]))
      6..=10 => heap.release(kept.swap_remove(rng.below(kept.size)))
      11 => heap.set_text(kept[rng.below(kept.size)], text)
      else => heap.collect()
    }
  }
}
