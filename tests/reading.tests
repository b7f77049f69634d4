// Sizing a message or a string, and adding its text to a buffer.

import dedup { Collector, Problem }

import ./letters { Letters, footer, kept_message, whole_text }

test "a message and a range of it are added to the end of a buffer" {
  Letters { heap, to_ann, string, .. } = Letters.new()
  expect heap.size(to_ann) == 37 and heap.size(string) == 27

  var buffer = ">"
  heap.read(to_ann, edit buffer)
  heap.read_range(to_ann, 5, 19, edit buffer)
  expect buffer == ">Dear Ann, ขอบคุณค่ะAnn, ขอบ"
  expect whole_text(heap, string) == footer
}

test "a refused read leaves the buffer as it was" {
  var letters = Letters.new(), buffer = ">"
  edit heap = letters.heap
  expect heap.read_range(letters.to_ann, 8, 11, edit buffer) fails :splits_character
  (start, end) = each((0, 38), (9, 8), (-1, 0), (11, 38), (Int.min_value(), Int.max_value()))
  expect heap.read_range(letters.to_ann, start, end, edit buffer) fails :out_of_range

  record = heap.new_record([letters.string])
  expect heap.size(record) fails :not_a_string
  expect heap.read(record, edit buffer) fails :not_a_string
  expect heap.read_range(record, 0, 0, edit buffer) fails :not_a_string

  heap.release(letters.to_ann)
  heap.collect()
  expect heap.size(letters.to_ann) fails :collected
  expect heap.read(letters.to_ann, edit buffer) fails :collected
  expect heap.read_range(letters.to_ann, 0, 0, edit buffer) fails :collected
  expect buffer == ">"
}

test "every range of a message or a string reads as that of its text, or is refused" {
  var heap = Collector.new()
  texts: List<Str> = each([], ["ก"], ["a", "คุณ", "é", "bc", "😀!"])
  whole = texts.join("")
  object = if each(true, false) {
    kept_message(edit heap, texts.map(text => ("body"[..], text)))
  } else {
    heap.new_string(heap.site("body"), whole)
  }

  for start in -1..whole.size + 2 {
    for end in -1..whole.size + 2 {
      var buffer = ">", refusal: Problem? = none
      heap.read_range(object, start, end, edit buffer) catch problem { refusal = problem }
      if not 0 <= start <= end <= whole.size {
        expect refusal == :out_of_range and buffer == ">"
      } else if [start, end].any(at => whole.bytes[..at].utf8() is none) {
        expect refusal == :splits_character and buffer == ">"
      } else {
        expect refusal is none and buffer == ">" + whole[start..end]
      }
    }
  }
}
