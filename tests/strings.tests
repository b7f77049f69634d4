import dedup { Collector }

test "a record keeps the strings in its fields alive until it's released" {
  var heap = Collector.new()
  draft = heap.new_string(heap.site("test"), "a draft that nothing refers to")
  greeting = heap.new_string(heap.site("test"), "สวัสดีค่ะ")
  record = heap.new_record([greeting])
  heap.keep(record)
  heap.collect()
  expect heap.text(try heap.field(record, 0)) == "สวัสดีค่ะ"
  expect heap.text(draft) fails :collected

  heap.release(record)
  heap.collect()
  expect not heap.is_alive(record) and not heap.is_alive(greeting)
}

test "an edit that would cut a Thai character in two is refused" {
  var heap = Collector.new()
  name = heap.new_string(heap.site("test"), "คุณ")
  expect heap.splice(name, 1, 3, "") fails :splits_character
  expect heap.splice(name, 3, 8, "") fails :splits_character
  heap.splice(name, 3, 6, "")
  expect heap.text(name) == "คณ"
}

test "an edit outside the string is refused" {
  var heap = Collector.new()
  word = heap.new_string(heap.site("test"), "abc")
  (start, end) = each((-1, 0), (2, 1), (0, 4), (Int.min_value(), Int.max_value()))
  expect heap.splice(word, start, end, "x") fails :out_of_range
  expect heap.text(word) == "abc"
}

test "a string can be appended to itself" {
  var heap = Collector.new()
  word = heap.new_string(heap.site("test"), "มาก")
  heap.append(word, copy heap.text(word))
  expect heap.text(word) == "มากมาก"
}

test "strings and records aren't mistaken for each other" {
  var heap = Collector.new()
  expect heap.field_count(heap.new_string(heap.site("test"), "abc")) fails :not_a_record
  expect heap.set_text(heap.new_empty_record(1), "abc") fails :not_a_string
}
