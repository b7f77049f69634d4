fn Objects.add_numbered(edit self, number: u32) -> Ref { @add_string(0, () => :own(number)) }

// Returns the numbers of the strings that were freed.
fn Objects.collect_numbers(edit self) -> List<u32> {
  var freed = List<u32>()
  @collect(place => if place is :own(number) { freed.push(number) })
  freed
}

test "a cycle lives while it has a root, and no longer" {
  var objects = Objects.new()
  inner = objects.add_record([objects.add_numbered(1), objects.add_numbered(2)])
  outer = objects.add_record([inner])
  objects.set_field(inner, 1, outer)
  objects.keep(outer)
  expect objects.collect_numbers() == [2]

  objects.release(outer)
  expect objects.collect_numbers() == [1]
  expect objects.record_count == 0 and objects.fields.is_empty()
}

test "a root has to be released as often as it was kept" {
  var objects = Objects.new()
  string = objects.add_numbered(1)
  objects.keep(string)
  objects.keep(string)
  objects.release(string)
  expect objects.collect_numbers().is_empty()

  objects.release(string)
  expect objects.release(string) fails :not_kept
  expect objects.collect_numbers() == [1]
}

test "a freed object isn't mistaken for the one that takes its slot" {
  var objects = Objects.new()
  first = objects.add_numbered(1)
  _ = objects.collect_numbers()
  second = objects.add_numbered(2)
  expect second.slot == first.slot and second != first
  expect objects.string_slot(first) fails :collected
  expect objects.add_record([second, first]) fails :collected
  expect objects.keep(first) fails :collected
  expect objects.record_count == 0
}

test "a slot that's reused hundreds of times never revives an old Ref" {
  var objects = Objects.new(), earlier = List<Ref>()
  objects.keep(objects.add_numbered(0))
  for _ in 0..600 {
    ref = objects.add_numbered(1)
    expect ref.slot == 1
      and objects.is_alive(ref)
      and not earlier.any(gone => objects.is_alive(gone))
    earlier.push(ref)
    _ = objects.collect_numbers()
  }
}

test "a slot is retired before its generation can wrap around" {
  var objects = Objects.new()
  _ = objects.add_numbered(0)
  _ = objects.collect_numbers()
  objects.set_generation(0, last_generation - 1)

  expect objects.add_numbered(1).slot == 0
  _ = objects.collect_numbers()
  expect objects.add_numbered(2).slot == 1
}

test "a field outside its record is refused, and so is a record that's too large" {
  var objects = Objects.new()
  record = objects.add_empty_record(2)
  _ = objects.add_empty_record(2)
  index = each(-1, 2, Int.max_value())
  expect objects.field(record, index) fails :out_of_range
  expect objects.set_field(record, index, record) fails :out_of_range
  expect objects.add_empty_record((1 << 32) - 4) fails :full
}

test "a long chain of records doesn't overflow the stack" {
  var objects = Objects.new()
  var head = objects.add_numbered(1)
  for _ in 0..100_000 { head = objects.add_record([head]) }
  objects.keep(head)
  expect objects.collect_numbers().is_empty() and objects.record_count == 100_000
}

test "a dead cycle lets go of a record that a root still leads to" {
  var objects = Objects.new()
  survivor = objects.add_record([objects.add_numbered(1)])
  objects.keep(if each(true, false) { survivor } else { objects.add_record([survivor]) })
  first = objects.add_record([survivor, survivor, objects.add_numbered(2)])
  objects.set_field(first, 0, objects.add_record([first, objects.add_numbered(3)]))
  expect objects.collect_numbers().sorted() == [2, 3]
  expect objects.is_alive(survivor)

  objects.drop_hold(survivor.slot)
  expect not objects.objects[survivor.slot].is_held()
}

test "an object with many holds lives until the last has gone" {
  var objects = Objects.new()
  popular = objects.add_record([objects.add_numbered(1), objects.add_numbered(2)])
  if each(false, true) { objects.set_field(popular, 1, popular) }
  holders = List.filled_by(each(30, 31, 32, 600), _ => objects.add_record([popular]))
  for holder in holders { objects.keep(holder) }
  for holder in holders {
    expect not objects.collect_numbers().has(1)
    objects.release(holder)
  }

  expect objects.collect_numbers().has(1)
  expect objects.record_count == 0 and objects.extra_holds.is_empty()
}

test "a long ring of records is freed without overflowing the stack" {
  var objects = Objects.new()
  tail = objects.add_empty_record(1)
  var head = tail
  for _ in 0..100_000 { head = objects.add_record([head]) }
  if each(true, false) { objects.set_field(tail, 0, head) }
  expect objects.collect_numbers().is_empty() and objects.record_count == 0
}

test "a record's size and a string's site can be too wide for their objects" {
  var objects = Objects.new()
  wide: u32 = each(0xfffe, 0xffff, 0x10000)
  string = objects.add_string(wide, () => :own(1))
  record = objects.add_empty_record(wide)
  objects.set_field(record, Int(wide) - 1, string)
  objects.keep(record)
  expect objects.collect_numbers().is_empty()
  expect objects.site(string.slot, Chunks.new()) == wide and objects.field_count(record) == wide

  objects.release(record)
  expect objects.collect_numbers() == [1] and objects.wide_details.is_empty()
}
