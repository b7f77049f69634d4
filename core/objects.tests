import random

fn Objects.add_numbered(edit self, number: u32) -> Ref { @add_string(0, () => :own(number)) }

// Returns the numbers of the strings that were freed. A string's number is its body's id.
fn Objects.collect_numbers(edit self) -> List<u32> {
  var bodies = Bodies.new()
  numbers = List.filled_by(4, _ => bodies.seal(bodies.add(0, "text"), hash: 0, string: 0))
  @collect(edit bodies)
  numbers.filter(number => not bodies.is_live(number))
}

test "a cycle lives while it has a root, and no longer" {
  var objects = Objects.new()
  inner = objects.add_record([objects.add_numbered(1), objects.add_numbered(2)])
  outer = objects.add_record([inner])
  objects.set_field(inner, 1, outer)
  objects.keep(outer)
  expect objects.collect_numbers() == [2]

  objects.release(outer)
  expect objects.collect_numbers() == [1]
  expect objects.record_count == 0 and objects.fields.is_empty()
}

test "a cycle that's closed through old records is freed with its last root" {
  var objects = Objects.new()
  a = objects.add_empty_record(1)
  b = objects.add_record([a])
  c = objects.add_record([b])
  objects.keep(c)
  _ = objects.collect_numbers()
  objects.set_field(a, 0, c)
  _ = objects.collect_numbers()
  expect [a, b, c].all(record => objects.is_alive(record))

  objects.release(c)
  _ = objects.collect_numbers()
  expect not [a, b, c].any(record => objects.is_alive(record))
}

test "a root has to be released as often as it was kept" {
  var objects = Objects.new()
  string = objects.add_numbered(1)
  objects.keep(string)
  objects.keep(string)
  objects.release(string)
  expect objects.collect_numbers().is_empty()

  objects.release(string)
  expect objects.release(string) fails :not_kept
  expect objects.collect_numbers() == [1]
}

test "a freed object isn't mistaken for the one that takes its slot" {
  var objects = Objects.new()
  first = objects.add_numbered(1)
  _ = objects.collect_numbers()
  second = objects.add_numbered(2)
  expect second.slot == first.slot and second != first
  expect objects.string_slot(first) fails :collected
  expect objects.add_record([second, first]) fails :collected
  expect objects.keep(first) fails :collected
  expect objects.record_count == 0
}

test "a slot that's reused hundreds of times never revives an old Ref" {
  var objects = Objects.new(), earlier = List<Ref>()
  objects.keep(objects.add_numbered(0))
  for _ in 0..600 {
    ref = objects.add_numbered(1)
    expect ref.slot == 1
      and objects.is_alive(ref)
      and not earlier.any(gone => objects.is_alive(gone))
    earlier.push(ref)
    _ = objects.collect_numbers()
  }
}

test "a slot is retired before its generation can wrap around" {
  var objects = Objects.new()
  _ = objects.add_numbered(0)
  _ = objects.collect_numbers()
  objects.set_generation(0, last_generation - 1)

  expect objects.add_numbered(1).slot == 0
  _ = objects.collect_numbers()
  expect objects.add_numbered(2).slot == 1
}

test "a field outside its record is refused, and so is a record that's too large" {
  var objects = Objects.new()
  record = objects.add_empty_record(2)
  _ = objects.add_empty_record(2)
  index = each(-1, 2, Int.max_value())
  expect objects.field(record, index) fails :out_of_range
  expect objects.set_field(record, index, record) fails :out_of_range
  expect objects.add_empty_record((1 << 32) - 4) fails :full
}

test "a long chain of records doesn't overflow the stack" {
  var objects = Objects.new()
  var head = objects.add_numbered(1)
  for _ in 0..100_000 { head = objects.add_record([head]) }
  objects.keep(head)
  expect objects.collect_numbers().is_empty() and objects.record_count == 100_000
}

test "a dead cycle lets go of a record that a root still leads to" {
  var objects = Objects.new()
  survivor = objects.add_record([objects.add_numbered(1)])
  objects.keep(if each(true, false) { survivor } else { objects.add_record([survivor]) })
  first = objects.add_record([survivor, survivor, objects.add_numbered(2)])
  objects.set_field(first, 0, objects.add_record([first, objects.add_numbered(3)]))
  expect objects.collect_numbers().sorted() == [2, 3]
  expect objects.is_alive(survivor)

  objects.drop_hold(survivor.slot, :root)
  expect not objects.objects[survivor.slot].is_held()
}

test "an object with many holds lives until the last has gone" {
  var objects = Objects.new()
  popular = objects.add_record([objects.add_numbered(1), objects.add_numbered(2)])
  if each(false, true) { objects.set_field(popular, 1, popular) }
  holders = List.filled_by(each(28, 29, 30, 31, 32, 600), _ => objects.add_record([popular]))
  for holder in holders { objects.keep(holder) }
  for holder in holders {
    expect not objects.collect_numbers().has(1)
    objects.release(holder)
  }

  expect objects.collect_numbers().has(1)
  expect objects.record_count == 0 and objects.extra_holds.is_empty()
}

test "a long ring of records is freed without overflowing the stack" {
  var objects = Objects.new()
  tail = objects.add_empty_record(1)
  var head = tail
  for _ in 0..100_000 { head = objects.add_record([head]) }
  if each(true, false) { objects.set_field(tail, 0, head) }
  expect objects.collect_numbers().is_empty() and objects.record_count == 0
}

test "a record's size and a string's site can be too wide for their objects" {
  var objects = Objects.new()
  wide: u32 = each(0xfffe, 0xffff, 0x10000)
  string = objects.add_string(wide, () => :own(1))
  record = objects.add_empty_record(wide)
  objects.set_field(record, Int(wide) - 1, string)
  objects.keep(record)
  expect objects.collect_numbers().is_empty()
  expect objects.site(string.slot, Chunks.new()) == wide and objects.field_count(record) == wide

  objects.release(record)
  expect objects.collect_numbers() == [1] and objects.wide_details.is_empty()
}

// Counts each object's holds again from the roots and the live records' fields, and expects the
// stored counts to be just those.
fn Objects.audit(self) {
  var holds = List.filled_by(@objects.size, slot => Int(@kept.has(u32(slot))))
  var field_count = 0
  for slot, object in @objects {
    if not object.is_record() { continue }
    record = @ref_to(u32(slot))
    field_count += @field_count(record)
    for index in 0..@field_count(record) {
      if @field(record, index) is some(held) { holds[held.slot] += 1 }
    }
  }

  for slot, object in @objects {
    batches = @extra_holds.get(u32(slot)) else 0
    expect object.holds() + batches * hold_batch == holds[slot]
    expect object.is_held() == (holds[slot] > 0)
    expect not object.is_vacant() or holds[slot] == 0
  }

  expect field_count == @fields.size - @dead_fields
  expect @record_count == @objects.count(object => object.is_record())
  expect @string_count == @objects.count(object => object.is_string())
}

// Traces from the roots, and takes no notice of the counts.
fn Objects.reachable(self, refs: [Ref]) -> List<Ref> {
  var reached = Set<Slot>(), to_visit = refs.filter(ref => @kept.has(ref.slot))
  while to_visit.pop() is some(ref) {
    if not reached.add(ref.slot) or not @is_record(ref.slot) { continue }
    for index in 0..@field_count(ref) {
      if @field(ref, index) is some(held) { to_visit.push(held) }
    }
  }

  refs.filter(ref => reached.has(ref.slot))
}

// Each u8 picks a live object or a field. `crowd` makes a record that holds one object many times.
type Step =
  | string
  | record(u8, u8)
  | crowd(u8, u8)
  | set_field(u8, u8, u8?)
  | keep(u8)
  | release(u8)
  | collect

fn audit_run(steps: [Step]) {
  var objects = Objects.new(), bodies = Bodies.new(), alive = List<Ref>()
  for step in steps {
    if alive.is_empty() or step is :string {
      alive.push(objects.add_string(0, () => bodies.add(0, "text")))
    }

    picks = List.filled_by(256, pick => alive[pick % alive.size])
    match step {
      :string => {}
      :record(a, b) => alive.push(objects.add_record([picks[a], picks[b]]))
      :crowd(a, size) => alive.push(objects.add_record(List.filled(size % 70, picks[a])))
      :set_field(a, index, value) => objects.set_field(
        picks[a],
        index % 2,
        value.map(b => picks[b]),
      ) catch _ {}
      :keep(a) => objects.keep(picks[a])
      :release(a) => objects.release(picks[a]) catch :not_kept {}
      :collect => {
        reachable = objects.reachable(alive)
        objects.collect(edit bodies)
        alive.retain(ref => objects.is_alive(ref))
        expect alive == reachable
      }
    }

    objects.audit()
  }
}

test "each object's count is the fields and roots that hold it" (steps: List<Step>) {
  audit_run(steps)
}

// Generated lists seldom close a cycle, and then leave it hanging from a live record.
test "the counts stay exact through many searches for dead cycles" {
  var rng = random.new(each(0..40))
  audit_run(List.filled_by(400, _ => {
    (a, b, c) = (u8(rng.below(256)), u8(rng.below(256)), u8(rng.below(256)))
    match rng.below(20) {
      0 => Step.string
      1..=4 => :record(a, b)
      5 | 6 => :crowd(a, b)
      7..=11 => :set_field(a, b, if c < 32 { none } else { c })
      12..=14 => :keep(a)
      15..=17 => :release(a)
      else => :collect
    }
  }))
}
