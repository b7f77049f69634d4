// How claims speak of messages.

part of dedup

// What a string or a message reads. It's none for a record, or once the object is collected.
pub spec fn Collector.whole_text_of(self, ref: Ref) -> [u8]? {
  if @is_message(ref) { @text_in(@parts_of(ref)) } else { @text_of(ref) }
}

pub spec fn Collector.is_message(self, ref: Ref) -> Bool {
  @is_alive(ref) and @objects.list_at(slot_in(ref)) is not none
}

// A part has no Ref, so claims know it by its slot.
spec fn Collector.parts_of(self, ref: Ref) -> [Slot] {
  if @is_alive(ref) { @objects.parts_at(slot_in(ref)) } else { [] }
}

spec fn Collector.bytes_at(self, slot: Slot) -> [u8] { @objects.text_at(@bodies, slot) else [] }

spec fn Collector.text_in(self, parts: [Slot]) -> [u8] {
  if parts.size == 0 { return [] }
  @text_in(parts[..parts.size - 1]) + @bytes_at(parts[parts.size - 1])
}

// The text that a message is made from.
pub spec fn text_given(parts: [Part]) -> [u8] {
  if parts.size == 0 { return [] }
  text_given(parts[..parts.size - 1]) + parts[parts.size - 1].text.bytes
}

// Says whether a Ref leads to a message if it did, with the same parts, which have the same bytes.
pub spec fn Collector.has_same_parts(self, before: Collector, ref: Ref) -> Bool {
  @is_message(ref) == before.is_message(ref)
    and @parts_of(ref) == before.parts_of(ref)
    and every slot in before.parts_of(ref) { @bytes_at(slot) == before.bytes_at(slot) }
}

// Says whether a part has the same bytes in the same place, so that it shares what it did, and is
// as old as it was, and is waiting if it was.
spec fn Collector.is_untouched(self, before: Collector, slot: Slot) -> Bool {
  @objects.keeps_string(@bodies, before.objects, before.bodies, slot)
    and @bytes_at(slot) == before.bytes_at(slot)
    and @sharing.ages.age_of(slot) == before.sharing.ages.age_of(slot)
    and @sharing.is_waiting(slot) == before.sharing.is_waiting(slot)
}

// Says whether a message still has each part that ended by `start` or began at `end` or later, and
// those are untouched.
spec fn Collector.keeps_parts_outside(
  self,
  before: Collector,
  message: Slot,
  start: Int,
  end: Int,
) -> Bool {
  was = before.objects.parts_at(message)
  every i in 0..was.size {
    if before.text_in(was[..i + 1]).size <= start or before.text_in(was[..i]).size >= end {
      @objects.parts_at(message).has(was[i]) and @is_untouched(before, was[i])
    }
  }
}

// Says whether some slots hold new parts, with that text between them.
spec fn Collector.has_new_parts(self, parts: [Slot], text: [u8]) -> Bool {
  @text_in(parts) == text and every slot in parts { @sharing.ages.age_of(slot) == 0 }
}

// No Ref, root or field has changed, and no message but one has gained or lost a part.
spec fn Collector.has_only_edited(self, before: Collector, message: Slot) -> Bool {
  @objects.keeps_refs(before.objects)
    and @objects.has_same_lists_but(message, before.objects)
    and @objects.has_same_fields(before.objects)
    and @bytes_read() == before.bytes_read()
}

// Each string and part is untouched, except for those that have been removed.
spec fn Collector.has_only_removed(self, before: Collector, removed: [Slot]) -> Bool {
  every slot: Slot {
    if before.objects.string_at(slot) is not none and not removed.has(slot) {
      @is_untouched(before, slot)
    }
  }
}

spec fn count_given(parts: [Part]) -> Int { parts.count(each => each.text.size > 0) }

// The message has gained a part at `index` for each that was given and isn't empty, and that's all.
spec fn Collector.has_inserted(
  self,
  before: Collector,
  message: Slot,
  index: Int,
  given: [Part],
) -> Bool {
  (was, now) = (before.objects.parts_at(message), @objects.parts_at(message))
  end = index + count_given(given)
  @has_only_edited(before, message)
    and @has_only_removed(before, [])
    and 0 <= index <= was.size
    and now.size == was.size + count_given(given)
    and now[..index] == was[..index]
    and now[end..] == was[index..]
    and @has_new_parts(now[index..end], text_given(given))
}

spec fn Collector.has_inserted_one(
  self,
  before: Collector,
  message: Slot,
  index: Int,
  text: [u8],
) -> Bool {
  (was, now) = (before.objects.parts_at(message), @objects.parts_at(message))
  @has_only_edited(before, message)
    and @has_only_removed(before, [])
    and 0 <= index <= was.size
    and now.size == was.size + 1
    and now == was[..index] + [now[index]] + was[index..]
    and @bytes_at(now[index]) == text
    and @sharing.ages.age_of(now[index]) == 0
}

// The message has lost its parts from `first` up to `end`, and that's all.
spec fn Collector.has_removed(
  self,
  before: Collector,
  message: Slot,
  first: Int,
  end: Int,
) -> Bool {
  was = before.objects.parts_at(message)
  @has_only_edited(before, message)
    and 0 <= first <= end <= was.size
    and @objects.parts_at(message) == was[..first] + was[end..]
    and @has_only_removed(before, was[first..end])
}

// The message has `text` in place of a range, and its parts outside that are as they were.
spec fn Collector.has_replaced(
  self,
  before: Collector,
  message: Slot,
  start: Int,
  end: Int,
  text: Str,
) -> Bool {
  was = before.text_in(before.objects.parts_at(message))
  0 <= start <= end <= was.size
    and @text_in(@objects.parts_at(message)) == was[..start] + text.bytes + was[end..]
    and @keeps_parts_outside(before, message, start, end)
}

spec fn Collector.bytes_before(self, parts: [Slot], position: Position) -> Int {
  @text_in(parts[..min(position.index, parts.size)]).size + position.offset
}

spec fn Collector.is_range(self, parts: [Slot], from: Position, to: Position) -> Bool {
  (start, end) = (@bytes_before(parts, from), @bytes_before(parts, to))
  @is_position(parts, from, start) and @is_position(parts, to, end) and start <= end
}

// Says whether a Position is `at` bytes into the text of some parts.
spec fn Collector.is_position(self, parts: [Slot], position: Position, at: Int) -> Bool {
  position.index <= parts.size
    and @text_in(parts[..position.index]).size + position.offset == at
    and if position.index < parts.size {
      position.offset < @bytes_at(parts[position.index]).size
    } else {
      position.offset == 0
    }
}

// A message reads as it did if its parts do.
pub proof fn reads_the_same(before: Collector, after: Collector, ref: Ref) {
  require before.is_message(ref), after.has_same_parts(before, ref)
  claim after.whole_text_of(ref) == before.whole_text_of(ref)

  same_text_in(before, after, before.parts_of(ref))
}

// A call that leaves every other string and part untouched changes no other string or message.
proof fn others_are_untouched(before: Collector, after: Collector, changed: Ref) {
  require before.is_message(changed) or not before.objects.is_filled(slot_in(changed))
  require after.is_message(changed)
  require every ref: Ref {
    ref == changed or after.is_alive(ref) == before.is_alive(ref)
  }

  require after.objects.has_same_lists_but(slot_in(changed), before.objects)
  require every ref: Ref {
    if before.is_alive(ref) {
      after.is_message(ref) == before.is_message(ref)
        and (after.text_of(ref) is none) == (before.text_of(ref) is none)
    }
  }

  require after.has_only_removed(before, before.parts_of(changed))
  claim after.keeps_others(before, changed) and after.has_copied_nothing(before)

  parts_are_apart(before.objects)
}

proof fn survivors_keep_their_parts(before: Collector, after: Collector) {
  require after.objects.survivors_have_same_parts(before.objects)
  require every slot: Slot {
    if after.objects.string_at(slot) is not none {
      after.objects.text_at(after.bodies, slot) == before.objects.text_at(before.bodies, slot)
    }
  }

  require every ref: Ref {
    if after.is_alive(ref) {
      before.is_alive(ref) and after.is_message(ref) == before.is_message(ref)
    }
  }

  claim every ref: Ref {
    if after.is_alive(ref) { after.has_same_parts(before, ref) }
  }

  parts_are_apart(after.objects)
}

proof fn same_text_in(before: Collector, after: Collector, parts: [Slot]) {
  require every slot in parts { after.bytes_at(slot) == before.bytes_at(slot) }
  claim after.text_in(parts) == before.text_in(parts)

  if parts.size > 0 { same_text_in(before, after, parts[..parts.size - 1]) }
}

proof fn text_is_joined(heap: Collector, first: [Slot], rest: [Slot]) {
  claim heap.text_in(first + rest) == heap.text_in(first) + heap.text_in(rest)

  if rest.size > 0 { text_is_joined(heap, first, rest[..rest.size - 1]) }
}

// One part's bytes come between those of the parts before it and those after it.
proof fn part_is_in_text(heap: Collector, parts: [Slot], index: Int) {
  require 0 <= index < parts.size
  claim heap.text_in(parts[..index + 1])
    == heap.text_in(parts[..index]) + heap.bytes_at(parts[index])
  claim heap.text_in(parts) == heap.text_in(parts[..index + 1]) + heap.text_in(parts[index + 1..])
}

proof fn later_parts_start_later(heap: Collector, parts: [Slot], a: Int, b: Int) {
  require 0 <= a <= b <= parts.size
  claim heap.text_in(parts[..a]).size <= heap.text_in(parts[..b]).size
}

// What's left of a part before a Position that's inside it, and after.
spec fn Collector.head_at(self, parts: [Slot], position: Position) -> [u8] {
  if position.offset == 0 or position.index >= parts.size { return [] }
  @bytes_at(parts[position.index]).first_items(position.offset)
}

spec fn Collector.tail_at(self, parts: [Slot], position: Position) -> [u8] {
  if position.offset == 0 or position.index >= parts.size { return [] }
  bytes = @bytes_at(parts[position.index])
  bytes[min(position.offset, bytes.size)..]
}

// A Position divides the text just where it divides the parts.
proof fn text_is_divided(heap: Collector, parts: [Slot], position: Position, at: Int) {
  spec whole = heap.text_in(parts)

  require heap.is_position(parts, position, at)

  claim 0 <= at <= whole.size and position.parts_begun() <= parts.size
  claim whole[..at] == heap.text_in(parts[..position.index]) + heap.head_at(parts, position)
  claim whole[at..] == heap.tail_at(parts, position) + heap.text_in(parts[position.parts_begun()..])
  claim if position.offset > 0 {
    whole.get(at) == heap.bytes_at(parts[position.index]).get(position.offset)
  }

  text_is_joined(heap, parts[..position.index], parts[position.index..])
  prove parts[..position.index] + parts[position.index..] == parts
  if position.index < parts.size { part_is_in_text(heap, parts, position.index) }
}

// The parts that end by a Position come before it, and those that begin there or later come after.
proof fn parts_are_divided(heap: Collector, parts: [Slot], position: Position, at: Int) {
  require heap.is_position(parts, position, at)
  claim every i in 0..parts.size {
    (heap.text_in(parts[..i + 1]).size <= at) == (i < position.index)
  } by {
    if i < position.index { later_parts_start_later(heap, parts, i + 1, position.index) }
  }

  claim every i in 0..position.parts_begun() {
    heap.text_in(parts[..i]).size < at or heap.bytes_at(parts[i]).size == 0
  } by {
    part_is_in_text(heap, parts, i)
  }
}

proof fn one_more_is_inserted(
  start: Collector,
  before: Collector,
  after: Collector,
  message: Slot,
  index: Int,
  given: [Part],
) {
  require given.size > 0 and given[given.size - 1].text.size > 0
  require before.has_inserted(start, message, index, given[..given.size - 1])
  require after.has_inserted_one(
    before,
    message,
    index + count_given(given[..given.size - 1]),
    given[given.size - 1].text.bytes,
  )
  claim after.has_inserted(start, message, index, given)

  spec next = index + count_given(given[..given.size - 1])
  spec added = before.objects.parts_at(message)[index..next]
  spec now = after.objects.parts_at(message)
  prove count_given(given) == next + 1 - index
  prove every slot in added { after.is_untouched(before, slot) }
  same_text_in(before, after, added)
  prove now[index..next + 1][..next - index] == added
  prove after.text_in(now[index..next + 1]) == text_given(given)
  prove after.has_only_edited(start, message)
  prove after.has_only_removed(start, [])
}

// Removing the parts that a range cuts or covers, and then inserting what's left of them around the
// new text, replaces just that range.
proof fn range_is_replaced(
  before: Collector,
  removed: Collector,
  after: Collector,
  message: Slot,
  from: Position,
  to: Position,
  text: Str,
  added: [Part],
) {
  spec was = before.objects.parts_at(message)
  spec start = before.bytes_before(was, from)
  spec end = before.bytes_before(was, to)

  require before.is_range(was, from, to)
  require removed.has_removed(before, message, from.index, to.parts_begun())
  require after.has_inserted(removed, message, from.index, added)
  require text_given(added) == before.head_at(was, from) + text.bytes + before.tail_at(was, to)

  claim after.has_replaced(before, message, start, end, text)

  spec now = after.objects.parts_at(message)
  spec (left, right) = (was[..from.index], was[to.parts_begun()..])
  spec middle = now[from.index..from.index + count_given(added)]
  prove now == left + middle + right
  prove every i in 0..was.size {
    if i < from.index or i >= to.parts_begun() {
      after.is_untouched(before, was[i]) and now.has(was[i])
    }
  }

  same_text_in(before, after, left)
  same_text_in(before, after, right)
  text_is_joined(after, left, middle)
  text_is_joined(after, left + middle, right)
  text_is_divided(before, was, from, start)
  text_is_divided(before, was, to, end)
  parts_are_divided(before, was, from, start)
  parts_are_divided(before, was, to, end)
}
