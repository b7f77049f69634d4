// The calls for messages. A message is one text, made of parts that are each shared as a string is.

part of dedup

// One part of a new message.
pub data Part { site: Site, text: Str }

// Makes a message whose text is that of the parts, in order. Empty parts are dropped. The text that
// its edits add belongs to `site`.
pub fn Collector.new_message(edit self, site: Site, parts: [Part]) -> Ref fails Problem {
  claim if succeeds {
    (old self).is_unused(result)
      and @is_message(result)
      and @has_new_parts(@parts_of(result), text_given(parts))
      and @parts_of(result).size == count_given(parts)
      and @keeps_others(old self, result)
  } else {
    identical(self, old self)
  }

  if not @knows(site) or not parts.all(each => @knows(each.site)) { fail :unknown_site }
  count = parts.count(each => not each.text.is_empty())
  if not @has_room_for_message(count) { fail :full }

  spec start = self
  message = @add_empty_message(site, count)
  proof held_is_alive(@objects)
  @insert_parts(slot_in(message), 0, parts)
  proof others_are_untouched(start, self, message)
  prove @parts_of(message)[0..count_given(parts)] == @parts_of(message)
  message
}

// The caller has checked for room.
fn Collector.add_empty_message(edit self, site: Site, capacity: Size) -> Ref {
  claim @objects.has_added(old @objects, result)
    and @is_message(result)
    and @parts_of(result).size == 0
  claim @objects.has_same_fields(old @objects)
  claim every slot: Slot {
    @is_untouched(old self, slot) and @objects.parts_at(slot) == (old @objects).parts_at(slot)
  }

  proof vacant_slot_is_served(@bodies, @objects.places())
  @objects.add_message(site.id, capacity) catch _ { panic("there's a slot for the message") }
}

// The message takes a slot, and each part takes a slot and may take a body.
fn Collector.has_room_for_message(self, part_count: Size) -> Bool {
  @objects.has_room_for(1 + part_count) and @bodies.has_room_for(part_count)
}

fn Collector.has_room_for_parts(self, count: Size) -> Bool {
  @objects.has_room_for(count) and @bodies.has_room_for(count)
}

// The caller has checked for room.
fn Collector.insert_parts(edit self, message: Slot, index: Size, parts: [Part]) {
  proved require @objects.list_at(message) is not none and index <= @objects.parts_at(message).size
  claim @has_inserted(old self, message, index, parts)

  spec start = self
  var next = index
  for done, each in parts {
    invariant next == index + count_given(parts[..done])
    invariant @has_inserted(start, message, index, parts[..done])

    if each.text.is_empty() { continue }
    spec before = self
    @insert_part(message, next, each)
    proof one_more_is_inserted(start, before, self, message, index, parts[..done + 1])
    next += 1
  }
}

inline fn Collector.insert_part(edit self, message: Slot, index: Size, given: Part) {
  proved require @objects.list_at(message) is not none and given.text.size > 0
  claim @has_inserted_one(old self, message, index, given.text.bytes)

  spec before = self
  slot = @objects.add_part(edit @bodies, message, index, given.site.id, given.text)
  @sharing.note_made(slot)
  proof sharing.young_are_still_out(
    before.sharing, @sharing, before.objects, @objects, before.bodies, @bodies, slot,
  )
}

pub fn Collector.part_count(self, message: Ref) -> Size fails Problem {
  claim if @is_message(message) { succeeds and result == @parts_of(message).size } else { fails }

  @objects.parts(@objects.message_slot(message)).size
}

// Borrows one part's text, in constant time.
pub fn Collector.part_text(self, message: Ref, index: Int) -> Str fails Problem {
  claim if @parts_of(message).get(index) is some(slot) {
    succeeds and result.bytes == @bytes_at(slot)
  } else {
    fails
  }

  slot = @objects.parts(@objects.message_slot(message)).get(index) else fail :out_of_range
  @text_at(slot)
}

// The number of bytes in a message's or a string's text.
pub fn Collector.size(self, object: Ref) -> Size fails Problem {
  claim if @whole_text_of(object) is some(text) { succeeds and result == text.size } else { fails }

  slot = @objects.text_slot(object)
  if @objects.is_string(slot) { return @size_at(slot) }
  parts = @objects.parts(slot)
  var size: Size = 0
  for done, each in parts {
    invariant size == @text_in(parts[..done]).size

    size += @size_at(each)
  }

  size
}

// Adds a message's or a string's text to the end of `buffer`.
pub fn Collector.read(self, object: Ref, edit buffer: Text) fails Problem {
  claim if @whole_text_of(object) is some(text) {
    succeeds and buffer.bytes == (old buffer).bytes + text
  } else {
    fails and buffer == old buffer
  }

  slot = @objects.text_slot(object)
  if @objects.is_string(slot) { return buffer.add(@text_at(slot)) }
  parts = @objects.parts(slot)
  for done, each in parts {
    invariant buffer.bytes == (old buffer).bytes + @text_in(parts[..done])

    buffer.add(@text_at(each))
  }
}

// Adds the bytes from `start` up to `end` to `buffer`. Neither may be inside a character.
pub fn Collector.read_range(self, object: Ref, start: Int, end: Int, edit buffer: Text)
    fails Problem {
  claim if fails { buffer == old buffer }
  claim if @whole_text_of(object) is some(text) and 0 <= start <= end <= text.size {
    if succeeds {
      buffer.bytes == (old buffer).bytes + text[start..end]
    } else {
      splits_character(text, start, end)
    }
  } else {
    fails
  }

  slot = @objects.text_slot(object)
  if @objects.is_string(slot) {
    check_range(@text_at(slot), start, end)
    return buffer.add(@text_at(slot)[start..end])
  }

  (from, to) = @find_range(slot, start, end)
  parts = @objects.parts(slot)
  spec whole = @text_in(parts)
  proof text_is_divided(self, parts, to, end)
  for index in from.index..to.parts_begun() {
    invariant buffer.bytes
      == (old buffer).bytes + whole[start..min(max(@text_in(parts[..index]).size, start), end)]

    proof {
      part_is_in_text(self, parts, index)
      if index > from.index {
        part_is_in_text(self, parts, from.index)
        later_parts_start_later(self, parts, from.index + 1, index)
      }

      if index < to.index { later_parts_start_later(self, parts, index + 1, to.index) }
    }

    text = @text_at(parts[index])
    first = if index == from.index { from.offset } else { 0 }
    buffer.add(if index == to.index { text[first..to.offset] } else { text[first..] })
  }
}

fn Collector.splice_message(edit self, message: Ref, start: Int, end: Int, text: Str)
    fails Problem {
  proved require @is_message(message)

  (from, to) = @find_range(slot_in(message), start, end)
  @replace_range(message, from, to, text)
}

// There's no need to search for the end, so a long run of appends takes linear time.
fn Collector.append_to_message(edit self, message: Ref, text: Str) fails Problem {
  proved require @is_message(message)

  end = Position { index: @objects.parts(slot_in(message)).size, offset: 0 }
  @replace_range(message, end, end, text)
}

// Replaces the parts that a range cuts or covers with what's left of them, and the new text.
fn Collector.replace_range(edit self, message: Ref, from: Position, to: Position, text: Str)
    fails Problem {
  spec was = (old self).parts_of(message)
  spec start = (old self).bytes_before(was, from)
  spec end = (old self).bytes_before(was, to)

  proved require @is_message(message) and @is_range(@parts_of(message), from, to)
  claim @has_only_edited(old self, slot_in(message)) and @keeps_others(old self, message)
  claim @objects.keeps_links(old @objects) and @has_copied_nothing(old self)
  claim if succeeds {
    @has_replaced(old self, slot_in(message), start, end, text)
  } else {
    fails :full and not @has_room_for_parts(max_new_parts) and identical(self, old self)
  }

  if not @has_room_for_parts(max_new_parts) { fail :full }

  slot = slot_in(message)
  (site, parts) = (Site { id: @objects.message_site(slot) }, @objects.parts(slot))
  var head = Remnant { site, text: "" }, tail = Remnant { site, text: "" }
  if from.offset > 0 { head = @remnant(parts[from.index], 0, from.offset) }
  if to.offset > 0 {
    tail = @remnant(parts[to.index], to.offset, @size_at(parts[to.index]))
  }

  added = [
    Part { site: head.site, text: head.text },
    Part { site, text },
    Part { site: tail.site, text: tail.text },
  ]

  spec before = self
  prove text_given(added) == @head_at(was, from) + text.bytes + @tail_at(was, to) by {
    unfold text_given(added) 4
  }

  @remove_parts(slot, from.index, to.parts_begun())
  spec removed = self
  @insert_parts(slot, from.index, added)
  proof range_is_replaced(before, removed, self, slot, from, to, text, added)
  proof others_are_untouched(before, self, message)
  proof held_is_alive(before.objects)
}

// What's left of a part on one side of a cut. It's a copy, since the part's bytes go first.
type Remnant { site: Site, text: Text }

fn Collector.remnant(self, slot: Slot, start: Size, end: Size) -> Remnant {
  claim start <= end <= @bytes_at(slot).size and result.text.bytes == @bytes_at(slot)[start..end]

  Remnant {
    site: Site { id: @objects.site(slot, @bodies.chunks) },
    text: @text_at(slot)[start..end],
  }
}

// The last goes first, so that new parts take their slots in the same order.
fn Collector.remove_parts(edit self, message: Slot, first: Size, end: Size) {
  proved require @objects.list_at(message) is not none
  claim @has_removed(old self, message, first, end)

  spec start = self
  removed = @objects.unlist_parts(message, first, end)
  for left, slot in reverse removed {
    invariant @has_only_edited(start, message) and @has_only_removed(start, removed[left..])

    @remove_part(slot)
  }
}

inline fn Collector.remove_part(edit self, slot: Slot) {
  proved require @objects.is_part_at(slot) and not @objects.is_listed(slot)
  claim @objects.keeps_refs(old @objects) and @objects.has_same_fields(old @objects)
  claim @bytes_read() == (old self).bytes_read()
  claim every other: Slot { other == slot or @is_untouched(old self, other) }

  spec before = self
  @objects.remove_part(edit @bodies, slot)
  @sharing.note_removed(slot, @objects, @bodies.chunks)
  proof sharing.can_still_resume(
    before.sharing, @sharing, before.objects, @objects, before.bodies, @bodies, slot,
  )
}

// A place in a message's text, which is `offset` bytes into a part. One that's between two parts is
// at the start of the later one, and the text's end is just past the last part.
type Position { index: Size, offset: Size }

// Counts the parts that start before it.
fn Position.parts_begun(self) -> Size { @index + Int(@offset > 0) }

// Refuses just what `check_range` would of the message's whole text.
fn Collector.find_range(self, message: Slot, start: Int, end: Int) -> (Position, Position)
    fails Problem {
  spec was = @objects.parts_at(message)

  proved require @objects.list_at(message) is not none
  claim if succeeds {
    @is_position(was, result.0, start)
      and @is_position(was, result.1, end)
      and start <= end
      and end <= @text_in(was).size
      and result.0.index <= result.1.index
  } else if 0 <= start <= end <= @text_in(was).size {
    fails :splits_character and splits_character(@text_in(was), start, end)
  } else {
    fails :out_of_range
  }

  if not 0 <= start <= end { fail :out_of_range }
  parts = @objects.parts(message)
  (from, to) = (@find_position(parts, start), @find_position(parts, end))
  proof {
    text_is_divided(self, parts, from, start)
    text_is_divided(self, parts, to, end)
    parts_are_divided(self, parts, to, end)
  }

  if @is_inside_character(parts, from) or @is_inside_character(parts, to) { fail :splits_character }
  (from, to)
}

fn Collector.find_position(self, parts: [Slot], at: Int) -> Position fails Problem {
  require at >= 0
  claim if succeeds {
    @is_position(parts, result, at)
  } else {
    fails :out_of_range and at > @text_in(parts).size
  }

  var offset = at
  for index, slot in parts {
    invariant offset >= 0 and offset + @text_in(parts[..index]).size == at

    size = @size_at(slot)
    if offset < size { return Position { index, offset } }
    offset -= size
  }

  if offset > 0 { fail :out_of_range }
  Position { index: parts.size, offset: 0 }
}

fn Collector.is_inside_character(self, parts: [Slot], at: Position) -> Bool {
  at.offset > 0 and is_inside_character(@text_at(parts[at.index]), at.offset)
}

inline fn Collector.text_at(self, string: Slot) -> Str {
  claim result.bytes == @bytes_at(string)

  @bodies.text(@objects.place(string))
}

inline fn Collector.size_at(self, string: Slot) -> Size {
  claim result == @bytes_at(string).size

  @bodies.size_of(@objects.place(string))
}
