// The calls for messages. A message is one text, made of parts that are each shared as a string is.

part of dedup

// One part of a new message.
pub data Part { site: Site, text: Str }

// Makes a message whose text is that of the parts, in order. Empty parts are dropped. The text that
// its edits add belongs to `site`.
pub fn Collector.new_message(edit self, site: Site, parts: [Part]) -> Ref fails Problem {
  if not @knows(site) or not parts.all(each => @knows(each.site)) { fail :unknown_site }
  count = parts.count(each => not each.text.is_empty())
  if not @objects.has_room_for(1 + count) or not @bodies.has_room_for(count) { fail :full }

  message = @objects.add_message(site.id, count)
  @insert_parts(slot_in(message), 0, parts)
  message
}

// The caller has checked for room.
fn Collector.insert_parts(edit self, message: Slot, index: Size, parts: [Part]) {
  var next = index
  for each in parts {
    if each.text.is_empty() { continue }
    @sharing.note_made(@objects.add_part(edit @bodies, message, next, each.site.id, each.text))
    next += 1
  }
}

pub fn Collector.part_count(self, message: Ref) -> Size fails Problem {
  @objects.parts(@objects.message_slot(message)).size
}

// Borrows one part's text, in constant time.
pub fn Collector.part_text(self, message: Ref, index: Int) -> Str fails Problem {
  slot = @objects.parts(@objects.message_slot(message)).get(index) else fail :out_of_range
  @text_at(slot)
}

// The number of bytes in a message's or a string's text.
pub fn Collector.size(self, object: Ref) -> Size fails Problem {
  slot = @objects.text_slot(object)
  if @objects.is_string(slot) { return @size_at(slot) }
  @objects.parts(slot).sum(each => @size_at(each))
}

// Adds a message's or a string's text to the end of `buffer`.
pub fn Collector.read(self, object: Ref, edit buffer: Text) fails Problem {
  slot = @objects.text_slot(object)
  if @objects.is_string(slot) { return buffer.add(@text_at(slot)) }
  for each in @objects.parts(slot) { buffer.add(@text_at(each)) }
}

// Adds the bytes from `start` up to `end` to `buffer`. Neither may be inside a character.
pub fn Collector.read_range(self, object: Ref, start: Int, end: Int, edit buffer: Text)
    fails Problem {
  slot = @objects.text_slot(object)
  if @objects.is_string(slot) {
    check_range(@text_at(slot), start, end)
    return buffer.add(@text_at(slot)[start..end])
  }

  (from, to) = @find_range(slot, start, end)
  parts = @objects.parts(slot)
  for index in from.index..to.parts_begun() {
    text = @text_at(parts[index])
    first = if index == from.index { from.offset } else { 0 }
    buffer.add(if index == to.index { text[first..to.offset] } else { text[first..] })
  }
}

fn Collector.splice_message(edit self, message: Slot, start: Int, end: Int, text: Str)
    fails Problem {
  (from, to) = @find_range(message, start, end)
  @replace_range(message, from, to, text)
}

// There's no need to search for the end, so a long run of appends takes linear time.
fn Collector.append_to_message(edit self, message: Slot, text: Str) fails Problem {
  end = Position { index: @objects.parts(message).size, offset: 0 }
  @replace_range(message, end, end, text)
}

// Replaces the parts that a range cuts or covers with what's left of them, and the new text.
fn Collector.replace_range(edit self, message: Slot, from: Position, to: Position, text: Str)
    fails Problem {
  if not @objects.has_room_for(3) or not @bodies.has_room_for(3) { fail :full }

  site = Site { id: @objects.message_site(message) }
  parts = @objects.parts(message)
  var head = Remnant { site, text: "" }, tail = Remnant { site, text: "" }
  if from.offset > 0 { head = @remnant(parts[from.index], 0, from.offset) }
  if to.offset > 0 {
    tail = @remnant(parts[to.index], to.offset, @size_at(parts[to.index]))
  }

  @remove_parts(message, from.index, to.parts_begun())
  @insert_parts(message, from.index, [
    Part { site: head.site, text: head.text },
    Part { site, text },
    Part { site: tail.site, text: tail.text },
  ])
}

// What's left of a part on one side of a cut. It's a copy, since the part's bytes go first.
type Remnant { site: Site, text: Text }

fn Collector.remnant(self, slot: Slot, start: Size, end: Size) -> Remnant {
  Remnant {
    site: Site { id: @objects.site(slot, @bodies.chunks) },
    text: @text_at(slot)[start..end],
  }
}

// The last goes first, so that new parts take their slots in the same order.
fn Collector.remove_parts(edit self, message: Slot, first: Size, end: Size) {
  for slot in reverse @objects.unlist_parts(message, first, end) {
    @objects.remove_part(edit @bodies, slot)
    @sharing.note_removed(slot)
  }
}

// A place in a message's text, which is `offset` bytes into a part. One that's between two parts is
// at the start of the later one, and the text's end is just past the last part.
type Position { index: Size, offset: Size }

// Counts the parts that start before it.
fn Position.parts_begun(self) -> Size { @index + Int(@offset > 0) }

// Refuses just what `check_range` would of the message's whole text.
fn Collector.find_range(self, message: Slot, start: Int, end: Int) -> (Position, Position)
    fails Problem {
  if not 0 <= start <= end { fail :out_of_range }
  parts = @objects.parts(message)
  (from, to) = (@find_position(parts, start), @find_position(parts, end))
  if @splits_character(parts, from) or @splits_character(parts, to) { fail :splits_character }
  (from, to)
}

fn Collector.find_position(self, parts: [Slot], at: Int) -> Position fails Problem {
  require at >= 0

  var offset = at
  for index, slot in parts {
    size = @size_at(slot)
    if offset < size { return Position { index, offset } }
    offset -= size
  }

  if offset > 0 { fail :out_of_range }
  Position { index: parts.size, offset: 0 }
}

fn Collector.splits_character(self, parts: [Slot], at: Position) -> Bool {
  at.offset > 0 and is_inside_character(@text_at(parts[at.index]), at.offset)
}

inline fn Collector.text_at(self, string: Slot) -> Str { @bodies.text(@objects.place(string)) }

inline fn Collector.size_at(self, string: Slot) -> Size { @bodies.size_of(@objects.place(string)) }
