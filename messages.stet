// The calls for messages. A message is one text, made of parts that are each shared as a string is.

part of dedup

// One part of a new message.
pub data Part { site: Site, text: Str }

// Makes a message whose text is that of the parts, in order. Empty parts are dropped. The text that
// its edits add belongs to `site`.
pub fn Collector.new_message(edit self, site: Site, parts: [Part]) -> Ref fails Problem {
  if not @knows(site) or not parts.all(each => @knows(each.site)) { fail :unknown_site }
  count = parts.count(each => not each.text.is_empty())
  if not @objects.has_room_for(1 + count) or not @bodies.has_room_for(count) { fail :full }

  message = @objects.add_message(site.id, count)
  @insert_parts(slot_in(message), 0, parts)
  message
}

// The caller has checked for room.
fn Collector.insert_parts(edit self, message: Slot, index: Size, parts: [Part]) {
  var next = index
  for each in parts {
    if each.text.is_empty() { continue }
    @sharing.note_made(@objects.add_part(edit @bodies, message, next, each.site.id, each.text))
    next += 1
  }
}

pub fn Collector.part_count(self, message: Ref) -> Size fails Problem {
  @objects.parts(@objects.message_slot(message)).size
}

// Borrows one part's text, in constant time.
pub fn Collector.part_text(self, message: Ref, index: Int) -> Str fails Problem {
  slot = @objects.parts(@objects.message_slot(message)).get(index) else fail :out_of_range
  @bodies.text(@objects.place(slot))
}
