// The call that copies a string or a message.

part of dedup

// Makes a string or a message with the same text and sites as another. The copy, or each of its
// parts, shares its original's body at once. The original is left as it was, and editing either one
// never changes the other.
pub fn Collector.new_copy(edit self, original: Ref) -> Ref fails Problem {
  slot = @objects.text_slot(original)
  if @objects.is_string(slot) { @copy_string(slot) } else { @copy_message(slot) }
}

fn Collector.copy_string(edit self, original: Slot) -> Ref fails Problem {
  site = @objects.site(original, @bodies.chunks)
  if @size_at(original) == 0 { return @new_string(Site { id: site }, "") }
  if not @has_room_for_parts(1) { fail :full }

  body = @objects.mark_copied(edit @bodies, original)
  string = @objects.add_copy(edit @bodies, site, body)
  @sharing.note_made(slot_in(string))
  string
}

fn Collector.copy_message(edit self, original: Slot) -> Ref fails Problem {
  count = @objects.parts(original).size
  if not @objects.has_room_for(1 + count) or not @bodies.has_room_for(count) { fail :full }

  message = @add_empty_message(Site { id: @objects.message_site(original) }, count)
  for index in 0..count {
    @copy_part(slot_in(message), @objects.parts(original)[index])
  }

  message
}

// Adds a part's copy to the end of a message. The caller has checked for room.
fn Collector.copy_part(edit self, message: Slot, original: Slot) {
  site = @objects.site(original, @bodies.chunks)
  body = @objects.mark_copied(edit @bodies, original)
  @sharing.note_made(@objects.add_copied_part(edit @bodies, message, site, body))
}
