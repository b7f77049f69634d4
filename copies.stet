// The call that copies a string or a message.

part of dedup

// Makes a string with the same text and site as another, whose body it shares at once. The original
// is left as it was, and editing either one never changes the other.
pub fn Collector.new_copy(edit self, original: Ref) -> Ref fails Problem {
  slot = @objects.string_slot(original)
  site = @objects.site(slot, @bodies.chunks)
  if @size_at(slot) == 0 { return @new_string(Site { id: site }, "") }
  if not @has_room_for_parts(1) { fail :full }

  body = @objects.mark_copied(edit @bodies, slot)
  string = @objects.add_copy(edit @bodies, site, body)
  @sharing.note_made(slot_in(string))
  string
}
