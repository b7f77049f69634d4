// The call that copies a string or a message.

part of dedup

// Makes a string or a message with the same text and sites as another. The copy, or each of its
// parts, shares its original's body at once. The original is left as it was, and editing either one
// never changes the other.
pub fn Collector.new_copy(edit self, original: Ref) -> Ref fails Problem {
  claim if (old self).whole_text_of(original) is none {
    fails
  } else if succeeds {
    @whole_text_of(result) == (old self).whole_text_of(original)
      and @has_copied(old self, original, result)
  } else {
    fails :full and not (old self).has_room_for_parts(1 + (old self).parts_of(original).size)
  }

  claim if fails { identical(self, old self) }

  slot = @objects.text_slot(original)
  if @objects.is_string(slot) { @copy_string(original) } else { @copy_message(original) }
}

fn Collector.copy_string(edit self, original: Ref) -> Ref fails Problem {
  proved require @text_of(original) is not none
  claim if succeeds {
    @text_of(result) == (old self).text_of(original)
      and @has_copied(old self, original, result)
      and @has_only_made(old self)
  } else {
    fails :full and not @has_room_for_parts(1) and identical(self, old self)
  }

  if not @has_room_for_parts(1) { fail :full }

  slot = slot_in(original)
  site = @objects.site(slot, @bodies.chunks)
  if @size_at(slot) == 0 {
    return @new_string(Site { id: site }, "") catch _ { panic("there's room for the string") }
  }

  spec start = self
  proof held_is_alive(@objects)
  body = @body_to_share(slot)
  spec before = self
  string = @objects.add_copy(edit @bodies, site, body)
  @sharing.note_copied(slot, slot_in(string))
  proof sharing.young_are_still_out(
    before.sharing,
    @sharing,
    before.objects,
    @objects,
    before.bodies,
    @bodies,
    slot_in(string),
  )
  prove @has_only_shared_bodies(before)
  prove @is_copy(slot_in(string), slot)
  proof others_read_the_same(start, self, string)
  string
}

fn Collector.copy_message(edit self, original: Ref) -> Ref fails Problem {
  spec was = (old self).parts_of(original)

  proved require @is_message(original)
  claim if succeeds {
    @text_in(@parts_of(result)) == (old self).text_in(was)
      and @has_copied(old self, original, result)
      and @has_only_made(old self)
  } else {
    fails :full and not @has_room_for_parts(1 + was.size) and identical(self, old self)
  }

  slot = slot_in(original)
  count = @objects.parts(slot).size
  if not @has_room_for_message(count) { fail :full }

  spec start = self
  proof parts_are_apart(@objects)
  proof held_is_alive(@objects)
  message = @add_empty_message(Site { id: @objects.message_site(slot) }, count)
  proof held_is_alive(@objects)
  spec made = self
  prove @has_only_made(start)
  @copy_parts(slot, slot_in(message))
  prove @has_only_made(made)
  proof same_text_in_both(start, self, was, @parts_of(message))
  proof others_read_the_same(start, self, message)
  message
}

// Fills an empty message. The caller has checked for room.
fn Collector.copy_parts(edit self, original: Slot, message: Slot) {
  spec was = (old @objects).parts_at(original)

  proved require @objects.list_at(original) is not none and original != message
  proved require @objects.list_at(message) is not none and @objects.parts_at(message).size == 0
  claim @has_only_edited(old self, message) and @has_only_shared_bodies(old self)
  claim @are_copies(@objects.parts_at(message), was)

  spec start = self
  proof parts_are_apart(@objects)
  for index in 0..@objects.parts(original).size {
    invariant @has_only_edited(start, message) and @has_only_shared_bodies(start)
    invariant @are_copies(@objects.parts_at(message), was[..index])

    @copy_part(@objects.parts(original)[index], message)
  }
}

// Adds a part's copy to the end of a message.
fn Collector.copy_part(edit self, original: Slot, message: Slot) {
  spec was = (old @objects).parts_at(message)

  proved require @objects.list_at(message) is not none and @objects.is_part_at(original)
  claim @has_only_edited(old self, message) and @has_only_shared_bodies(old self)
  claim @objects.parts_at(message).last() is some(added)
    and @objects.parts_at(message) == was + [added]
    and @is_copy(added, original)

  site = @objects.site(original, @bodies.chunks)
  body = @body_to_share(original)
  spec before = self
  slot = @objects.add_copied_part(edit @bodies, message, site, body)
  @sharing.note_copied(original, slot)
  proof sharing.young_are_still_out(
    before.sharing, @sharing, before.objects, @objects, before.bodies, @bodies, slot,
  )
  prove @has_only_shared_bodies(before)
}

// Returns the body that a string's or a part's copies can share. The caller has checked for room.
fn Collector.body_to_share(edit self, original: Slot) -> BodyId {
  claim uses_body(@objects.string_at(original), result) and @has_only_shared_bodies(old self)
  claim @objects.has_same_refs(old @objects) and @objects.has_same_fields(old @objects)
  claim @objects.keeps_refs(old @objects) and @bytes_read() == (old self).bytes_read()
  claim every slot: Slot {
    @objects.parts_at(slot) == (old @objects).parts_at(slot)
      and @objects.text_at(@bodies, slot) == (old @objects).text_at(old @bodies, slot)
  }

  claim if @objects.copied_body_at(@bodies, original) is not none {
    @sharing.ages.body_written_at(result) == @sharing.ages.written_at(original)
  }

  body = @objects.mark_copied(edit @bodies, original)
  @sharing.note_shared(original, body)
  body
}

// The rest is the words that the claims above are written in.

// Says whether there's a new object, which shares each of the original's bodies, and
// all else is as it was. An empty string's copy is just a new string.
pub spec fn Collector.has_copied(self, before: Collector, original: Ref, copied: Ref) -> Bool {
  if before.text_of(original) is some(text) and text.size == 0 {
    return before.is_unused(copied) and @text_of(copied) == text and @keeps_others(before, copied)
  }

  before.is_unused(copied)
    and @is_message(copied) == before.is_message(original)
    and @has_only_shared_bodies(before)
    and (every other: Ref {
      if other != copied {
        @text_of(other) == before.text_of(other) and @has_same_parts(before, other)
      }
    })
    and if before.is_message(original) {
      @are_copies(@parts_of(copied), before.parts_of(original))
    } else {
      @is_copy(slot_in(copied), slot_in(original))
    }
}

// No object has been freed or brought back, no root or field has changed, and nothing has been
// read.
spec fn Collector.has_only_made(self, before: Collector) -> Bool {
  @bytes_read() == before.bytes_read() and every ref: Ref {
    (@is_alive(ref) or not before.is_alive(ref))
      and (@is_collected(ref) or not before.is_collected(ref))
      and (@is_kept(ref) or not before.is_kept(ref))
      and every index: Int { @field_of(ref, index) == before.field_of(ref, index) }
  }
}

// No more bytes are in use. Each string and part has the bytes and the age that it had, is waiting
// if it was, and hasn't moved unless it was in a chunk.
spec fn Collector.has_only_shared_bodies(self, before: Collector) -> Bool {
  @bodies.live_bytes() == before.bodies.live_bytes() and every slot: Slot {
    if before.objects.string_at(slot) is some(place) {
      @objects.text_at(@bodies, slot) == before.objects.text_at(before.bodies, slot)
        and @objects.is_part_at(slot) == before.objects.is_part_at(slot)
        and @sharing.ages.age_of(slot) == before.sharing.ages.age_of(slot)
        and @sharing.is_waiting(slot) == before.sharing.is_waiting(slot)
        and (place is :packed(_) or @objects.string_at(slot) == place)
    }
  }
}

// Says whether a string or a part has joined another's body, and is as old.
spec fn Collector.is_copy(self, copied: Slot, original: Slot) -> Bool {
  @objects.string_at(copied) is some(:joined(body, _))
    and uses_body(@objects.string_at(original), body)
    and @sharing.ages.age_of(copied) == @sharing.ages.age_of(original)
}

spec fn Collector.are_copies(self, copies: [Slot], originals: [Slot]) -> Bool {
  copies.size == originals.size and every i in 0..copies.size { @is_copy(copies[i], originals[i]) }
}

proof fn others_read_the_same(before: Collector, after: Collector, added: Ref) {
  require after.has_only_shared_bodies(before), not before.objects.is_filled(slot_in(added))
  require every ref: Ref { ref == added or after.is_alive(ref) == before.is_alive(ref) }
  require after.objects.has_same_lists_but(slot_in(added), before.objects)
  require every slot: Slot {
    if before.objects.is_filled(slot) {
      after.objects.list_at(slot) == before.objects.list_at(slot)
        and after.objects.is_record_at(slot) == before.objects.is_record_at(slot)
    }
  }

  claim every other: Ref {
    if other != added {
      after.text_of(other) == before.text_of(other) and after.has_same_parts(before, other)
    }
  }

  parts_are_apart(before.objects)
}

proof fn same_text_in_both(before: Collector, after: Collector, originals: [Slot], copies: [Slot]) {
  require copies.size == originals.size
  require every i in 0..copies.size { after.bytes_at(copies[i]) == before.bytes_at(originals[i]) }
  claim after.text_in(copies) == before.text_in(originals)

  if copies.size > 0 {
    same_text_in_both(before, after, originals[..copies.size - 1], copies[..copies.size - 1])
  }
}
