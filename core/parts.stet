// Messages and their parts, as objects.
//
// A part is a string that no Ref leads to and nothing holds. It lasts until its message lets it go.

part of objects

pub inline fn Objects.message_slot(self, ref: Ref) -> Slot fails Problem {
  slot = @slot_of(ref)
  if not @objects[slot].is_message() { fail :not_a_message }
  slot
}

// Returns the slot of a string or a message.
pub inline fn Objects.text_slot(self, ref: Ref) -> Slot fails Problem {
  slot = @slot_of(ref)
  if not @is_leaf(slot) { fail :not_a_string }
  slot
}

pub fn Objects.message_count(self) -> Size { @part_lists.count() }

pub inline fn Objects.parts(self, message: Slot) -> [Slot] {
  claim if @list_at(message) is not none { result == @parts_at(message) }

  @part_lists.get(@objects[message].position)
}

pub fn Objects.message_site(self, message: Slot) -> SiteId { @detail(message) }

pub fn Objects.has_room_for(self, count: Size) -> Bool { @supply.has_room_for(count) }

// The message has no parts yet, and room for `capacity` of them.
pub fn Objects.add_message(edit self, site: SiteId, capacity: Size) -> Ref fails Problem {
  claim @has_same_strings(old self) and @has_same_spans(old self)
  claim if succeeds { @has_added(old self, result) } else { @has_same_refs(old self) }
  claim if succeeds {
    @list_at(result.slot) is not none and @parts_at(result.slot).size == 0
  }

  claim every slot: Slot { @parts_at(slot) == (old self).parts_at(slot) }

  ref = @occupy()
  @objects[ref.slot].set_message(@part_lists.add(ref.slot, capacity), site)
  @store_if_wide(ref.slot, site)
  ref
}

// Makes a string, and puts it among a message's parts at `index`. The caller has checked for room.
pub fn Objects.add_part(
  edit self,
  edit bodies: Bodies,
  message: Slot,
  index: Size,
  site: SiteId,
  text: Str,
) -> Slot {
  spec was = (old self).parts_at(message)

  proved require @list_at(message) is not none and bodies.serves(@places())
  claim not (old self).is_filled(result) and @is_part_at(result) and @is_new(result)
  claim index <= was.size and @parts_at(message) == was[..index] + [result] + was[index..]
  claim @keeps_refs(old self) and @has_same_lists_but(message, old self)
  claim bodies.serves(@places()) and bodies.seals_nothing(old bodies)
  claim @text_at(bodies, result) == text.bytes and not @is_sealed_at(bodies, result)
  claim @copied_body_at(bodies, result) is none
  claim every slot: Slot {
    slot == result or @keeps_string(bodies, old self, old bodies, slot)
  }

  string = @add_text(edit bodies, site, text) catch _ { panic("there's a slot for each new part") }
  @list_part(message, index, string.slot)
  string.slot
}

// Makes a part of a new string, whose Ref hasn't been given out.
inline fn Objects.list_part(edit self, message: Slot, index: Size, string: Slot) {
  proved require @list_at(message) is not none and @string_at(string) is not none
  proved require not @objects[string].is_held() and not @is_listed(string)

  @objects[string].mark_as_part()
  @part_lists.insert(@objects[message].position, index, string)
}

// Takes some parts out of a message, and returns them. Call `remove_part` for each.
pub fn Objects.unlist_parts(edit self, message: Slot, first: Size, end: Size) -> List<Slot> {
  spec was = (old self).parts_at(message)

  proved require @list_at(message) is not none
  claim first <= end <= was.size and result == was[first..end]
  claim @parts_at(message) == was[..first] + was[end..] and @has_same_lists_but(message, old self)
  claim every slot in result { @is_part_at(slot) and not @is_listed(slot) }
  claim every i in 0..result.size {
    every j in 0..i { result[i] != result[j] }
  }

  @part_lists.remove_range(@objects[message].position, first, end)
}

// No Ref has led to the part, so its slot needs no new generation, and can be reused at once.
pub fn Objects.remove_part(edit self, edit bodies: Bodies, slot: Slot) {
  proved require bodies.serves(@places()) and @is_part_at(slot) and not @is_listed(slot)
  claim not @is_filled(slot) and @keeps_refs(old self)
  claim bodies.serves(@places()) and bodies.seals_nothing(old bodies)
  claim every other: Slot {
    other == slot or @keeps_string(bodies, old self, old bodies, other)
  }

  @remove_string(edit bodies, slot, (edit store, place) => store.remove(place))
  @supply.give_back_now(slot)
}

// They go in the order that records would, so their parts' bodies are reused as strings' would be.
fn Objects.free_messages(edit self, edit sweep: Sweep, edit bodies: Bodies) {
  proved require sweep.is_true(self, bodies)
  claim sweep.is_true(self, bodies) and identical(sweep.start, old sweep.start)
  claim @has_same_spans(old self) and @has_only_freed(old self)
  claim @survivors_have_same_parts(old self)

  for message in sweep.unheld_messages.take() {
    if @objects[message].is_message() { @free_message(message, edit sweep, edit bodies) }
  }
}

fn Objects.free_message(edit self, message: Slot, edit sweep: Sweep, edit bodies: Bodies) {
  proved require sweep.is_true(self, bodies), not @is_held_at(message)
  proved require @list_at(message) is not none
  claim sweep.is_true(self, bodies) and identical(sweep.start, old sweep.start)
  claim @has_same_spans(old self) and @has_only_freed(old self)
  claim @survivors_have_same_parts(old self)

  spec start = sweep.start
  id = @objects[message].position
  @free_slot(message, edit sweep)
  parts = @part_lists.remove(id)
  for slot in parts {
    invariant sweep.is_true(self, bodies) and identical(sweep.start, start)
    invariant every index in 0..parts.size {
      not @is_held_at(parts[index]) and not @part_lists.has(parts[index])
    }

    @free_string(slot, edit sweep, edit bodies)
  }
}
