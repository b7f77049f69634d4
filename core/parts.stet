// Messages and their parts, as objects.
//
// A part is a string that no Ref leads to and nothing holds. It lasts until its message lets it go.

part of objects

pub inline fn Objects.message_slot(self, ref: Ref) -> Slot fails Problem {
  slot = @slot_of(ref)
  if not @objects[slot].is_message() { fail :not_a_message }
  slot
}

// Returns the slot of a string or a message.
pub inline fn Objects.text_slot(self, ref: Ref) -> Slot fails Problem {
  slot = @slot_of(ref)
  if not @is_leaf(slot) { fail :not_a_string }
  slot
}

pub fn Objects.message_count(self) -> Size { @part_lists.count() }

pub inline fn Objects.parts(self, message: Slot) -> [Slot] {
  @part_lists.get(@objects[message].position)
}

pub fn Objects.message_site(self, message: Slot) -> SiteId { @detail(message) }

pub fn Objects.has_room_for(self, count: Size) -> Bool { @supply.has_room_for(count) }

// The message has no parts yet, and room for `capacity` of them.
pub fn Objects.add_message(edit self, site: SiteId, capacity: Size) -> Ref fails Problem {
  ref = @occupy()
  @objects[ref.slot].set_message(@part_lists.add(capacity), site)
  if site >= max_detail { @wide_details[ref.slot] = site }
  ref
}

// Makes a string, and puts it among a message's parts at `index`. The caller has checked for room.
pub fn Objects.add_part(
  edit self,
  edit bodies: Bodies,
  message: Slot,
  index: Size,
  site: SiteId,
  text: Str,
) -> Slot {
  string = @add_string(site, () => bodies.add(site, text)) catch _ {
    panic("there's a slot for each new part")
  }

  @objects[string.slot].mark_as_part()
  @part_lists.insert(@objects[message].position, index, string.slot)
  string.slot
}

// Takes some parts out of a message, and returns them. Call `remove_part` for each.
pub fn Objects.unlist_parts(edit self, message: Slot, first: Size, end: Size) -> List<Slot> {
  @part_lists.remove_range(@objects[message].position, first, end)
}

// No Ref has led to the part, so its slot needs no new generation, and can be reused at once.
pub fn Objects.remove_part(edit self, edit bodies: Bodies, slot: Slot) {
  bodies.remove(@place(slot))
  edit object = @objects[slot]
  if object.detail == max_detail { @wide_details.swap_remove(slot) }
  object.vacate()
  @string_count -= 1
  @supply.give_back_now(slot)
}

fn Objects.free_message(edit self, message: Slot, edit sweep: Sweep, edit bodies: Bodies) {
  id = @objects[message].position
  @vacate(message, edit sweep)
  for slot in @part_lists.remove(id) { @free_string(slot, edit sweep, edit bodies) }
}
