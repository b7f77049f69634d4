// How claims speak of the objects.

part of objects

// Each slot's string, or none if it has another kind of object or is vacant.
pub spec fn Objects.places(self) -> [Place?] { @objects.map(object => object.string_place()) }

pub spec fn Objects.string_at(self, slot: Slot) -> Place? {
  if slot < @places().size { @places()[slot] } else { none }
}

pub spec fn Objects.text_at(self, bodies: Bodies, slot: Slot) -> [u8]? {
  if @string_at(slot) is some(place) and bodies.holds(place) {
    bodies.contents(place)
  } else {
    none
  }
}

pub spec fn Objects.is_sealed_at(self, bodies: Bodies, slot: Slot) -> Bool {
  @string_at(slot) is some(place) and bodies.is_sealed(place)
}

pub spec fn Objects.copied_body_at(self, bodies: Bodies, slot: Slot) -> BodyId? {
  bodies.copied_body(try @string_at(slot))
}

pub spec fn Objects.is_part_at(self, slot: Slot) -> Bool {
  slot < @objects.size and @objects[slot].is_part()
}

// Is none unless the slot has a message.
pub spec fn Objects.list_at(self, slot: Slot) -> ListId? {
  if slot < @objects.size and @objects[slot].is_message() { @objects[slot].position } else { none }
}

// A slot with no message has no parts.
pub spec fn Objects.parts_at(self, slot: Slot) -> [Slot] {
  if @list_at(slot) is some(id) { @part_lists.parts_in(id) } else { [] }
}

// Says whether a slot is among any message's parts.
pub spec fn Objects.is_listed(self, slot: Slot) -> Bool { @part_lists.has(slot) }

// Each of a message's parts is a string that no Ref leads to, and that no other message has.
pub proof fn parts_are_apart(objects: Objects) {
  claim every message: Slot {
    every slot in objects.parts_at(message) {
      objects.is_part_at(slot) and objects.string_at(slot) is not none
    }
  }

  claim every message: Slot {
    every other: Slot {
      every slot in objects.parts_at(message) {
        other == message or not objects.parts_at(other).has(slot)
      }
    }
  }
}

// A message is its list's owner, and only parts are in the lists.
spec fn is_listed_right(object: Object?, slot: Slot, lists: PartLists) -> Bool {
  filled = object else return not lists.has(slot)
  (not filled.is_message() or lists.owner_of(filled.position) == slot)
    and (filled.is_part() or not lists.has(slot))
}

// Says whether a Ref's object has been freed, which is for good.
pub spec fn Objects.is_collected(self, ref: Ref) -> Bool {
  ref.slot < @objects.size and ref.generation < @generation(ref.slot)
}

spec fn Objects.generation(self, slot: Slot) -> Int {
  (@objects.get(slot)?.low_generation else 0) + (@high_generations.get(slot) else 0)
}

// Says whether a slot has been filled since the last collection.
pub spec fn Objects.is_new(self, slot: Slot) -> Bool { @supply.is_new(slot) }

spec fn Objects.has_same_object(self, before: Objects, slot: Slot) -> Bool {
  @is_filled(slot)
    and before.is_filled(slot)
    and @generation(slot) == before.generation(slot)
    and @is_part_at(slot) == before.is_part_at(slot)
    and @list_at(slot) == before.list_at(slot)
}

// No object has been made or freed.
pub spec fn Objects.has_same_refs(self, before: Objects) -> Bool {
  identical(@supply, before.supply)
    and (every slot: Slot {
      if @is_filled(slot) or before.is_filled(slot) { @has_same_object(before, slot) }
    })
    and every ref: Ref {
      @is_alive(ref) == before.is_alive(ref) and @is_collected(ref) == before.is_collected(ref)
    }
}

// One object has been made, with a Ref that no other has ever had, and none has been freed.
pub spec fn Objects.has_added(self, before: Objects, added: Ref) -> Bool {
  not before.is_alive(added)
    and not before.is_collected(added)
    and (every slot: Slot {
      if before.is_filled(slot) { @has_same_object(before, slot) }
    })
    and (every slot: Slot { @is_new(slot) == (before.is_new(slot) or slot == added.slot) })
    and every ref: Ref {
      @is_alive(ref) == (before.is_alive(ref) or ref == added)
        and (@is_collected(ref) or not before.is_collected(ref))
    }
}

// Some objects may have been freed, and none has been made or brought back.
pub spec fn Objects.has_only_freed(self, before: Objects) -> Bool {
  (every slot: Slot {
    if @is_filled(slot) {
      @has_same_object(before, slot) and @string_at(slot) == before.string_at(slot)
    }
  })
    and every ref: Ref {
      if @is_alive(ref) {
        before.is_alive(ref)
      } else {
        @is_collected(ref) or not (before.is_alive(ref) or before.is_collected(ref))
      }
    }
}

// Parts may have come and gone, but each Ref leads to what it did, and no record has changed.
pub spec fn Objects.keeps_refs(self, before: Objects) -> Bool {
  @has_same_spans(before)
    and (every slot: Slot {
      @list_at(slot) == before.list_at(slot)
        and (@is_new(slot) or not before.is_new(slot))
        and (@has_same_object(before, slot) or not before.is_visible_at(slot))
    })
    and every ref: Ref {
      @is_alive(ref) == before.is_alive(ref)
        and (@is_collected(ref) or not before.is_collected(ref))
    }
}

// Each message but one has the parts that it had.
pub spec fn Objects.has_same_lists_but(self, message: Slot, before: Objects) -> Bool {
  every slot: Slot { slot == message or @parts_at(slot) == before.parts_at(slot) }
}

// Each message that's left has the parts that it had.
pub spec fn Objects.survivors_have_same_parts(self, before: Objects) -> Bool {
  every slot: Slot {
    if @list_at(slot) is not none { @parts_at(slot) == before.parts_at(slot) }
  }
}

// No string has been made, moved or freed, though there may be another slot.
pub spec fn Objects.has_same_strings(self, before: Objects) -> Bool {
  @places() == before.places() or @places() == before.places() + [none]
}

// Only holds and fields have changed.
pub spec fn Objects.is_like(self, before: Objects) -> Bool {
  @places() == before.places() and @has_same_refs(before)
}

// The same as `has_same_string`, and it hasn't moved.
pub spec fn Objects.keeps_string(
  self,
  bodies: Bodies,
  before: Objects,
  bodies_before: Bodies,
  slot: Slot,
) -> Bool {
  @has_same_string(bodies, before, bodies_before, slot)
    and @string_at(slot) == before.string_at(slot)
    and @is_part_at(slot) == before.is_part_at(slot)
}

// A slot has a string if it had one, with the same text, and as fit to be shared.
pub spec fn Objects.has_same_string(
  self,
  bodies: Bodies,
  before: Objects,
  bodies_before: Bodies,
  slot: Slot,
) -> Bool {
  (@string_at(slot) is none) == (before.string_at(slot) is none)
    and @text_at(bodies, slot) == before.text_at(bodies_before, slot)
    and @is_sealed_at(bodies, slot) == before.is_sealed_at(bodies_before, slot)
    and @copied_body_at(bodies, slot) == before.copied_body_at(bodies_before, slot)
}

// The store's counts are right, it has no more bytes in use, and the other strings haven't changed.
pub spec fn Objects.has_only_added_copy(
  self,
  bodies: Bodies,
  before: Objects,
  bodies_before: Bodies,
  added: Slot,
) -> Bool {
  bodies.serves(@places())
    and bodies.seals_nothing(bodies_before)
    and bodies.live_bytes() == bodies_before.live_bytes()
    and every slot: Slot {
      slot == added or @keeps_string(bodies, before, bodies_before, slot)
    }
}
