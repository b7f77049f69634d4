// Strings that share another's body from the moment that they're made.

part of objects

// Returns the body that a string's copies can share. The caller has checked for room.
pub fn Objects.mark_copied(edit self, edit bodies: Bodies, original: Slot) -> BodyId {
  proved require bodies.serves(@places())
  claim bodies.serves(@places()) and bodies.seals_nothing(old bodies)
  claim @has_same_refs(old self) and @has_same_spans(old self)
  claim bodies.live_bytes() == (old bodies).live_bytes()
  claim every slot: Slot {
    slot == original or @keeps_string(bodies, old self, old bodies, slot)
  }

  claim uses_body(@string_at(original), result) and bodies.is_copied(result)
  claim @text_at(bodies, original) == (old self).text_at(old bodies, original)
  claim @is_sealed_at(bodies, original) == (old self).is_sealed_at(old bodies, original)
  claim (old self).string_at(original) is some(:packed(_)) or @places() == (old self).places()
  claim every slot: Slot {
    if (old self).copied_body_at(old bodies, slot) == result {
      (old self).copied_body_at(old bodies, original) == result
    }
  }

  spec (places, before) = (@places(), bodies)
  (place, site) = (@place(original), @site(original, bodies.chunks))
  body = bodies.mark_copied(place, original)
  if place is :packed(_) { @set_place(original, :own(body), site) }
  proof others_are_kept(before, bodies, places, original, @string_at(original))
  body
}

// The caller has checked for room.
pub fn Objects.add_copy(edit self, edit bodies: Bodies, site: SiteId, body: BodyId) -> Ref {
  proved require bodies.serves(@places())
  claim @has_added(old self, result) and not (old self).is_filled(result.slot)
  claim @has_same_spans(old self) and has_joined(@string_at(result.slot), body)
  claim every slot: Slot { @parts_at(slot) == (old self).parts_at(slot) }
  claim @has_only_added_copy(bodies, old self, old bodies, result.slot)

  spec (places, before) = (@places(), bodies)
  string = @add_string(site, () => bodies.add_copy(body)) catch _ {
    panic("there's a slot for each copy")
  }

  proof one_is_added(before, bodies, places, string.slot, @string_at(string.slot))
  string
}

// Adds a copy as a message's last part. The caller has checked for room.
pub fn Objects.add_copied_part(
  edit self,
  edit bodies: Bodies,
  message: Slot,
  site: SiteId,
  body: BodyId,
) -> Slot {
  proved require @list_at(message) is not none and bodies.serves(@places())
  claim not (old self).is_filled(result) and @is_part_at(result) and @is_new(result)
  claim @parts_at(message) == (old self).parts_at(message) + [result]
  claim @keeps_refs(old self) and @has_same_lists_but(message, old self)
  claim has_joined(@string_at(result), body)
  claim @has_only_added_copy(bodies, old self, old bodies, result)

  string = @add_copy(edit bodies, site, body)
  @list_part(message, @parts(message).size, string.slot)
  string.slot
}
