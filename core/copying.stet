// Strings that share another's body from the moment that they're made.

part of objects

// Returns the body that a string's copies can share. The caller has checked for room.
pub fn Objects.mark_copied(edit self, edit bodies: Bodies, original: Slot) -> BodyId {
  (place, site) = (@place(original), @site(original, bodies.chunks))
  body = bodies.mark_copied(place, original)
  if place is :packed(_) { @set_place(original, :own(body), site) }
  body
}

// The caller has checked for room.
pub fn Objects.add_copy(edit self, edit bodies: Bodies, site: SiteId, body: BodyId) -> Ref {
  string = @add_string(site, () => bodies.add_copy(body)) catch _ {
    panic("there's a slot for each copy")
  }

  if not bodies.has_owner(body) { @objects[string.slot].mark_as_late_copy() }
  string
}

// Says whether a string is a copy that was made when its body had no owner.
pub fn Objects.is_late_copy(self, string: Slot) -> Bool { @objects[string].is_late_copy() }

// Adds a copy as a message's last part. The caller has checked for room.
pub fn Objects.add_copied_part(
  edit self,
  edit bodies: Bodies,
  message: Slot,
  site: SiteId,
  body: BodyId,
) -> Slot {
  string = @add_copy(edit bodies, site, body)
  @list_part(message, @parts(message).size, string.slot)
  string.slot
}
