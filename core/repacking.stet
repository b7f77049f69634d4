// Puts a string back in a chunk once it no longer needs a body of its own.

part of sharing

fn Sharing.repack_batch_size(self) -> Size { @options.table_capacity / 8 }

fn Sharing.is_repack_due(self) -> Bool { @forgotten.size >= 2 * @repack_batch_size() }

// Nothing can join a body that the table has forgotten, so unless it's shared, its string goes back
// to a chunk. Those that were forgotten last wait for the next batch, since a string that refilled
// its gap at once could keep a chunk of duplicates that was about to be emptied.
fn Sharing.repack_batch(edit self, edit objects: Objects, edit bodies: Bodies) {
  proved require bodies.serves(objects.places())
  claim has_only_shared(objects, bodies, old objects, old bodies)
    and bodies.seals_nothing(old bodies)
  claim seals_no_string(objects, bodies, old objects, old bodies)
  claim moves_only_sealed(objects, old objects, old bodies)

  batch = @forgotten[..@repack_batch_size()]
  for body in batch { bodies.prefetch_body(body) }
  for body in batch {
    slot = bodies.lone_string(body) else continue
    objects.prefetch(slot)
    @matcher.prefetch(bodies, body)
  }

  for body in batch {
    if bodies.hash_of(body) is not none and not @matcher.lists(bodies, body) {
      repack(edit objects, edit bodies, body)
    }
  }

  @forgotten.remove_range(0, @repack_batch_size())
}

// Call this in each collection. A string whose copies have gone only needs its body while the table
// lists it.
pub fn Sharing.repack_deserted(self, edit objects: Objects, edit bodies: Bodies) {
  proved require bodies.serves(objects.places())
  claim has_only_shared(objects, bodies, old objects, old bodies)
    and bodies.seals_nothing(old bodies)
  claim seals_no_string(objects, bodies, old objects, old bodies)

  for group in bodies.take_deserted() {
    group.each(body => if not @matcher.lists(bodies, body) {
      repack(edit objects, edit bodies, body)
    })
  }
}

fn repack(edit objects: Objects, edit bodies: Bodies, body: BodyId) {
  proved require bodies.serves(objects.places())
  claim has_only_shared(objects, bodies, old objects, old bodies)
    and bodies.seals_nothing(old bodies)
  claim seals_no_string(objects, bodies, old objects, old bodies)
  claim if (old bodies).is_shareable(body) { moves_only_sealed(objects, old objects, old bodies) }

  spec before = bodies
  if bodies.lone_string(body) is some(slot) and objects.has_body(slot, body) {
    site = objects.site(slot, bodies.chunks)
    place = bodies.repack(objects.place(slot), site)
    proof others_are_kept(before, bodies, objects.places(), slot, place)
    objects.set_place(slot, place, site)
  } else {
    bodies.forget_origin(body)
  }
}
