// What it means for the store of bodies to be right about the strings that use it.
//
// The strings are given as a list of places, by slot, with none for a slot that has no string.

part of bodies

// The store's counts are just those of these strings, it has bytes for each of them, and it has no
// other bytes but the gaps in their chunks.
pub spec fn Bodies.serves(self, places: [Place?]) -> Bool {
  opaque

  claim if result {
    @is_tidy() and every slot in 0..places.size {
      if places[slot] is some(place) { @holds(place) }
    }
  }

  @is_tidy()
    and (every slot in 0..places.size {
      if places[slot] is some(place) { @holds(place) }
    })
    and (every id: BodyId { @users_of(id) == places.count(place => uses_body(place, id)) })
    and (every chunk: Int {
      @chunks.count_in(chunk) == places.sum(place => size_in(place, chunk))
    })
    and are_apart(places)
}

// No two strings' pieces overlap.
spec fn are_apart(places: [Place?]) -> Bool {
  every a in 0..places.size {
    every b in 0..places.size { a == b or not pieces_overlap(places[a], places[b]) }
  }
}

pub spec fn pieces_overlap(a: Place?, b: Place?) -> Bool {
  a is some(:packed(first)) and b is some(:packed(second)) and first.overlaps(second)
}

pub spec fn uses_body(place: Place?, id: Int) -> Bool {
  place is some(:own(used) | :joined(used, _)) and used == id
}

pub spec fn has_joined(place: Place?, id: Int) -> Bool {
  place is some(:joined(used, _)) and used == id
}

spec fn size_in(place: Place?, chunk: Int) -> Int {
  if place is some(:packed(piece)) { piece.size_in(chunk) } else { 0 }
}

spec fn removals_of(removals: [Removal], id: Int) -> Int {
  removals.count(removal => removal.id == id)
}

// A user that's about to be removed doesn't count.
pub spec fn Bodies.users_of(self, id: BodyId) -> Int {
  (@bodies.get(id)?.users else 0) - removals_of(@removals, id)
}

// This is `bytes`, but it's empty for a place that doesn't exist.
pub spec fn Bodies.contents(self, place: Place) -> [u8] {
  match place {
    :packed(piece) => @chunks.contents(piece)
    :own(id) | :joined(id, _) => if id < @bodies.size { @bodies[id].text.bytes } else { [] }
  }
}

pub spec fn Bodies.is_settled(self) -> Bool { @removals.size == 0 }

pub spec fn Bodies.holds(self, place: Place) -> Bool {
  match place {
    :packed(piece) => @chunks.holds(piece) and every id: BodyId { not @gap_overlaps(id, piece) }
    :own(id) => @users_of(id) > 0
    :joined(id, _) => @users_of(id) > 0 and @is_frozen(id)
  }
}

// Where a body's bytes came from, if its string could still go back there.
spec fn Bodies.gap_of(self, id: BodyId) -> Piece? {
  origin = try @origins.get(id)
  if @chunks.generation_of(origin.gap.piece.chunk) == origin.gap.generation {
    origin.gap.piece
  } else {
    none
  }
}

spec fn Bodies.gap_overlaps(self, id: BodyId, piece: Piece) -> Bool {
  @gap_of(id) is some(gap) and gap.overlaps(piece)
}

// Each such gap still has its body's bytes, and no two overlap.
spec fn Bodies.are_origins_true(self) -> Bool {
  (every id: BodyId {
    if @origins.get(id) is some(origin) {
      @is_frozen(id) and origin.gap.generation <= @chunks.generation_of(origin.gap.piece.chunk)
    }
  })
    and (every id: BodyId {
      if @gap_of(id) is some(gap) {
        @chunks.holds(gap) and @chunks.contents(gap) == @contents(:own(id))
      }
    })
    and every id: BodyId {
      every other: BodyId {
        if other != id and @gap_of(id) is some(gap) { not @gap_overlaps(other, gap) }
      }
    }
}

pub spec fn Bodies.is_sealed(self, place: Place) -> Bool {
  place is :own(id) | :joined(id, _) and id < @bodies.size and @bodies[id].is_sealed
}

// Returns a place's body if it has been copied, and hasn't been sealed yet.
pub spec fn Bodies.copied_body(self, place: Place) -> BodyId? {
  id = try place.body()
  if id < @bodies.size and @bodies[id].is_copied and not @bodies[id].is_sealed { id } else { none }
}

// Says whether a place is one that no other string can share.
pub spec fn Bodies.is_private(self, place: Place) -> Bool {
  not @is_sealed(place) and @copied_body(place) is none
}

// Says whether a body is alive, and can no longer be edited.
pub spec fn Bodies.is_frozen(self, id: BodyId) -> Bool {
  id < @bodies.size and @bodies[id].users > 0 and (@bodies[id].is_sealed or @bodies[id].is_copied)
}

// A body's twin is alive, and has the same bytes.
spec fn Bodies.are_twins_true(self) -> Bool {
  every id: BodyId {
    if @twins.twin_of(id) is some(twin) {
      @is_frozen(id) and @is_shareable(twin) and @contents(:own(id)) == @contents(:own(twin))
    }
  }
}

// Says whether a body is one that a string may be compared with, and may join.
pub spec fn Bodies.is_shareable(self, id: BodyId) -> Bool {
  id < @bodies.size and @bodies[id].is_sealed and @bodies[id].users > 0
}

pub spec fn Bodies.is_tidy(self) -> Bool {
  @chunks.is_tidy()
    and @are_bodies_tidy()
    and @are_origins_true()
    and @are_twins_true()
    and every id: BodyId { @users_of(id) >= 0 }
}

// A body with no users has no bytes, and only a sealed or copied one has several users.
spec fn Bodies.are_bodies_tidy(self) -> Bool {
  @own_bytes == @bodies.sum(body => body.text.size) and every body in @bodies {
    (body.users > 0 or body.text.size == 0)
      and (body.users <= 1 or body.is_sealed or body.is_copied)
  }
}

// Says whether the store has followed one string from a place to another, and done nothing else.
// A string that's new comes from none, and one that's freed goes to none.
pub spec fn Bodies.follows(self, before: Bodies, from: Place?, to: Place?) -> Bool {
  if not before.is_tidy() or (from is some(left) and not before.holds(left)) { return true }

  @is_tidy()
    and (every id: BodyId {
      @users_of(id) == before.users_of(id) - Int(uses_body(from, id)) + Int(uses_body(to, id))
    })
    and (every chunk: Int {
      @chunks.count_in(chunk)
        == before.chunks.count_in(chunk) - size_in(from, chunk) + size_in(to, chunk)
    })
    and (if to is some(reached) { @holds(reached) } else { true })
    and every other: Place {
      if before.holds(other) {
        (to == from or not pieces_overlap(to, other))
          and (before.would_free(from, other) or @keeps(before, other))
      }
    }
}

// Says whether a place has the bytes that it had, and is still as fit to be shared.
pub spec fn Bodies.keeps(self, before: Bodies, place: Place) -> Bool {
  before.holds(place)
    and @holds(place)
    and @contents(place) == before.contents(place)
    and @is_sealed(place) == before.is_sealed(place)
    and @copied_body(place) == before.copied_body(place)
}

// Says whether `other` has no bytes once a string has left `from`, going by the counts. The lemmas
// below show that this is never another string's place.
spec fn Bodies.would_free(self, from: Place?, other: Place) -> Bool {
  match other {
    :packed(piece) =>
      from is some(:packed(left)) and (left.overlaps(piece) or @chunks.would_free(left, piece))
    :own(id) | :joined(id, _) => uses_body(from, id) and @users_of(id) == 1
  }
}

// No body has become fit to be shared, and those that still are have the same bytes.
pub spec fn Bodies.seals_nothing(self, before: Bodies) -> Bool {
  every id: BodyId {
    if @is_shareable(id) {
      before.is_shareable(id) and @contents(:own(id)) == before.contents(:own(id))
    }
  }
}

// One body is sealed, if it wasn't already, and nothing else has changed.
pub spec fn Bodies.has_only_sealed(self, before: Bodies, sealed: BodyId) -> Bool {
  @is_tidy()
    and identical(@chunks, before.chunks)
    and (every id: BodyId { @users_of(id) == before.users_of(id) })
    and every place: Place {
      if uses_body(place, sealed) {
        @is_sealed(place) and @holds(place) and @contents(place) == before.contents(place)
      } else {
        @keeps(before, place) or not before.holds(place)
      }
    }
}

// When the store follows one string, its counts stay right and every other string keeps its bytes.
pub proof fn others_are_kept(
  before: Bodies,
  after: Bodies,
  places: [Place?],
  slot: Int,
  to: Place?,
) {
  require 0 <= slot < places.size, before.serves(places), after.follows(before, places[slot], to)
  claim after.serves(places.with_item_at(slot, to))
  claim every other in 0..places.size {
    if other != slot and places[other] is some(place) { after.keeps(before, place) }
  }

  prove every other in 0..places.size {
    if other != slot and places[other] is some(place) { not before.would_free(places[slot], place) }
  } by {
    both_are_counted(places, slot, other)
  }
}

// This is `others_are_kept` for a new string, whose slot was vacant or is one past the last.
pub proof fn one_is_added(before: Bodies, after: Bodies, places: [Place?], slot: Int, to: Place?) {
  spec with_slot = if slot < places.size { places } else { places + [none] }

  require 0 <= slot <= places.size, slot == places.size or places[slot] is none
  require before.serves(places), after.follows(before, none, to)

  claim after.serves(with_slot.with_item_at(slot, to))
  claim every other in 0..places.size {
    if places[other] is some(place) { after.keeps(before, place) }
  }

  vacant_slot_is_served(before, places)
  others_are_kept(before, after, with_slot, slot, to)  // The new string comes from none.
}

pub proof fn all_are_kept(before: Bodies, after: Bodies, places: [Place?]) {
  require before.serves(places), after.follows(before, none, none)
  claim after.serves(places)
  claim every slot in 0..places.size {
    if places[slot] is some(place) { after.keeps(before, place) }
  }
}

// Two strings' bytes never overlap, unless they share a body that can no longer be edited.
pub proof fn only_frozen_is_shared(bodies: Bodies, places: [Place?], a: Int, b: Int) {
  require bodies.serves(places), 0 <= a < places.size, 0 <= b < places.size
  claim if a != b and places[a] is some(first) and places[b] is some(second) {
    not pieces_overlap(first, second)
      and (not bodies.is_private(first) or not first.is_same_memory(second))
  }
}

// Whatever the table and the guesses name, memory that no string uses holds no bytes.
pub proof fn only_strings_keep_bytes(bodies: Bodies, places: [Place?]) {
  require bodies.serves(places), bodies.is_settled()
  claim every id: BodyId {
    (any place in places { uses_body(place, id) }) or bodies.contents(:own(id)).size == 0
  }

  claim every chunk: Int {
    (any place in places { size_in(place, chunk) > 0 }) or bodies.chunks.held_in(chunk) == 0
  }
}

pub proof fn vacant_slot_is_served(bodies: Bodies, places: [Place?]) {
  require bodies.serves(places)
  claim bodies.serves(places + [none])
}

proof fn both_are_counted(places: [Place?], a: Int, b: Int) {
  require 0 <= a < places.size, 0 <= b < places.size
  claim every id: BodyId {
    if a != b and uses_body(places[a], id) and uses_body(places[b], id) {
      places.count(place => uses_body(place, id)) >= 2
    }
  }

  claim every chunk: Int {
    if a != b {
      places.sum(place => size_in(place, chunk))
        >= size_in(places[a], chunk) + size_in(places[b], chunk)
    }
  }
}
