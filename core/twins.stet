// Remembers the twin that was found for a body that copies share, so that its other strings can
// move there without being compared.
//
// Like the lookup table, this isn't a user of the bodies that it names.

import ./bodies { BodyId }

type Twin { id: BodyId, generation: Size }

pub type Twins {
  found: Map<BodyId, Twin> = Map(),

  // Many bodies can have one twin, so their entries aren't looked for when it dies. Its id's
  // generation goes up instead.
  generations: Map<BodyId, Size> = Map(),
}
  claim every id: BodyId {
    if @found.get(id) is some(twin) {
      @generations.get(twin.id) is some(generation) and twin.generation <= generation
    }
  }

pub fn Twins.new() -> Twins {
  claim every id: BodyId { result.twin_of(id) is none }

  Twins {}
}

pub fn Twins.twin_of(self, id: BodyId) -> BodyId? {
  twin = try @found.get(id)
  if @generations.get(twin.id) == twin.generation { twin.id } else { none }
}

pub fn Twins.add(edit self, id: BodyId, twin: BodyId) {
  claim every other: BodyId {
    @twin_of(other) == if other == id { twin } else { (old self).twin_of(other) }
  }

  @found[id] = Twin { id: twin, generation: @generations.get_or_insert(twin, 0) }
}

// Call this when any body dies.
pub inline fn Twins.forget(edit self, id: BodyId) {
  claim every other: BodyId {
    was = (old self).twin_of(other)
    @twin_of(other) == if other == id or was == id { none } else { was }
  }

  if @found.is_empty() { return }
  @found.swap_remove(id)
  if edit @generations.get(id) is some(generation) { generation += 1 }
}
