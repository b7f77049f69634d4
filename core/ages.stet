// How many collections each string has survived since it was made or edited. A copy is as old as
// its original.
//
// Only proofs keep that for each string. The code goes by cohorts, which are proved to agree.

import ./bodies { Bodies, BodyId, Place }
import ./objects { Objects }
import ./options { Age }
import ./reading { Unread }
import ./slots { Slot }

pub type Ages {
  pub readonly min_age: Age,
  pub readonly collections: Size = 0,
  written: ProofOnly<SpecMap<Slot, Size>> = proof_only(SpecMap<Slot, Size>()),

  // For each body that has been copied and isn't sealed, when all its strings were written.
  bodies_written: ProofOnly<SpecMap<BodyId, Size>> = proof_only(SpecMap<BodyId, Size>()),
}
  claim every slot: Slot { (@written.get(slot) else 0) <= @collections }

pub fn Ages.new(min_age: Age) -> Ages { Ages { min_age } }

// How many collections there had been when a slot's string was made or last edited.
pub spec fn Ages.written_at(self, slot: Slot) -> Int { @written.get(slot) else 0 }

pub spec fn Ages.body_written_at(self, body: BodyId) -> Int { @bodies_written.get(body) else 0 }

pub spec fn Ages.age_of(self, slot: Slot) -> Int { @collections - @written_at(slot) }

pub spec fn Ages.is_old(self, slot: Slot) -> Bool { @age_of(slot) >= @min_age }

pub inline fn Ages.restart(edit self, _slot: Slot) {
  @written = proof_only(@written.with_entry(_slot, @collections))
}

pub inline fn Ages.pass_to_body(edit self, _original: Slot, _body: BodyId) {
  @bodies_written = proof_only(@bodies_written.with_entry(_body, @written.get(_original) else 0))
}

pub inline fn Ages.pass_to_copy(edit self, _original: Slot, _copied: Slot) {
  @written = proof_only(@written.with_entry(_copied, @written.get(_original) else 0))
}

pub fn Ages.count_collection(edit self) { @collections += 1 }

// A search or a guess gets a string's bytes here, so it has to prove that the string is old enough.
pub inline fn Ages.bytes_to_compare(
  self,
  _objects: Objects,
  bodies: Bodies,
  _slot: Slot,
  place: Place,
) -> Unread {
  proved require _objects.string_at(_slot) == place and @is_old(_slot)

  Unread.of(bodies.bytes(place))
}
