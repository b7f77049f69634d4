// Which parts each message has, in order. A part is a string in a slot of its own.
//
// Each message has a list to itself, since an edit can change how many parts it has.

import ./slots { Slot }

// An edit can add its text, and what's left of a part on each side.
pub const max_new_parts = 3

// A position among the lists.
pub type ListId = u32

pub type PartLists {
  lists: List<List<Slot>> = [],
  unused: List<ListId> = [],
  owners: ProofOnly<SpecMap<ListId, Slot>> = proof_only(SpecMap<ListId, Slot>()),
}
  // Each list either has an owner, or is empty and is among the unused ones once.
  claim every id: ListId {
    if @owners.get(id) is none {
      @unused.count_of(id) == Int(id < @lists.size) and list_in(@lists, id).size == 0
    } else {
      @unused.count_of(id) == 0 and id < @lists.size
    }
  }

  // No part is in two messages, or twice in one.
  claim every a: ListId {
    every b: ListId {
      every i in 0..list_in(@lists, a).size {
        every j in 0..list_in(@lists, b).size {
          if list_in(@lists, a)[i] == list_in(@lists, b)[j] { a == b and i == j }
        }
      }
    }
  }

pub fn PartLists.new() -> PartLists {
  claim every slot: Slot { not result.has(slot) }

  PartLists {}
}

// Each message has one list.
pub fn PartLists.count(self) -> Size { @lists.size - @unused.size }

pub inline fn PartLists.get(self, id: ListId) -> [Slot] {
  claim result == @parts_in(id)

  @lists[id]
}

// Adds an empty list, with room for that many parts.
pub fn PartLists.add(edit self, _owner: Slot, capacity: Size) -> ListId {
  claim (old self).owner_of(result) is none and @owner_of(result) == _owner
  claim @parts_in(result).size == 0 and @keeps_others(old self, result)
  claim every slot: Slot { @has(slot) == (old self).has(slot) }

  id = @unused.pop() else {
    @lists.push([])
    u32(@lists.size - 1)
  }

  @lists[id].reserve_exact(capacity)
  @owners = proof_only(@owners.with_entry(id, _owner))
  id
}

pub fn PartLists.insert(edit self, id: ListId, index: Size, slot: Slot) {
  spec was = (old self).parts_in(id)

  proved require @owner_of(id) is not none and not @has(slot)
  claim index <= was.size and @parts_in(id) == was[..index] + [slot] + was[index..]
  claim @keeps_others(old self, id)
  claim every other: Slot {
    if @has(other) { (old self).has(other) or other == slot }
  }

  @lists[id].insert(index, slot)
}

// Returns the parts that it took out.
pub fn PartLists.remove_range(edit self, id: ListId, first: Size, end: Size) -> List<Slot> {
  spec was = (old self).parts_in(id)

  claim first <= end <= was.size and result == was[first..end]
  claim @parts_in(id) == was[..first] + was[end..] and @keeps_others(old self, id)
  claim @has_lost(old self, result)

  edit list = @lists[id]
  removed = copy list[first..end]
  list.remove_range(first, end)

  // It has lost over half of them, or is long and has fallen below a power of two. An edit takes
  // time for each part anyway, so that may happen often.
  if removed.size > max(list.size, 4) {
    list.shrink_to_fit()
  } else if list.size > 8 and list.size.bit_width() < (list.size + removed.size).bit_width() {
    list.shrink_to_fit()
    list.reserve_exact(max_new_parts)  // Otherwise the rest of the edit would double it again.
  }

  removed
}

// Returns what the list held.
pub fn PartLists.remove(edit self, id: ListId) -> List<Slot> {
  proved require @owner_of(id) is not none
  claim result == (old self).parts_in(id) and @keeps_others(old self, id)
  claim @has_lost(old self, result)

  @owners = proof_only(@owners.without(id))
  @unused.push(id)
  @lists[id].take()
}

spec fn list_in(lists: [List<Slot>], id: ListId) -> [Slot] {
  if id < lists.size { lists[id] } else { [] }
}

pub spec fn PartLists.parts_in(self, id: ListId) -> [Slot] { list_in(@lists, id) }

// The slot of the message that has a list.
pub spec fn PartLists.owner_of(self, id: ListId) -> Slot? { @owners.get(id) }

// Says whether a slot is in any list.
pub spec fn PartLists.has(self, slot: Slot) -> Bool {
  any id: ListId { @parts_in(id).has(slot) }
}

pub spec fn PartLists.keeps_others(self, before: PartLists, changed: ListId) -> Bool {
  every id: ListId {
    if id != changed {
      @parts_in(id) == before.parts_in(id) and @owner_of(id) == before.owner_of(id)
    }
  }
}

// Those parts, which are all different, are no longer in any list, and no others have been added.
pub spec fn PartLists.has_lost(self, before: PartLists, lost: [Slot]) -> Bool {
  (every i in 0..lost.size {
    every j in 0..i { lost[i] != lost[j] }
  })
    and (every slot in lost { before.has(slot) and not @has(slot) })
    and every slot: Slot {
      if @has(slot) { before.has(slot) }
    }
}
