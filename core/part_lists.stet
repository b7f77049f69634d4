// Which parts each message has, in order. A part is a string in a slot of its own.
//
// Each message has a list to itself, since an edit can change how many parts it has.

import ./slots { Slot, SlotSet }

// A position among the lists.
pub type ListId = u32

pub type PartLists {
  lists: List<List<Slot>> = [],
  unused: List<ListId> = [],
  parts: SlotSet = SlotSet.new(),
}

pub fn PartLists.new() -> PartLists { PartLists {} }

// Each message has one list.
pub fn PartLists.count(self) -> Size { @lists.size - @unused.size }

pub inline fn PartLists.get(self, id: ListId) -> [Slot] { @lists[id] }

pub inline fn PartLists.is_part(self, slot: Slot) -> Bool { @parts.has(slot) }

// Adds an empty list, with room for that many parts.
pub fn PartLists.add(edit self, capacity: Size) -> ListId {
  id = @unused.pop() else {
    @lists.push([])
    u32(@lists.size - 1)
  }

  @lists[id].reserve_exact(capacity)
  id
}

pub fn PartLists.insert(edit self, id: ListId, index: Size, slot: Slot) {
  @lists[id].insert(index, slot)
  @parts.add(slot)
}

// Returns the parts that it took out. Call `forget` for each.
pub fn PartLists.remove_range(edit self, id: ListId, first: Size, end: Size) -> List<Slot> {
  edit list = @lists[id]
  removed = copy list[first..end]
  list.remove_range(first, end)
  if removed.size > max(list.size, 4) { list.shrink_to_fit() }  // It has lost over half of them.
  removed
}

// Returns what the list held. Call `forget` for each.
pub fn PartLists.remove(edit self, id: ListId) -> List<Slot> {
  @unused.push(id)
  @lists[id].take()
}

// Call this for a part that's no longer in a list, as its slot is vacated.
pub inline fn PartLists.forget(edit self, slot: Slot) { @parts.remove(slot) }
