// Which parts each message has, in order. A part is a string in a slot of its own.
//
// Each message has a list to itself, since an edit can change how many parts it has.

import ./slots { Slot }

// A position among the lists.
pub type ListId = u32

pub type PartLists { lists: List<List<Slot>> = [], unused: List<ListId> = [] }

pub fn PartLists.new() -> PartLists { PartLists {} }

// Each message has one list.
pub fn PartLists.count(self) -> Size { @lists.size - @unused.size }

pub inline fn PartLists.get(self, id: ListId) -> [Slot] { @lists[id] }

// Adds an empty list, with room for that many parts.
pub fn PartLists.add(edit self, capacity: Size) -> ListId {
  id = @unused.pop() else {
    @lists.push([])
    u32(@lists.size - 1)
  }

  @lists[id].reserve_exact(capacity)
  id
}

pub fn PartLists.insert(edit self, id: ListId, index: Size, slot: Slot) {
  @lists[id].insert(index, slot)
}

// Returns the parts that it took out.
pub fn PartLists.remove_range(edit self, id: ListId, first: Size, end: Size) -> List<Slot> {
  edit list = @lists[id]
  removed = copy list[first..end]
  list.remove_range(first, end)
  if removed.size > max(list.size, 4) { list.shrink_to_fit() }  // It has lost over half of them.
  removed
}

// Returns what the list held.
pub fn PartLists.remove(edit self, id: ListId) -> List<Slot> {
  @unused.push(id)
  @lists[id].take()
}
