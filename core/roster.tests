// The strings that a test's roster is about.
pub type Strings { queued: IdSet, objects: Objects, bodies: Bodies }

// Fills the first slots with strings at one site, which are all queued but those that have gone.
pub fn Strings.new(count: Size, site: SiteId = 0, gone: [Slot] = []) -> Strings {
  var queued = IdSet.new(), heap = Objects.new(), store = Bodies.new()
  for _ in 0..count {
    queued.add(objects.slot_in(heap.add_text(edit store, site, "text")))
  }

  queued.remove_all(gone)
  Strings { queued, objects: heap, bodies: store }
}

pub fn Strings.roster(self) -> Roster { Roster(@queued, @objects, @bodies) }

test "a roster has a string only while it's queued, and only at its own site" {
  strings = Strings.new(2, site: 7, gone: [1])
  roster = strings.roster()
  expect roster.has(0, 7) and not roster.has(0, 6) and not roster.has(1, 7)
}
