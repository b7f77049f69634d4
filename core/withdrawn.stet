// Tells which entries of the sites' fresh strings are stale.
//
// A string that's edited or freed leaves its queue, but finding its entry would take a search of
// them all. So the entry stays until it's reached or purged, and its slot may be queued again
// meanwhile.

import ./id_sets { Group, IdLog }
import ./sites { SiteId }
import ./slots { Slot }

// Where an entry is among its site's fresh strings.
pub data Entry { site: SiteId, position: Size }

// The strings that have left the queues since the last purge.
pub type Withdrawn {
  pub readonly count: Size = 0,
  slots: IdLog = IdLog.new(),
  requeued: Map<Slot, Entry> = Map(),  // For those of the slots that are queued again, the entry.
}

pub fn Withdrawn.new() -> Withdrawn { Withdrawn {} }

pub fn Withdrawn.add_group(edit self, group: Group) {
  @count += group.bits.count_ones()
  @slots.add_group(group)
  if not @requeued.is_empty() { group.each(slot => @requeued.swap_remove(slot)) }
}

// Call this when a string gets an entry, or its entry moves.
pub inline fn Withdrawn.note_queued(edit self, slot: Slot, entry: Entry) {
  if @count > 0 and @slots.has(slot) { @requeued[slot] = entry }
}

pub inline fn Withdrawn.is_stale(self, slot: Slot, entry: Entry) -> Bool {
  @count > 0 and @slots.has(slot) and @requeued.get(slot) != entry
}

// Call this once every stale entry has been purged.
pub fn Withdrawn.clear(edit self) {
  @count = 0
  _ = @slots.drain()
  @requeued = Map()
}
