// Sets of slots, as bits. A collection handles 64 slots at a time, and only those that have
// changed.

import masks

// An object's position in the collector.
pub type Slot = u32

// Some of the 64 slots that start at `64 * index`.
pub data Group { index: u32, bits: u64 }

pub inline fn Group.each(self, visit: fn(Slot)) {
  var left = @bits
  while left != 0 {
    visit(@index * 64 + u32(left.trailing_zeros()))
    left = masks.clear_first_set_bit(left)
  }
}

pub fn Group.pop_last(edit self) -> Slot {
  require @bits != 0

  position = @bits.bit_width() - 1
  @bits ^= u64(1) << position
  @index * 64 + u32(position)
}

// Both lists are in ascending order. Groups that are left empty are removed.
pub fn subtract(edit groups: List<Group>, removed: [Group]) {
  var next: Size = 0
  for edit group in groups {
    if removed.get(next) is some(other) and other.index < group.index { next += 1 }
    if removed.get(next) is some(other) and other.index < group.index {
      next += removed[next..].partition_point(later => later.index < group.index)
    }

    if removed.get(next) is some(other) and other.index == group.index { group.bits &= ~other.bits }
  }

  groups.retain(group => group.bits != 0)
}

fn bit_of(slot: Slot) -> u64 { u64(1) << (slot % 64) }

pub type SlotSet { words: List<u64> = [] }

pub fn SlotSet.new() -> SlotSet { SlotSet {} }

pub fn SlotSet.has(self, slot: Slot) -> Bool { @word(slot / 64) & bit_of(slot) != 0 }

// Returns false if it was there already.
pub inline fn SlotSet.add(edit self, slot: Slot) -> ignorable Bool {
  @add_bits(slot / 64, bit_of(slot)) & bit_of(slot) == 0
}

// Returns false if it wasn't there.
pub inline fn SlotSet.remove(edit self, slot: Slot) -> ignorable Bool {
  @remove_group(Group { index: slot / 64, bits: bit_of(slot) }) != 0
}

// Returns the bits that it removed.
pub inline fn SlotSet.remove_group(edit self, group: Group) -> ignorable u64 {
  edit word = @words.get(group.index) else return 0
  replace(edit word, word & ~group.bits) & group.bits
}

fn SlotSet.word(self, index: u32) -> u64 { @words.get(index) else 0 }

// Returns the word as it was before.
inline fn SlotSet.add_bits(edit self, index: u32, bits: u64) -> u64 {
  if index >= @words.size { @words.grow_to(Int(index) + 1, 0) }
  edit word = @words[index]
  replace(edit word, word | bits)
}

// A set that can be listed and emptied in a time that depends on what it holds, and not on the size
// of the heap.
pub type SlotLog { set: SlotSet = SlotSet {}, used_words: List<u32> = [] }

pub fn SlotLog.new() -> SlotLog { SlotLog {} }

pub fn SlotLog.has(self, slot: Slot) -> Bool { @set.has(slot) }

pub inline fn SlotLog.add(edit self, slot: Slot) {
  if @set.add_bits(slot / 64, bit_of(slot)) == 0 { @used_words.push(slot / 64) }
}

// Empties the set, and returns what it held, in ascending order.
pub fn SlotLog.drain(edit self) -> List<Group> {
  @used_words.sort()
  groups = @used_words.map(index => Group { index, bits: replace(edit @set.words[index], 0) })
  @used_words.clear()
  groups
}
