// Sets of slots, as bits. A collection handles 64 slots at a time, and only those that have
// changed.

import masks

// An object's position in the collector.
pub type Slot = u32

// This is never an object's slot, so it can stand for an empty field.
pub const no_slot: Slot = 0xffff_ffff

// Some of the 64 slots that start at `64 * index`.
pub data Group { index: u32, bits: u64 }

pub inline fn Group.each(self, visit: fn(Slot)) {
  var left = @bits
  while left != 0 {
    visit(@index * 64 + u32(left.trailing_zeros()))
    left = masks.clear_first_set_bit(left)
  }
}

pub inline fn Group.pop_last(edit self) -> Slot {
  require @bits != 0

  position = @bits.bit_width() - 1
  @bits ^= u64(1) << position
  @index * 64 + u32(position)
}

// Both lists are in ascending order. Groups that are left empty are removed.
pub fn subtract(edit groups: List<Group>, removed: [Group]) {
  var next: Size = 0
  for edit group in groups {
    if removed.get(next) is some(other) and other.index < group.index { next += 1 }
    if removed.get(next) is some(other) and other.index < group.index {
      next += removed[next..].partition_point(later => later.index < group.index)
    }

    if removed.get(next) is some(other) and other.index == group.index { group.bits &= ~other.bits }
  }

  groups.retain(group => group.bits != 0)
}

pub fn bit_of(slot: Slot) -> u64 { u64(1) << (slot % 64) }

pub type SlotSet { words: List<u64> = [] }

pub fn SlotSet.new() -> SlotSet { SlotSet {} }

pub fn SlotSet.has(self, slot: Slot) -> Bool { @word(slot / 64) & bit_of(slot) != 0 }

// Returns false if it was there already.
pub inline fn SlotSet.add(edit self, slot: Slot) -> ignorable Bool {
  @add_bits(slot / 64, bit_of(slot)) & bit_of(slot) == 0
}

// Returns false if it wasn't there.
pub inline fn SlotSet.remove(edit self, slot: Slot) -> ignorable Bool {
  @remove_group(Group { index: slot / 64, bits: bit_of(slot) }) != 0
}

pub fn SlotSet.add_group(edit self, group: Group) { _ = @add_bits(group.index, group.bits) }

// Returns the bits that it removed.
pub inline fn SlotSet.remove_group(edit self, group: Group) -> ignorable u64 {
  edit word = @words.get(group.index) else return 0
  replace(edit word, word & ~group.bits) & group.bits
}

fn SlotSet.word(self, index: u32) -> u64 { @words.get(index) else 0 }

// Returns the word as it was before.
inline fn SlotSet.add_bits(edit self, index: u32, bits: u64) -> u64 {
  if index >= @words.size { @words.grow_to(Int(index) + 1, 0) }
  edit word = @words[index]
  replace(edit word, word | bits)
}

// A set that can be listed and emptied in a time that depends on what it holds, and not on the size
// of the heap.
pub type SlotLog { set: SlotSet = SlotSet {}, used_words: List<u32> = [] }

pub fn SlotLog.new() -> SlotLog { SlotLog {} }

pub fn SlotLog.has(self, slot: Slot) -> Bool { @set.has(slot) }

pub inline fn SlotLog.add(edit self, slot: Slot) {
  if @set.add_bits(slot / 64, bit_of(slot)) == 0 { @used_words.push(slot / 64) }
}

pub fn SlotLog.add_group(edit self, group: Group) {
  if group.bits != 0 and @set.add_bits(group.index, group.bits) == 0 {
    @used_words.push(group.index)
  }
}

// Empties the set, and returns what it held, in ascending order.
pub fn SlotLog.drain(edit self) -> List<Group> {
  @used_words.sort()
  groups = @used_words.map(index => Group { index, bits: replace(edit @set.words[index], 0) })
  @used_words.clear()
  groups
}

// Hands out slots, and remembers which. It reuses the slots that were freed last, from the highest
// down, before it makes new ones.
pub type Supply {
  pub readonly slot_count: Size = 0,
  vacant: List<Group> = [],
  current: Group = Group { index: 0, bits: 0 },  // What's left of the group that's being used.
  current_bits: u64 = 0,  // What that group had at first.
  handed_out: SlotLog = SlotLog {},  // This is brought up to date a group at a time.
  logged_count: Size = 0,  // What `slot_count` was at the last call of `take_handed_out`.
}

pub fn Supply.new() -> Supply { Supply {} }

// Returns none if there are no more slots.
pub inline fn Supply.next(edit self) -> Slot? {
  if @current.bits == 0 {
    if @vacant.is_empty() {
      if @slot_count >= no_slot { return none }
      @slot_count += 1
      return u32(@slot_count - 1)
    }

    @start_group()
  }

  @current.pop_last()
}

fn Supply.start_group(edit self) {
  @finish_group()
  @current = @vacant.pop() else panic("there's a vacant group")
  @current_bits = @current.bits
}

fn Supply.finish_group(edit self) {
  @handed_out.add_group(Group { index: @current.index, bits: @current_bits & ~@current.bits })
  @give_back(@current)
  (@current.bits, @current_bits) = (0, 0)
}

// Returns the slots that were handed out since the last call, in ascending order.
pub fn Supply.take_handed_out(edit self) -> List<Group> {
  @finish_group()
  while @logged_count < @slot_count {
    first = @logged_count % 64
    count = min(64 - first, @slot_count - @logged_count)
    bits = (u64.max_value() >> (64 - count)) << first
    @handed_out.add_group(Group { index: u32(@logged_count / 64), bits })
    @logged_count += count
  }

  @handed_out.drain()
}

// Call this just after `take_handed_out`.
pub fn Supply.give_back(edit self, group: Group) {
  if group.bits != 0 { @vacant.push(group) }
}
