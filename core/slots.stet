// Sets of slots, as bits. A collection handles 64 slots at a time, and only those that have
// changed.

import masks

// An object's position in the collector.
pub type Slot = u32

// This is never an object's slot, so it can stand for an empty field.
pub const no_slot: Slot = 0xffff_ffff

// Some of the 64 slots that start at `64 * index`.
pub data Group { index: u32, bits: u64 }

pub inline fn Group.of(slot: Slot) -> Group { Group { index: slot / 64, bits: bit_of(slot) } }

pub spec fn Group.has(self, slot: Slot) -> Bool { slot / 64 == @index and has_bit(@bits, slot) }

pub spec fn has_bit(bits: u64, slot: Slot) -> Bool { bits & bit_of(slot) != 0 }

pub spec fn any_has(groups: [Group], slot: Slot) -> Bool {
  any group in groups { group.has(slot) }
}

pub spec fn is_ascending(groups: [Group]) -> Bool {
  every later in 0..groups.size {
    every earlier in 0..later { groups[earlier].index < groups[later].index }
  }
}

pub inline fn Group.each(self, visit: fn(Slot)) {
  var left = @bits
  while left != 0 {
    visit(@index * 64 + u32(left.trailing_zeros()))
    left = masks.clear_first_set_bit(left)
  }
}

pub inline fn Group.each_in_reverse(self, visit: fn(Slot)) {
  var left = self
  while left.bits != 0 { visit(left.pop_last()) }
}

pub inline fn Group.pop_last(edit self) -> Slot {
  require @bits != 0
  claim (old self).has(result) and @index == old @index and @bits == old @bits & ~bit_of(result)

  position = @bits.bit_width() - 1
  @bits ^= u64(1) << position
  @index * 64 + u32(position)
}

// Both lists are in ascending order. Groups that are left empty are removed.
pub fn subtract(edit groups: List<Group>, removed: [Group]) {
  spec are_ascending = is_ascending(old groups) and is_ascending(removed)

  claim if are_ascending { is_ascending(groups) }
  claim every slot: Slot {
    if are_ascending and any_has(groups, slot) {
      any_has(old groups, slot) and not any_has(removed, slot)
    }
  }

  var next: Size = 0
  spec before = groups
  for at, edit group in groups {
    invariant if are_ascending and at < groups.size {
      every i in 0..next { removed[i].index < before[at].index }
    }

    invariant every i in 0..at {
      every slot: Slot {
        if are_ascending and groups[i].has(slot) {
          before[i].has(slot) and not any_has(removed, slot)
        }
      }
    }

    if removed.get(next) is some(other) and other.index < group.index { next += 1 }
    if removed.get(next) is some(other) and other.index < group.index {
      next += removed[next..].partition_point(later => later.index < group.index)
    }

    if removed.get(next) is some(other) and other.index == group.index { group.bits &= ~other.bits }
  }

  groups.retain(group => group.bits != 0)
}

pub fn bit_of(slot: Slot) -> u64 { u64(1) << (slot % 64) }

pub type SlotSet { words: List<u64> = [] }

pub fn SlotSet.new() -> SlotSet { SlotSet {} }

pub fn SlotSet.has(self, slot: Slot) -> Bool { @word(slot / 64) & bit_of(slot) != 0 }

pub fn SlotSet.has_any(self, group: Group) -> Bool { @word(group.index) & group.bits != 0 }

// Returns false if it was there already.
pub inline fn SlotSet.add(edit self, slot: Slot) -> ignorable Bool {
  claim result == not (old self).has(slot)
  claim every other: Slot { @has(other) == ((old self).has(other) or other == slot) }

  @add_bits(slot / 64, bit_of(slot)) & bit_of(slot) == 0
}

// Returns false if it wasn't there.
pub inline fn SlotSet.remove(edit self, slot: Slot) -> ignorable Bool {
  claim result == (old self).has(slot)
  claim every other: Slot { @has(other) == ((old self).has(other) and other != slot) }

  @remove_group(Group.of(slot)) != 0
}

pub fn SlotSet.add_all(edit self, members: [Slot]) {
  claim every slot: Slot { @has(slot) == ((old self).has(slot) or members.has(slot)) }

  for done, member in members {
    invariant every slot: Slot {
      @has(slot) == ((old self).has(slot) or members[..done].has(slot))
    }

    @add(member)
  }
}

pub fn SlotSet.remove_all(edit self, members: [Slot]) {
  claim every slot: Slot {
    @has(slot) == ((old self).has(slot) and not members.has(slot))
  }

  for done, member in members {
    invariant every slot: Slot {
      @has(slot) == ((old self).has(slot) and not members[..done].has(slot))
    }

    @remove(member)
  }
}

pub fn SlotSet.add_group(edit self, group: Group) {
  claim every slot: Slot { @has(slot) == ((old self).has(slot) or group.has(slot)) }

  _ = @add_bits(group.index, group.bits)
}

// Returns the bits that it removed.
pub inline fn SlotSet.remove_group(edit self, group: Group) -> ignorable u64 {
  claim result == (old self).word(group.index) & group.bits
  claim every slot: Slot { @has(slot) == ((old self).has(slot) and not group.has(slot)) }

  edit word = @words.get(group.index) else return 0
  replace(edit word, word & ~group.bits) & group.bits
}

fn SlotSet.word(self, index: u32) -> u64 { @words.get(index) else 0 }

// Returns the word as it was before.
inline fn SlotSet.add_bits(edit self, index: u32, bits: u64) -> u64 {
  claim result == (old self).word(index) and @word(index) == result | bits
  claim every other: u32 { other == index or @word(other) == (old self).word(other) }

  if index >= @words.size { @words.grow_to(Int(index) + 1, 0) }
  edit word = @words[index]
  replace(edit word, word | bits)
}

// An empty set that's kept for its memory. Adding a slot to a new one would take time for all the
// slots before it.
pub type SpareSet { set: SlotSet = SlotSet {} }
  claim every slot: Slot { not @set.has(slot) }

pub fn SpareSet.new() -> SpareSet { SpareSet {} }

pub fn SpareSet.lend(edit self) -> SlotSet {
  claim every slot: Slot { not result.has(slot) }

  replace(edit @set, SlotSet {})
}

pub fn SpareSet.take_back(edit self, take set: SlotSet, members: [Slot]) {
  proved require every slot: Slot {
    if set.has(slot) { members.has(slot) }
  }

  set.remove_all(members)
  @set = set
}

// A set that can be listed and emptied in a time that depends on what it holds, and not on the size
// of the heap.
pub type SlotLog { set: SlotSet = SlotSet {}, used_words: List<u32> = [] }
  // It lists each word that isn't 0, once.
  claim every index: u32 { @used_words.count_of(index) == Int(@set.word(index) != 0) }

pub fn SlotLog.new() -> SlotLog {
  claim every slot: Slot { not result.has(slot) }

  SlotLog {}
}

pub fn SlotLog.has(self, slot: Slot) -> Bool { @set.has(slot) }

pub inline fn SlotLog.add(edit self, slot: Slot) {
  claim every other: Slot { @has(other) == ((old self).has(other) or other == slot) }

  if @set.add_bits(slot / 64, bit_of(slot)) == 0 { @used_words.push(slot / 64) }
}

pub fn SlotLog.add_group(edit self, group: Group) {
  claim every slot: Slot { @has(slot) == ((old self).has(slot) or group.has(slot)) }

  if group.bits != 0 and @set.add_bits(group.index, group.bits) == 0 {
    @used_words.push(group.index)
  }
}

// Empties the set, and returns what it held, in ascending order.
pub fn SlotLog.drain(edit self) -> List<Group> {
  claim is_ascending(result)
  claim every slot: Slot {
    any_has(result, slot) == (old self).has(slot) and not @has(slot)
  }

  @used_words.sort()
  groups = @used_words.map(index => Group { index, bits: @set.word(index) })
  spec before = @set
  for done, index in @used_words {
    invariant every other: u32 {
      @set.word(other) == if @used_words[..done].has(other) { 0 } else { before.word(other) }
    }

    @set.words[index] = 0
  }

  @used_words.clear()
  groups
}

// Hands out slots, and remembers which. It reuses the slots that were freed last, from the highest
// down, before it makes new ones.
pub type Supply {
  pub readonly slot_count: Size = 0,
  vacant: List<Group> = [],
  current: Group = Group { index: 0, bits: 0 },  // What's left of the group that's being used.
  current_bits: u64 = 0,  // What that group had at first.
  handed_out: SlotLog = SlotLog {},  // This is brought up to date a group at a time.
  logged_count: Size = 0,  // What `slot_count` was at the last call of `take_handed_out`.
}
  claim @logged_count <= @slot_count and @current.bits & ~@current_bits == 0

pub fn Supply.new() -> Supply { Supply {} }

// Says whether a slot has been handed out since the last call of `take_handed_out`.
pub spec fn Supply.is_new(self, slot: Slot) -> Bool {
  @handed_out.has(slot)
    or (slot / 64 == @current.index and has_bit(@current_bits & ~@current.bits, slot))
    or @logged_count <= slot < @slot_count
}

// It only has to count the vacant slots once nearly every slot has been made.
pub fn Supply.has_room_for(self, count: Size) -> Bool {
  unmade = Int(no_slot) - @slot_count
  count <= unmade
    or count <= unmade + @current.bits.count_ones() + @vacant.sum(group => group.bits.count_ones())
}

// Returns none if there are no more slots.
pub inline fn Supply.next(edit self) -> Slot? {
  claim every slot: Slot { @is_new(slot) == ((old self).is_new(slot) or result == slot) }

  if @current.bits == 0 {
    if @vacant.is_empty() {
      if @slot_count >= no_slot { return none }
      @slot_count += 1
      return u32(@slot_count - 1)
    }

    @start_group()
  }

  @current.pop_last()
}

fn Supply.start_group(edit self) {
  claim every slot: Slot { @is_new(slot) == (old self).is_new(slot) }

  @finish_group()
  @current = @vacant.pop() else panic("there's a vacant group")
  @current_bits = @current.bits
}

fn Supply.finish_group(edit self) {
  claim every slot: Slot { @is_new(slot) == (old self).is_new(slot) }
  claim @current_bits == 0

  @handed_out.add_group(Group { index: @current.index, bits: @current_bits & ~@current.bits })
  @give_back(@current)
  (@current.bits, @current_bits) = (0, 0)
}

// Returns the slots that were handed out since the last call, in ascending order.
pub fn Supply.take_handed_out(edit self) -> List<Group> {
  claim is_ascending(result)
  claim every slot: Slot {
    any_has(result, slot) == (old self).is_new(slot) and not @is_new(slot)
  }

  spec before = self
  @finish_group()
  while @logged_count < @slot_count {
    invariant every slot: Slot {
      before.is_new(slot) == (@handed_out.has(slot) or @logged_count <= slot < @slot_count)
    }

    first = @logged_count % 64
    count = min(64 - first, @slot_count - @logged_count)
    bits = (u64.max_value() >> (64 - count)) << first
    @handed_out.add_group(Group { index: u32(@logged_count / 64), bits })
    @logged_count += count
  }

  @handed_out.drain()
}

// Call this just after `take_handed_out`.
pub fn Supply.give_back(edit self, group: Group) {
  if group.bits != 0 { @vacant.push(group) }
}

// This may be called at any time. The slot is the next to be handed out.
pub fn Supply.give_back_now(edit self, slot: Slot) {
  claim every other: Slot { @is_new(other) == (old self).is_new(other) }

  @finish_group()
  @give_back(Group.of(slot))
}
