// Where objects are, and the supply of vacant places for them.

import ./id_sets { Group, IdLog, any_has, has_bit, is_ascending }

// An object's position in the collector.
pub type Slot = u32

// This is never an object's slot, so it can stand for an empty field.
pub const no_slot: Slot = 0xffff_ffff

// Hands out slots, and remembers which. It reuses the slots that were freed last, from the highest
// down, before it makes new ones.
pub type Supply {
  pub readonly slot_count: Size = 0,
  vacant: List<Group> = [],
  current: Group = Group { index: 0, bits: 0 },  // What's left of the group that's being used.
  current_bits: u64 = 0,  // What that group had at first.
  handed_out: IdLog = IdLog.new(),  // This is brought up to date a group at a time.
  logged_count: Size = 0,  // What `slot_count` was at the last call of `take_handed_out`.
}
  claim @logged_count <= @slot_count and @current.bits & ~@current_bits == 0

pub fn Supply.new() -> Supply { Supply {} }

// Says whether a slot has been handed out since the last call of `take_handed_out`.
pub spec fn Supply.is_new(self, slot: Slot) -> Bool {
  @handed_out.has(slot)
    or (slot / 64 == @current.index and has_bit(@current_bits & ~@current.bits, slot))
    or @logged_count <= slot < @slot_count
}

// It only has to count the vacant slots once nearly every slot has been made.
pub fn Supply.has_room_for(self, count: Size) -> Bool {
  unmade = Int(no_slot) - @slot_count
  count <= unmade
    or count <= unmade + @current.bits.count_ones() + @vacant.sum(group => group.bits.count_ones())
}

// Returns none if there are no more slots.
pub inline fn Supply.next(edit self) -> Slot? {
  claim every slot: Slot { @is_new(slot) == ((old self).is_new(slot) or result == slot) }

  if @current.bits == 0 {
    if @vacant.is_empty() {
      if @slot_count >= no_slot { return none }
      @slot_count += 1
      return u32(@slot_count - 1)
    }

    @start_group()
  }

  @current.pop_last()
}

fn Supply.start_group(edit self) {
  claim every slot: Slot { @is_new(slot) == (old self).is_new(slot) }

  @finish_group()
  @current = @vacant.pop() else panic("there's a vacant group")
  @current_bits = @current.bits
}

fn Supply.finish_group(edit self) {
  claim every slot: Slot { @is_new(slot) == (old self).is_new(slot) }
  claim @current_bits == 0

  @handed_out.add_group(Group { index: @current.index, bits: @current_bits & ~@current.bits })
  @give_back(@current)
  (@current.bits, @current_bits) = (0, 0)
}

// Returns the slots that were handed out since the last call, in ascending order.
pub fn Supply.take_handed_out(edit self) -> List<Group> {
  claim is_ascending(result)
  claim every slot: Slot {
    any_has(result, slot) == (old self).is_new(slot) and not @is_new(slot)
  }

  spec before = self
  @finish_group()
  while @logged_count < @slot_count {
    invariant every slot: Slot {
      before.is_new(slot) == (@handed_out.has(slot) or @logged_count <= slot < @slot_count)
    }

    first = @logged_count % 64
    count = min(64 - first, @slot_count - @logged_count)
    bits = (u64.max_value() >> (64 - count)) << first
    @handed_out.add_group(Group { index: u32(@logged_count / 64), bits })
    @logged_count += count
  }

  @handed_out.drain()
}

// Call this just after `take_handed_out`.
pub fn Supply.give_back(edit self, group: Group) {
  if group.bits != 0 { @vacant.push(group) }
}

// This may be called at any time. The slot is the next to be handed out.
pub fn Supply.give_back_now(edit self, slot: Slot) {
  claim every other: Slot { @is_new(other) == (old self).is_new(other) }

  @finish_group()
  @give_back(Group.of(slot))
}
