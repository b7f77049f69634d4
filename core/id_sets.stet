// Sets of ids, as bits. A collection handles 64 ids at a time, and only those that have changed.

import masks

// An object's slot, or a body's id.
pub type Id = u32

// Some of the 64 ids that start at `64 * index`.
pub data Group { index: u32, bits: u64 }

pub inline fn Group.of(id: Id) -> Group { Group { index: id / 64, bits: bit_of(id) } }

pub spec fn Group.has(self, id: Id) -> Bool { id / 64 == @index and has_bit(@bits, id) }

pub spec fn has_bit(bits: u64, id: Id) -> Bool { bits & bit_of(id) != 0 }

pub spec fn any_has(groups: [Group], id: Id) -> Bool {
  any group in groups { group.has(id) }
}

pub spec fn is_ascending(groups: [Group]) -> Bool {
  every later in 0..groups.size {
    every earlier in 0..later { groups[earlier].index < groups[later].index }
  }
}

pub inline fn Group.each(self, visit: fn(Id)) {
  var left = @bits
  while left != 0 {
    visit(@index * 64 + u32(left.trailing_zeros()))
    left = masks.clear_first_set_bit(left)
  }
}

pub inline fn Group.each_in_reverse(self, visit: fn(Id)) {
  var left = self
  while left.bits != 0 { visit(left.pop_last()) }
}

pub inline fn Group.pop_last(edit self) -> Id {
  require @bits != 0
  claim (old self).has(result) and @index == old @index and @bits == old @bits & ~bit_of(result)

  position = @bits.bit_width() - 1
  @bits ^= u64(1) << position
  @index * 64 + u32(position)
}

// Both lists are in ascending order. Groups that are left empty are removed.
pub fn subtract(edit groups: List<Group>, removed: [Group]) {
  spec are_ascending = is_ascending(old groups) and is_ascending(removed)

  claim if are_ascending { is_ascending(groups) }
  claim every id: Id {
    if are_ascending and any_has(groups, id) {
      any_has(old groups, id) and not any_has(removed, id)
    }
  }

  var next: Size = 0
  spec before = groups
  for at, edit group in groups {
    invariant if are_ascending and at < groups.size {
      every i in 0..next { removed[i].index < before[at].index }
    }

    invariant every i in 0..at {
      every id: Id {
        if are_ascending and groups[i].has(id) { before[i].has(id) and not any_has(removed, id) }
      }
    }

    if removed.get(next) is some(other) and other.index < group.index { next += 1 }
    if removed.get(next) is some(other) and other.index < group.index {
      next += removed[next..].partition_point(later => later.index < group.index)
    }

    if removed.get(next) is some(other) and other.index == group.index { group.bits &= ~other.bits }
  }

  groups.retain(group => group.bits != 0)
}

pub fn bit_of(id: Id) -> u64 { u64(1) << (id % 64) }

pub type IdSet { words: List<u64> = [] }

pub fn IdSet.new() -> IdSet { IdSet {} }

pub fn IdSet.has(self, id: Id) -> Bool { @word(id / 64) & bit_of(id) != 0 }

pub fn IdSet.has_any(self, group: Group) -> Bool { @word(group.index) & group.bits != 0 }

// Returns false if it was there already.
pub inline fn IdSet.add(edit self, id: Id) -> ignorable Bool {
  claim result == not (old self).has(id)
  claim every other: Id { @has(other) == ((old self).has(other) or other == id) }

  @add_bits(id / 64, bit_of(id)) & bit_of(id) == 0
}

// Returns false if it wasn't there.
pub inline fn IdSet.remove(edit self, id: Id) -> ignorable Bool {
  claim result == (old self).has(id)
  claim every other: Id { @has(other) == ((old self).has(other) and other != id) }

  @remove_group(Group.of(id)) != 0
}

pub fn IdSet.add_all(edit self, members: [Id]) {
  claim every id: Id { @has(id) == ((old self).has(id) or members.has(id)) }

  for member in members { @add(member) }
}

pub fn IdSet.remove_all(edit self, members: [Id]) {
  claim every id: Id { @has(id) == ((old self).has(id) and not members.has(id)) }

  for member in members { @remove(member) }
}

pub fn IdSet.add_group(edit self, group: Group) {
  claim every id: Id { @has(id) == ((old self).has(id) or group.has(id)) }

  _ = @add_bits(group.index, group.bits)
}

// Returns the bits that it removed.
pub inline fn IdSet.remove_group(edit self, group: Group) -> ignorable u64 {
  claim result == (old self).word(group.index) & group.bits
  claim every id: Id { @has(id) == ((old self).has(id) and not group.has(id)) }

  edit word = @words.get(group.index) else return 0
  replace(edit word, word & ~group.bits) & group.bits
}

fn IdSet.word(self, index: u32) -> u64 { @words.get(index) else 0 }

// Returns the word as it was before.
inline fn IdSet.add_bits(edit self, index: u32, bits: u64) -> u64 {
  claim result == (old self).word(index) and @word(index) == result | bits
  claim every other: u32 { other == index or @word(other) == (old self).word(other) }

  if index >= @words.size { @words.grow_to(Int(index) + 1, 0) }
  edit word = @words[index]
  replace(edit word, word | bits)
}

// An empty set that's kept for its memory. Adding an id to a new one would take time for all the
// ids before it.
pub type SpareSet { set: IdSet = IdSet {} }
  claim every id: Id { not @set.has(id) }

pub fn SpareSet.new() -> SpareSet { SpareSet {} }

pub fn SpareSet.lend(edit self) -> IdSet {
  claim every id: Id { not result.has(id) }

  replace(edit @set, IdSet {})
}

pub fn SpareSet.take_back(edit self, take set: IdSet, members: [Id]) {
  proved require every id: Id {
    if set.has(id) { members.has(id) }
  }

  set.remove_all(members)
  @set = set
}

// A set that can be listed and emptied in a time that depends on what it holds, and not on the size
// of the heap.
pub type IdLog { set: IdSet = IdSet {}, used_words: List<u32> = [] }
  // It lists each word that isn't 0, once.
  claim every index: u32 { @used_words.count_of(index) == Int(@set.word(index) != 0) }

pub fn IdLog.new() -> IdLog {
  claim every id: Id { not result.has(id) }

  IdLog {}
}

pub fn IdLog.has(self, id: Id) -> Bool { @set.has(id) }

pub inline fn IdLog.add(edit self, id: Id) {
  claim every other: Id { @has(other) == ((old self).has(other) or other == id) }

  if @set.add_bits(id / 64, bit_of(id)) == 0 { @used_words.push(id / 64) }
}

pub fn IdLog.add_group(edit self, group: Group) {
  claim every id: Id { @has(id) == ((old self).has(id) or group.has(id)) }

  if group.bits != 0 and @set.add_bits(group.index, group.bits) == 0 {
    @used_words.push(group.index)
  }
}

// Empties the set, and returns what it held, in ascending order.
pub fn IdLog.drain(edit self) -> List<Group> {
  claim is_ascending(result)
  claim every id: Id { any_has(result, id) == (old self).has(id) and not @has(id) }

  @used_words.sort()
  groups = @used_words.map(index => Group { index, bits: @set.word(index) })
  spec before = @set
  for done, index in @used_words {
    invariant every other: u32 {
      @set.word(other) == if @used_words[..done].has(other) { 0 } else { before.word(other) }
    }

    @set.words[index] = 0
  }

  @used_words.clear()
  groups
}
