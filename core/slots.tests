test "a set of slots agrees with a Set" (steps: List<(Bool, u8)>) {
  var set = SlotSet.new(), model = Set<Slot>()
  for (is_added, slot) in steps {
    if is_added {
      expect set.add(slot) == model.add(slot)
    } else {
      expect set.remove(slot) == model.has(slot)
      model.swap_remove(slot)
    }
  }

  for slot in 0..300 { expect set.has(u32(slot)) == model.has(u32(slot)) }
}

test "a log gives each slot once, in order, and is then empty" (added: List<u16>) {
  var log = SlotLog.new(), listed = List<u16>()
  for slot in added { log.add(slot) }
  for group in log.drain() { group.each(slot => listed.push(u16(slot))) }
  expect listed == Set.of(added).keys().sorted()
  expect log.drain().is_empty() and not added.any(slot => log.has(slot))
}

test "a group gives up its slots from the last, even at the end of the range" {
  var group = Group { index: 0x3ff_ffff, bits: (1 << 63) | 1 }
  expect [group.pop_last(), group.pop_last()] == [0xffff_ffff, 0xffff_ffc0] and group.bits == 0
}

fn groups_of(numbers: [u8]) -> List<Group> {
  var log = SlotLog.new()
  for slot in numbers { log.add(slot) }
  log.drain()
}

test "subtracting leaves the slots that aren't in the other list" (kept: List<u8>, gone: List<u8>) {
  var groups = groups_of(kept + gone)
  subtract(edit groups, groups_of(gone))
  expect groups == groups_of(kept.filter(slot => not gone.has(slot)))
}

test "a supply reuses the slots that were freed last, and lists all that it hands out" (
  rounds: List<(u8, List<u8>)>,
) {
  var supply = Supply.new(), vacant = List<u8>(), slot_count = 0
  for (count, freed) in rounds {
    var handed_out = SlotLog.new()
    for _ in 0..count {
      expected: Int =
        vacant.pop().map(slot => Int(slot)) else replace(edit slot_count, slot_count + 1)
      expect supply.next() == u32(expected)
      handed_out.add(u32(expected))
    }

    expect supply.take_handed_out() == handed_out.drain()
    for group in groups_of(freed.filter(slot => slot < slot_count and not vacant.has(slot))) {
      supply.give_back(group)
      group.each(slot => vacant.push(u8(slot)))
    }
  }
}

test "a supply ends before the slot that stands for none" {
  var supply = Supply { slot_count: no_slot - 1 }
  expect supply.next() == no_slot - 1 and supply.next() is none
}

test "a supply that's nearly used up has room for just the slots that it can hand out" {
  var supply = Supply { slot_count: no_slot - 1 }
  supply.give_back(Group { index: 0, bits: 0b111 })
  supply.give_back(Group { index: 1, bits: 0b11 })
  for left in reverse 0..=6 {
    expect supply.has_room_for(left) and not supply.has_room_for(left + 1)
    expect (supply.next() is none) == (left == 0)
  }
}
