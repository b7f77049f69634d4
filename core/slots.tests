import ./id_sets { groups_of }

test "a supply reuses the slots that were freed last, and lists all that it hands out" (
  rounds: List<(u8, List<u8>)>,
) {
  var supply = Supply.new(), vacant = List<u8>(), slot_count = 0
  for (count, freed) in rounds {
    var handed_out = IdLog.new()
    for _ in 0..count {
      expected: Int =
        vacant.pop().map(slot => Int(slot)) else replace(edit slot_count, slot_count + 1)
      expect supply.next() == u32(expected)
      handed_out.add(u32(expected))
    }

    expect supply.take_handed_out() == handed_out.drain()
    for group in groups_of(freed.filter(slot => slot < slot_count and not vacant.has(slot))) {
      supply.give_back(group)
      group.each(slot => vacant.push(u8(slot)))
    }
  }
}

test "a supply ends before the slot that stands for none" {
  var supply = Supply { slot_count: no_slot - 1 }
  expect supply.next() == no_slot - 1 and supply.next() is none
}

test "a supply that's nearly used up has room for just the slots that it can hand out" {
  var supply = Supply { slot_count: no_slot - 1 }
  supply.give_back(Group { index: 0, bits: 0b111 })
  supply.give_back(Group { index: 1, bits: 0b11 })
  for left in reverse 0..=6 {
    expect supply.has_room_for(left) and not supply.has_room_for(left + 1)
    expect (supply.next() is none) == (left == 0)
  }
}
