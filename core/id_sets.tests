test "a set of ids agrees with a Set" (steps: List<(Bool, u8)>) {
  var set = IdSet.new(), model = Set<Id>()
  for (is_added, id) in steps {
    if is_added {
      expect set.add(id) == model.add(id)
    } else {
      expect set.remove(id) == model.has(id)
      model.swap_remove(id)
    }
  }

  for id in 0..300 { expect set.has(u32(id)) == model.has(u32(id)) }
}

test "a log gives each id once, in order, and is then empty" (added: List<u16>) {
  var log = IdLog.new(), listed = List<u16>()
  for id in added { log.add(id) }
  for group in log.drain() { group.each(id => listed.push(u16(id))) }
  expect listed == Set.of(added).keys().sorted()
  expect log.drain().is_empty() and not added.any(id => log.has(id))
}

test "a group gives up its ids from the last, even at the end of the range" {
  var group = Group { index: 0x3ff_ffff, bits: (1 << 63) | 1 }
  expect [group.pop_last(), group.pop_last()] == [0xffff_ffff, 0xffff_ffc0] and group.bits == 0
}

pub fn groups_of(numbers: [u8]) -> List<Group> {
  var log = IdLog.new()
  for id in numbers { log.add(id) }
  log.drain()
}

test "subtracting leaves the ids that aren't in the other list" (kept: List<u8>, gone: List<u8>) {
  var groups = groups_of(kept + gone)
  subtract(edit groups, groups_of(gone))
  expect groups == groups_of(kept.filter(id => not gone.has(id)))
}
