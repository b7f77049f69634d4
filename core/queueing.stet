// Puts the strings that have come of age in their sites' queues, and takes them out again.

part of sharing

inline fn Sharing.leave_queues(edit self, group: Group, objects: Objects, chunks: Chunks) {
  bits = @queued.remove_group(group)
  @sites.withdraw(Group { ..group, bits }, slot => objects.last_site(slot, chunks))
}

fn Sharing.enqueue(edit self, groups: [Group], objects: Objects, edit bodies: Bodies) {
  claim identical(bodies, old bodies)
  claim every slot: Slot {
    if @queued.has(slot) and not (old @queued).has(slot) {
      id_sets.any_has(groups, slot) and objects.string_at(slot) is not none
    }
  }

  // The last that's pushed goes first, so these are examined in the order of their slots.
  for group in reverse groups {
    var bits: u64 = 0
    group.each_in_reverse(slot => {
      invariant every added: Slot {
        if added / 64 == group.index and id_sets.has_bit(bits, added) {
          objects.string_at(added) is not none
        }
      }

      if objects.piece(slot) is some(piece) {
        @sites.push(bodies.chunks.site_of(piece), slot)
      } else {
        if not objects.is_string(slot) { return }
        body = objects.place(slot).body() else panic("a string that isn't packed has a body")
        if @matcher.lists(bodies, body) { return }  // It shares a body that has been examined.
        if not bodies.is_copied(body) { bodies.trim(body) }  // Copying has trimmed the others.
        if bodies.size_of(:own(body)) == 0 { return }  // An empty string has no bytes to save.
        @sites.push(objects.site(slot, bodies.chunks), slot)
      }

      bits |= id_sets.bit_of(slot)
    })

    @queued.add_group(Group { ..group, bits: group.bits & bits })
  }
}

// Returns none if the string that it takes has been edited, or the work or the budget runs out.
inline fn Sharing.dequeue(
  edit self,
  edit ahead: Lookahead,
  objects: Objects,
  bodies: Bodies,
  edit budget: Size,
) -> Slot? {
  claim if result is some(slot) { (old @queued).has(slot) and not @edited.has(slot) }
  claim budget <= old budget and ahead.savings + budget <= old ahead.savings + old budget
  claim every slot: Slot {
    if @queued.has(slot) { (old @queued).has(slot) and result != slot }
  }

  slot = try @sites.next(edit budget, Roster(@queued, objects, bodies))
  check_queued(@queued, slot)
  @queued.remove(slot)
  ahead.savings += 1
  if @edited.has(slot) { none } else { slot }
}

// The sites' queues are outside the proofs, so each string that comes from one is checked.
inline fn check_queued(queued: IdSet, slot: Slot) {
  if not queued.has(slot) { panic("only a string that has come of age is examined") }
}
