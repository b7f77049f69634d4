// Frees the objects that no root leads to. It starts from the suspects, so its time depends on what
// has changed since the last collection, and not on the size of the heap.

part of objects

// These lists stand in for recursion, because a chain of records can be any length.
type Sweep {
  freed: IdLog,
  unheld_records: List<Slot> = [],
  unheld_messages: List<Slot> = [],   // These are freed last, and one may be listed twice.
  doubtful_records: List<Slot> = [],  // These are still held, but perhaps only by a dead cycle.
  start: ProofOnly<Snapshot>,
}

spec data Snapshot { objects: Objects, bodies: Bodies }

spec fn Sweep.is_true(self, objects: Objects, bodies: Bodies) -> Bool {
  objects.has_only_freed(@start.objects)
    and objects.is_laid_out()
    and (every record in @unheld_records { not objects.is_held_at(record) })
    and (every message in @unheld_messages { not objects.is_held_at(message) })
    and bodies.seals_nothing(@start.bodies)
    and (every slot: Slot { not objects.is_new(slot) })
    and if @start.bodies.serves(@start.objects.places()) {
      bodies.serves(objects.places()) and every slot: Slot {
        objects.has_same_string(bodies, @start.objects, @start.bodies, slot)
          or (objects.string_at(slot) is none and @freed.has(slot))
      }
    } else {
      true
    }
}

// The slots that were filled since the last collection and those that this one freed, each in
// ascending order.
pub data Changes { made: List<Group>, freed: List<Group> }

// Frees every object that no root leads to, and takes the strings among them out of `bodies`.
pub fn Objects.collect(edit self, edit bodies: Bodies) -> ignorable Changes {
  spec was_served = (old bodies).serves((old self).places())

  proved require @is_laid_out() and @counts_its_holders()
  claim @survivors_have_same_fields(old self)
    and @counts_its_holders()
    and @has_same_roots(old self)
  claim @has_only_freed(old self) and bodies.seals_nothing(old bodies) and bodies.is_settled()
  claim if was_served { bodies.serves(@places()) }

  // Each string is either as it was, or gone and listed as freed.
  claim every slot: Slot {
    if was_served {
      @has_same_string(bodies, old self, old bodies, slot)
        or (@string_at(slot) is none and id_sets.any_has(result.freed, slot))
    }
  }

  claim every slot: Slot {
    id_sets.any_has(result.made, slot) == (old self).is_new(slot)
  }

  claim every slot: Slot { not @is_new(slot) }
  claim @survivors_have_same_parts(old self)
  claim id_sets.is_ascending(result.freed)

  spec start = Snapshot { objects: self, bodies }
  @follow_links()
  made = @supply.take_handed_out()
  for group in made {
    @suspects.add_group(if @linked.has_any(group) { group } else { @unheld_among(group) })
  }

  suspects = @suspects.drain()
  var sweep = Sweep {
    freed: replace(edit @suspects, IdLog.new()),  // This reuses its memory.
    start: proof_only(start),
  }

  for group in suspects {
    invariant sweep.is_true(self, bodies) and identical(sweep.start, start)
    invariant @survivors_have_same_fields(start.objects) and @counts_its_holders()

    group.each(suspect => {
      @consider(suspect, edit sweep, edit bodies)
      while sweep.unheld_records.pop() is some(record) {
        @free_record(record, edit sweep, edit bodies)
      }
    })
  }

  if not sweep.doubtful_records.is_empty() { @free_cycles(edit sweep, edit bodies) }
  @free_messages(edit sweep, edit bodies)
  spec swept = bodies
  bodies.finish_removals()
  proof if was_served { all_are_kept(swept, bodies, @places()) }

  freed = sweep.freed.drain()
  @suspects = take sweep.freed
  for group in freed {
    @linked.remove_group(group)
    @supply.give_back(Group { ..group, bits: group.bits & ~@retired.remove_group(group) })
  }

  if @are_fields_worth_compacting() { @compact_fields() }
  @fields_at_collection = @fields.size
  Changes { made, freed }
}

// Each record is followed once in its life, since `set_field` notes whatever it's given later.
fn Objects.follow_links(edit self) {
  while @unfollowed.pop() is some(record) {
    span = @span_at(record)
    for position in span.start..span.start + span.size {
      if @fields[position] != no_slot { @note_linked(@fields[position]) }
    }
  }
}

fn Objects.unheld_among(self, group: Group) -> Group {
  first = Int(group.index) * 64
  if group.bits == u64.max_value() and @objects[first..first + 64].all(object => object.is_held()) {
    return Group { ..group, bits: 0 }
  }

  group
}

// Call this for an object that's new or has lost a hold.
inline fn Objects.consider(edit self, slot: Slot, edit sweep: Sweep, edit bodies: Bodies) {
  proved require sweep.is_true(self, bodies)
  claim sweep.is_true(self, bodies) and identical(sweep.start, old sweep.start)
  claim @has_same_spans(old self) and @fields == old @fields and @has_only_freed(old self)

  object = @objects[slot]
  if object.is_held() {
    if object.is_record() and @linked.has(slot) { sweep.doubtful_records.push(slot) }
  } else if object.is_string() {
    @free_string(slot, edit sweep, edit bodies)
  } else if object.is_record() {
    sweep.unheld_records.push(slot)
  } else if object.is_message() {  // It's vacant if an earlier suspect led to it.
    sweep.unheld_messages.push(slot)
  }
}

inline fn Objects.free_string(edit self, slot: Slot, edit sweep: Sweep, edit bodies: Bodies) {
  proved require sweep.is_true(self, bodies) and not @is_held_at(slot) and not @part_lists.has(slot)
  claim sweep.is_true(self, bodies) and identical(sweep.start, old sweep.start)
  claim @has_same_spans(old self) and @has_only_freed(old self)
  claim every other: Slot {
    other == slot or @is_filled(other) == (old self).is_filled(other)
  }

  @remove_string(edit bodies, slot, (edit store, place) => store.remove_soon(place))
  @note_freed(slot, edit sweep)
}

inline fn Objects.free_record(edit self, record: Slot, edit sweep: Sweep, edit bodies: Bodies) {
  require @is_record(record)
  proved require sweep.is_true(self, bodies)
  claim sweep.is_true(self, bodies) and identical(sweep.start, old sweep.start)
  claim @has_same_fields_but(record, old self)
    and @has_only_freed(old self)
    and not @is_filled(record)

  // Just its own holds go, and only a string that has none is freed with it.
  proved require not @is_held_at(record) and every slot: Slot {
    every holder: Holder {
      if @is_among(holder, slot, record, @size_at(record)) { @is_counted(holder, slot) }
    }
  }

  claim @has_dropped(old self, record, (old self).size_at(record))

  spec (before, start) = (self, sweep.start)
  span = @span_at(record)
  @dead_fields += span.size
  @free_slot(record, edit sweep)
  spec vacated = self
  for index in 0..span.size {
    invariant @has_dropped(before, record, index)
    invariant sweep.is_true(self, bodies) and identical(sweep.start, start)
    invariant @has_same_spans(vacated) and @fields == vacated.fields and @has_only_freed(vacated)

    slot = @fields[span.start + index]
    if slot == no_slot { continue }
    @drop_hold(slot, :field(record, index))
    @consider(slot, edit sweep, edit bodies)
  }
}

// This is for a record or a message, which has no bytes to remove.
inline fn Objects.free_slot(edit self, slot: Slot, edit sweep: Sweep) {
  proved require not @is_held_at(slot) and not @part_lists.has(slot)
  claim slot < old @objects.size and @places() == (old self).places().with_item_at(slot, none)
  claim @has_only_freed(old self) and identical(@supply, old @supply)
  claim every other: Slot {
    sweep.freed.has(other) == ((old sweep).freed.has(other) or other == slot)
  }

  claim identical(sweep.start, old sweep.start)
  claim not @is_filled(slot) and (@is_laid_out() or not (old self).is_laid_out())
  claim every other: Slot { other == slot or @has_same_span(old self, other) }

  if @is_record(slot) { @record_count -= 1 }
  @vacate(slot)
  @note_freed(slot, edit sweep)
}

// Call this once a collection has vacated a slot. The new generation ends the object's Ref.
inline fn Objects.note_freed(edit self, slot: Slot, edit sweep: Sweep) {
  claim @generation(slot) == (old self).generation(slot) + 1
  claim @places() == (old self).places() and @has_same_spans(old self)

  edit object = @objects[slot]
  if object.low_generation < 0xfe { object.low_generation += 1 } else { @advance_generation(slot) }
  sweep.freed.add(slot)
}

fn Objects.advance_generation(edit self, slot: Slot) {
  claim @generation(slot) == (old self).generation(slot) + 1
  claim every other: Slot {
    other == slot or @generation(other) == (old self).generation(other)
  }

  generation = @ref_to(slot).generation + 1
  @set_generation(slot, generation)
  if generation == last_generation { @retired.add(slot) }
}

fn Objects.free_cycles(edit self, edit sweep: Sweep, edit bodies: Bodies) {
  proved require sweep.is_true(self, bodies) and sweep.unheld_records.size == 0
  proved require @survivors_have_same_fields(sweep.start.objects) and @counts_its_holders()
  claim sweep.is_true(self, bodies) and identical(sweep.start, old sweep.start)
  claim @survivors_have_same_fields(sweep.start.objects) and @counts_its_holders()

  spec start = sweep.start
  (dead, listed) = @find_dead(sweep.doubtful_records.take())

  // The dead records' holds on other records are gone already, so just their leaves are left.
  for done, record in listed {
    invariant sweep.is_true(self, bodies) and identical(sweep.start, start)
    invariant @survivors_have_same_fields(start.objects) and @counts_its_holders_but(dead)
    invariant every slot: Slot {
      if dead.has(slot) {
        not @is_held_at(slot) and (listed[done..].has(slot) or not @is_filled(slot))
      }
    }

    @clear_inner_records(record)
    spec cleared = self
    prove cleared.counts_its_holders_but(dead)
    @free_record(record, edit sweep, edit bodies)
    prove every slot: Slot {
      if @is_held_at(slot) {
        @is_filled(slot) and @is_leaf_at(slot) == cleared.is_leaf_at(slot)
      }
    }
  }

  @spare.take_back(dead, listed)
}

// This is trial deletion. It takes away the holds that the doubtful records, and those that they
// lead to, have on each other. Any that's still held is alive, along with all that it leads to, and
// gets its holds back. Returns the rest, as a set and as a list.
fn Objects.find_dead(edit self, take doubtful: List<Slot>) -> (IdSet, List<Slot>) {
  proved require @is_laid_out() and @counts_its_holders()
  claim @is_like(old self) and @has_same_spans(old self) and @counts_its_holders_but(result.0)
  claim every slot: Slot { result.0.has(slot) == result.1.has(slot) }
  claim every slot in result.1 { not @is_held_at(slot) }

  spec before = self
  var on_trial = @spare.lend(), tried = List<Slot>(), to_visit = doubtful
  while to_visit.pop() is some(record) {
    invariant @is_like(before) and @has_same_spans(before) and @counts_its_holders_but(on_trial)
    invariant every slot: Slot {
      if on_trial.has(slot) { tried.has(slot) }
    }

    if not @is_record(record) or @kept.has(record) or not on_trial.add(record) { continue }
    tried.push(record)
    @drop_inner_holds(record, edit to_visit)
  }

  for done, candidate in tried {
    invariant @is_like(before) and @has_same_spans(before) and @counts_its_holders_but(on_trial)
    invariant every slot: Slot {
      if on_trial.has(slot) {
        tried.has(slot) and (tried[done..].has(slot) or not @is_held_at(slot))
      }
    }

    if @objects[candidate].is_held() { to_visit.push(candidate) }
    while to_visit.pop() is some(record) {
      invariant @is_like(before) and @has_same_spans(before) and @counts_its_holders_but(on_trial)
      invariant every slot: Slot {
        if on_trial.has(slot) {
          tried.has(slot)
            and (tried[done + 1..].has(slot) or to_visit.has(slot) or not @is_held_at(slot))
        }
      }

      if not on_trial.remove(record) { continue }
      prove every slot: Slot {
        every holder: Holder {
          if @really_holds(holder, slot) { before.is_counted(holder, slot) }
        }
      }

      @restore_inner_holds(record, edit to_visit)
    }
  }

  tried.retain(record => on_trial.has(record))
  (on_trial, tried)
}

// Takes away a record's holds on other records, and adds those to `reached`.
inline fn Objects.drop_inner_holds(edit self, record: Slot, edit reached: List<Slot>) {
  require @is_record(record)
  proved require @is_laid_out() and every slot: Slot {
    every holder: Holder {
      if @is_inner(holder, slot, record, @size_at(record)) { @is_counted(holder, slot) }
    }
  }

  claim @is_like(old self) and @has_same_spans(old self)
  claim @has_dropped_inner(old self, record, @size_at(record))

  spec before = self
  span = @span_at(record)
  for index in 0..span.size {
    invariant @is_like(before)
      and @has_same_spans(before)
      and @has_dropped_inner(before, record, index)

    slot = @fields[span.start + index]
    if slot == no_slot or @is_leaf(slot) { continue }
    @drop_hold(slot, :field(record, index))
    reached.push(slot)
  }
}

// Undoes `drop_inner_holds`.
inline fn Objects.restore_inner_holds(edit self, record: Slot, edit reached: List<Slot>) {
  require @is_record(record)
  proved require @is_laid_out() and every slot: Slot {
    every holder: Holder {
      if @is_inner(holder, slot, record, @size_at(record)) {
        @is_visible_at(slot) and not @is_counted(holder, slot)
      }
    }
  }

  claim @is_like(old self) and @has_same_spans(old self)
  claim (old self).has_dropped_inner(self, record, @size_at(record))
  claim every slot: Slot {
    if (old reached).has(slot) or (@is_held_at(slot) and not (old self).is_held_at(slot)) {
      reached.has(slot)
    }
  }

  spec before = self
  span = @span_at(record)
  for index in 0..span.size {
    invariant @is_like(before)
      and @has_same_spans(before)
      and before.has_dropped_inner(self, record, index)

    slot = @fields[span.start + index]
    if slot == no_slot or @is_leaf(slot) { continue }
    @hold(slot, :field(record, index))
    reached.push(slot)
  }
}

inline fn Objects.clear_inner_records(edit self, record: Slot) {
  require @is_record(record)
  proved require @is_laid_out()
  claim @has_same_spans(old self) and @has_same_fields_but(record, old self)
  claim @has_cleared_inner(old self, record, @size_at(record))

  spec before = self
  span = @span_at(record)
  for index in 0..span.size {
    invariant @has_cleared_inner(before, record, index)

    slot = @fields[span.start + index]
    if slot != no_slot and not @is_leaf(slot) { @write_field(record, index, no_slot) }
  }
}

fn Objects.are_fields_worth_compacting(self) -> Bool {
  if @record_count == 0 { return true }
  if @dead_fields < @objects.size / 16 { return false }  // Compacting visits every slot.

  // While the heap is only shrinking, waiting longer costs no more memory than it already has.
  needed = @fields.size - @dead_fields
  @dead_fields > (if @fields.size > @fields_at_collection { needed / 3 } else { needed * 16 })
}

fn Objects.compact_fields(edit self) {
  proved require @is_laid_out()
  claim @is_like(old self) and @has_same_fields(old self)

  spec before = self
  var packed = List<Slot>()
  packed.reserve(@fields.size - @dead_fields)
  var records_left = @record_count
  for slot in 0..@objects.size {
    invariant @is_like(before) and @objects.size == before.objects.size
    invariant records_left == before.objects[slot..].count(object => object.is_record())
    invariant @objects.count(object => object.is_record()) == @record_count
    invariant every r: Slot {
      @is_record_at(r) == before.is_record_at(r)
        and @size_at(r) == before.size_at(r)
        and if r < slot {
          @start_at(r) + @size_at(r) <= packed.size
        } else {
          @start_at(r) == before.start_at(r)
        }
    }

    invariant every a: Slot {
      every b: Slot {
        if a < b < slot and @is_record_at(b) { @ends_before(a, b) }
      }
    }

    invariant every r: Slot {
      every index: Int {
        if r < slot and 0 <= index < @size_at(r) {
          packed.get(@start_at(r) + index) == before.field_at(r, index)
        }
      }
    }

    if records_left == 0 { break }
    if not @is_record(u32(slot)) { continue }
    span = @span_at(u32(slot))
    @objects[slot].position = u32(packed.size)
    packed.extend(@fields[span.start..span.start + span.size])
    records_left -= 1
  }

  @fields = packed
  @dead_fields = 0
}
