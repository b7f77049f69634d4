// Frees the objects that no root leads to. It starts from the suspects, so its time depends on what
// has changed since the last collection, and not on the size of the heap.

part of objects

// These lists stand in for recursion, because a chain of records can be any length.
type Sweep {
  freed: SlotLog,
  unheld_records: List<Slot> = [],
  doubtful_records: List<Slot> = [],  // These are still held, but perhaps only by a dead cycle.
}

// The slots that were filled since the last collection and those that this one freed, each in
// ascending order.
pub data Changes { made: List<Group>, freed: List<Group> }

// Frees every object that no root leads to, and calls `on_freed` with each string among them.
pub fn Objects.collect(edit self, on_freed: fn(Place)) -> ignorable Changes {
  made = @supply.take_handed_out()
  for group in made {
    @suspects.add_group(if @may_have_cycles { group } else { @unheld_among(group) })
  }

  suspects = @suspects.drain()
  var sweep = Sweep { freed: replace(edit @suspects, SlotLog.new()) }  // This reuses its memory.
  for group in suspects {
    group.each(suspect => {
      @consider(suspect, edit sweep, on_freed)
      while sweep.unheld_records.pop() is some(record) {
        @free_record(record, edit sweep, on_freed)
      }
    })
  }

  if not sweep.doubtful_records.is_empty() { @free_cycles(edit sweep, on_freed) }
  freed = sweep.freed.drain()
  @suspects = take sweep.freed
  for group in freed {
    @supply.give_back(Group { ..group, bits: group.bits & ~@retired.remove_group(group) })
  }

  if @record_count == 0 { @may_have_cycles = false }
  if @are_fields_worth_compacting() { @compact_fields() }
  @fields_at_collection = @fields.size
  Changes { made, freed }
}

fn Objects.unheld_among(self, group: Group) -> Group {
  first = Int(group.index) * 64
  if group.bits == u64.max_value() and @objects[first..first + 64].all(object => object.is_held()) {
    return Group { ..group, bits: 0 }
  }

  group
}

// Call this for an object that's new or has lost a hold.
inline fn Objects.consider(edit self, slot: Slot, edit sweep: Sweep, on_freed: fn(Place)) {
  object = @objects[slot]
  if object.is_held() {
    if @may_have_cycles and object.is_record() { sweep.doubtful_records.push(slot) }
  } else if object.is_string() {
    on_freed(object.place())
    @string_count -= 1
    @vacate(slot, edit sweep)
  } else if object.is_record() {  // It's vacant if an earlier suspect led to it.
    sweep.unheld_records.push(slot)
  }
}

inline fn Objects.free_record(edit self, record: Slot, edit sweep: Sweep, on_freed: fn(Place)) {
  span = @span_at(record)
  @record_count -= 1
  @dead_fields += span.size
  @vacate(record, edit sweep)
  for position in span.start..span.start + span.size {
    slot = @fields[position]
    if slot == no_slot { continue }
    @drop_hold(slot)
    @consider(slot, edit sweep, on_freed)
  }
}

inline fn Objects.vacate(edit self, slot: Slot, edit sweep: Sweep) {
  edit object = @objects[slot]
  if object.detail == max_detail { @wide_details.swap_remove(slot) }
  object.vacate()
  if object.low_generation < 0xfe { object.low_generation += 1 } else { @advance_generation(slot) }
  sweep.freed.add(slot)
}

fn Objects.advance_generation(edit self, slot: Slot) {
  generation = @ref_to(slot).generation + 1
  @set_generation(slot, generation)
  if generation == last_generation { @retired.add(slot) }
}

// This is trial deletion. It takes away the holds that the doubtful records, and those that they
// lead to, have on each other. Any that's still held is alive, along with all that it leads to.
fn Objects.free_cycles(edit self, edit sweep: Sweep, on_freed: fn(Place)) {
  var on_trial = SlotSet.new(), tried = List<Slot>(), to_visit = sweep.doubtful_records.take()
  while to_visit.pop() is some(record) {
    if not @is_record(record) or @kept.has(record) or not on_trial.add(record) { continue }
    tried.push(record)
    @each_inner_record(record, (edit objects, inner) => {
      objects.drop_hold(inner)
      to_visit.push(inner)
    })
  }

  for candidate in tried {
    if @objects[candidate].is_held() { to_visit.push(candidate) }
    while to_visit.pop() is some(record) {
      if not on_trial.remove(record) { continue }
      @each_inner_record(record, (edit objects, inner) => {
        objects.hold(inner)
        to_visit.push(inner)
      })
    }
  }

  // The dead records' holds on other records are gone already, so just their strings are left.
  tried.retain(record => on_trial.has(record))
  for record in tried {
    span = @span_at(record)
    for edit slot in @fields[span.start..span.start + span.size] {
      if slot != no_slot and not @objects[slot].is_string() { slot = no_slot }
    }

    @free_record(record, edit sweep, on_freed)
  }
}

inline fn Objects.each_inner_record(edit self, record: Slot, visit: fn(edit Objects, Slot)) {
  span = @span_at(record)
  for position in span.start..span.start + span.size {
    slot = @fields[position]
    if slot != no_slot and @is_record(slot) { visit(edit self, slot) }
  }
}

fn Objects.are_fields_worth_compacting(self) -> Bool {
  if @record_count == 0 { return true }
  if @dead_fields < @objects.size / 16 { return false }  // Compacting visits every slot.

  // While the heap is only shrinking, waiting longer costs no more memory than it already has.
  needed = @fields.size - @dead_fields
  @dead_fields > (if @fields.size > @fields_at_collection { needed / 3 } else { needed * 16 })
}

fn Objects.compact_fields(edit self) {
  claim @is_like(old self)

  spec before = self
  var packed = List<Slot>()
  packed.reserve(@fields.size - @dead_fields)
  var records_left = @record_count
  for slot in 0..@objects.size {
    invariant @is_like(before)

    if records_left == 0 { break }
    if not @is_record(u32(slot)) { continue }
    span = @span_at(u32(slot))
    @objects[slot].position = u32(packed.size)
    packed.extend(@fields[span.start..span.start + span.size])
    records_left -= 1
  }

  @fields = packed
  @dead_fields = 0
}
