// What holds each object, and what it means for the counts of holds to be right.

part of objects

// Each root, and each field of a record, holds an object once.
type Holder = root | field(Slot, Size)

// For each object, the holders that its count stands for.
type Holders = SpecMap<Slot, SpecSet<Holder>>

spec fn holders_of(holders: Holders, slot: Slot) -> SpecSet<Holder> {
  holders.get(slot) else SpecSet<Holder>()
}

// An object's count, with its batches, is the number of its holders. A part or a vacant slot has
// none.
spec fn is_count_right(object: Object?, batches: Size?, holders: SpecSet<Holder>) -> Bool {
  if object is some(marked) and marked.is_part() {
    marked.is_string() and holders.size() == 0 and batches is none
  } else if object is some(filled) and not filled.is_vacant() {
    filled.holds() + (batches else 0) * hold_batch == holders.size()
      and (batches is none or (batches != 0 and filled.holds() >= hold_batch))
  } else {
    holders.size() == 0 and batches is none and (object?.holds() else 0) == 0
  }
}

spec fn Objects.is_counted(self, holder: Holder, slot: Slot) -> Bool {
  holders_of(@holders, slot).has(holder)
}

spec fn Objects.is_held_at(self, slot: Slot) -> Bool {
  any holder: Holder { @is_counted(holder, slot) }
}

spec fn Objects.really_holds(self, holder: Holder, slot: Slot) -> Bool {
  slot != no_slot and match holder {
    :root => @kept.has(slot)
    :field(record, index) => @field_at(record, index) == slot
  }
}

// The holders that are counted are just the roots and fields that hold each object.
pub spec fn Objects.counts_its_holders(self) -> Bool {
  every slot: Slot {
    every holder: Holder { @is_counted(holder, slot) == @really_holds(holder, slot) }
  }
}

// The same, but the records on trial aren't counted as holding any other records.
spec fn Objects.counts_its_holders_but(self, on_trial: IdSet) -> Bool {
  every slot: Slot {
    every holder: Holder {
      is_discounted = holder is :field(record, _) and on_trial.has(record) and not @is_leaf_at(slot)
      @is_counted(holder, slot) == (@really_holds(holder, slot) and not is_discounted)
    }
  }
}

// Says whether a holder is one of a record's first fields, and holds the slot.
spec fn Objects.is_among(self, holder: Holder, slot: Slot, record: Slot, count: Int) -> Bool {
  holder is :field(owner, index)
    and owner == record
    and index < count
    and @really_holds(holder, slot)
}

// The holds of a record's first fields have gone, and no others.
spec fn Objects.has_dropped(self, before: Objects, record: Slot, count: Int) -> Bool {
  every slot: Slot {
    every holder: Holder {
      @is_counted(holder, slot)
        == (before.is_counted(holder, slot) and not before.is_among(holder, slot, record, count))
    }
  }
}

// Those of a record's first fields that held other records are empty, and the rest are as they
// were.
spec fn Objects.has_cleared_inner(self, before: Objects, record: Slot, count: Int) -> Bool {
  every index: Int {
    was = before.field_at(record, index)
    @field_at(record, index) == if index < count and not @is_leaf_at(was) { no_slot } else { was }
  }
}

// This is `is_among`, for a slot that isn't a leaf's.
spec fn Objects.is_inner(self, holder: Holder, slot: Slot, record: Slot, count: Int) -> Bool {
  @is_among(holder, slot, record, count) and not @is_leaf_at(slot)
}

// The holds that a record's first fields had on other records have gone, and no others.
spec fn Objects.has_dropped_inner(self, before: Objects, record: Slot, count: Int) -> Bool {
  every slot: Slot {
    every holder: Holder {
      if @is_inner(holder, slot, record, count) {
        before.is_counted(holder, slot) and not @is_counted(holder, slot)
      } else {
        @is_counted(holder, slot) == before.is_counted(holder, slot)
      }
    }
  }
}

pub spec fn Objects.is_kept(self, ref: Ref) -> Bool { @is_alive(ref) and @kept.has(ref.slot) }

pub spec fn Objects.field_of(self, record: Ref, index: Int) -> Ref? {
  slot = @field_at(record.slot, index)
  if not @is_alive(record) or slot == no_slot { return none }
  Ref { slot, generation: u32(@generation(slot)) }
}

// Each object but the first is in a field of the one before it, and the first is kept.
pub spec fn Objects.is_path_from_root(self, path: [Ref]) -> Bool {
  opaque

  claim if result { path.size > 0 }

  path.size > 0 and @is_kept(path[0]) and every i in 1..path.size {
    any index: Int { @field_of(path[i - 1], index) == path[i] }
  }
}

// Nothing that a root or a field holds is missing.
pub proof fn held_is_alive(objects: Objects) {
  require objects.counts_its_holders()
  claim every record: Slot {
    every index: Int {
      objects.field_at(record, index) == no_slot
        or objects.is_visible_at(objects.field_at(record, index))
    }
  }

  claim every record: Ref {
    every index: Int {
      if objects.field_of(record, index) is some(held) { objects.is_alive(held) }
    }
  }

  prove every record: Slot {
    every index: Size {
      objects.field_at(record, index) == no_slot
        or objects.is_counted(:field(record, index), objects.field_at(record, index))
    }
  }
}

// Each root is still a root, and each record that's left holds the same objects.
pub spec fn Objects.keeps_links(self, before: Objects) -> Bool {
  every ref: Ref {
    @is_kept(ref) == before.is_kept(ref) and every index: Int {
      @field_of(ref, index) == before.field_of(ref, index) or not @is_alive(ref)
    }
  }
}

// With the counts right, a call can't free what's held without letting go of it first.
pub proof fn links_are_kept(before: Objects, after: Objects) {
  require before.is_laid_out(), before.counts_its_holders(), after.counts_its_holders()
  require after.has_same_roots(before), after.survivors_have_same_fields(before)
  require every slot: Slot {
    if after.is_filled(slot) { after.has_same_object(before, slot) }
  }

  claim after.keeps_links(before)

  held_is_alive(after)
  unfold before.is_laid_out()
  prove every ref: Ref {
    if before.is_kept(ref) { after.is_counted(:root, ref.slot) }
  }
}

pub spec fn Objects.has_same_roots(self, before: Objects) -> Bool { identical(@kept, before.kept) }

pub proof fn path_survives(before: Objects, after: Objects, path: [Ref]) {
  require after.counts_its_holders(), after.keeps_links(before), before.is_path_from_root(path)
  claim after.is_alive(path[path.size - 1])

  held_is_alive(after)
  if path.size > 1 { path_survives(before, after, path[..path.size - 1]) }
}

pub spec fn Objects.is_record_at(self, slot: Slot) -> Bool {
  slot < @objects.size and @objects[slot].is_record()
}

// A slot with no record has no fields.
spec fn Objects.size_at(self, record: Slot) -> Int {
  if not @is_record_at(record) { return 0 }
  detail = @objects[record].detail
  if detail < max_detail { detail } else { @wide_details.get(record) else 0 }
}

spec fn Objects.start_at(self, record: Slot) -> Int {
  if @is_record_at(record) { @objects[record].position } else { 0 }
}

// Is `no_slot` if the field is empty, or there's no such field.
pub spec fn Objects.field_at(self, record: Slot, index: Int) -> Slot {
  if not 0 <= index < @size_at(record) { return no_slot }
  @fields.get(@start_at(record) + index) else no_slot
}

// Each record has fields of its own.
pub spec fn Objects.is_laid_out(self) -> Bool {
  opaque

  @objects.size <= no_slot
    and @record_count == @objects.count(object => object.is_record())
    and (every record: Slot { @start_at(record) + @size_at(record) <= @fields.size })
    and every a: Slot {
      every b: Slot { a == b or @ends_before(a, b) or @ends_before(b, a) }
    }
}

spec fn Objects.ends_before(self, a: Slot, b: Slot) -> Bool {
  @size_at(a) == 0 or @start_at(a) + @size_at(a) <= @start_at(b)
}

// No record has been made, freed or moved.
spec fn Objects.has_same_spans(self, before: Objects) -> Bool {
  @fields.size == before.fields.size
    and (@is_laid_out() or not before.is_laid_out())
    and every slot: Slot { @has_same_span(before, slot) }
}

spec fn Objects.has_same_span(self, before: Objects, slot: Slot) -> Bool {
  @is_record_at(slot) == before.is_record_at(slot)
    and @start_at(slot) == before.start_at(slot)
    and @size_at(slot) == before.size_at(slot)
}

// Each record's fields hold what they did.
pub spec fn Objects.has_same_fields(self, before: Objects) -> Bool {
  @is_laid_out() and every record: Slot {
    every index: Int { @field_at(record, index) == before.field_at(record, index) }
  }
}

// Each record that's left holds what it did.
pub spec fn Objects.survivors_have_same_fields(self, before: Objects) -> Bool {
  @is_laid_out() and every record: Slot {
    every index: Int {
      @field_at(record, index) == before.field_at(record, index) or not @is_filled(record)
    }
  }
}

pub spec fn Objects.is_filled(self, slot: Slot) -> Bool {
  slot < @objects.size and not @objects[slot].is_vacant()
}

// Says whether a slot has an object that a Ref leads to.
spec fn Objects.is_visible_at(self, slot: Slot) -> Bool {
  @is_filled(slot) and not @is_part_at(slot)
}

spec fn Objects.is_leaf_at(self, slot: Slot) -> Bool {
  @string_at(slot) is not none or @list_at(slot) is not none
}

pub spec fn Objects.has_same_fields_but(self, changed: Slot, before: Objects) -> Bool {
  @is_laid_out() and every record: Slot {
    every index: Int {
      record == changed or @field_at(record, index) == before.field_at(record, index)
    }
  }
}
