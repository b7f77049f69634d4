// What holds each object, and what it means for the counts of holds to be right.

part of objects

pub spec fn Objects.is_record_at(self, slot: Slot) -> Bool {
  slot < @objects.size and @objects[slot].is_record()
}

// A slot with no record has no fields.
spec fn Objects.size_at(self, record: Slot) -> Int {
  if not @is_record_at(record) { return 0 }
  detail = @objects[record].detail
  if detail < max_detail { detail } else { @wide_details.get(record) else 0 }
}

spec fn Objects.start_at(self, record: Slot) -> Int {
  if @is_record_at(record) { @objects[record].position } else { 0 }
}

// Is `no_slot` if the field is empty, or there's no such field.
pub spec fn Objects.field_at(self, record: Slot, index: Int) -> Slot {
  if not 0 <= index < @size_at(record) { return no_slot }
  @fields.get(@start_at(record) + index) else no_slot
}

// Each record has fields of its own.
pub spec fn Objects.is_laid_out(self) -> Bool {
  opaque

  @objects.size <= no_slot
    and @record_count == @objects.count(object => object.is_record())
    and (every record: Slot { @start_at(record) + @size_at(record) <= @fields.size })
    and every a: Slot {
      every b: Slot { a == b or @ends_before(a, b) or @ends_before(b, a) }
    }
}

spec fn Objects.ends_before(self, a: Slot, b: Slot) -> Bool {
  @size_at(a) == 0 or @start_at(a) + @size_at(a) <= @start_at(b)
}

// No record has been made, freed or moved.
spec fn Objects.has_same_spans(self, before: Objects) -> Bool {
  @fields.size == before.fields.size
    and (@is_laid_out() or not before.is_laid_out())
    and every slot: Slot { @has_same_span(before, slot) }
}

spec fn Objects.has_same_span(self, before: Objects, slot: Slot) -> Bool {
  @is_record_at(slot) == before.is_record_at(slot)
    and @start_at(slot) == before.start_at(slot)
    and @size_at(slot) == before.size_at(slot)
}

// Each record's fields hold what they did.
pub spec fn Objects.has_same_fields(self, before: Objects) -> Bool {
  @is_laid_out() and every record: Slot {
    every index: Int { @field_at(record, index) == before.field_at(record, index) }
  }
}

// Each record that's left holds what it did.
pub spec fn Objects.survivors_have_same_fields(self, before: Objects) -> Bool {
  @is_laid_out() and every record: Slot {
    every index: Int {
      @field_at(record, index) == before.field_at(record, index) or not @is_filled(record)
    }
  }
}

pub spec fn Objects.is_filled(self, slot: Slot) -> Bool {
  slot < @objects.size and not @objects[slot].is_vacant()
}

pub spec fn Objects.has_same_fields_but(self, changed: Slot, before: Objects) -> Bool {
  @is_laid_out() and every record: Slot {
    every index: Int {
      record == changed or @field_at(record, index) == before.field_at(record, index)
    }
  }
}
