// The collector's objects, and how many roots and fields hold each of them.
//
// An object is a string or a record. It stays in one slot for life, and that's its identity.

part freeing

import ./bodies { Place }
import ./chunks { Piece }
import ./problem { Problem }
import ./slots { Group, Slot, SlotLog, SlotSet }

// This is never an object's slot, so it stands for an empty field.
const no_slot: Slot = 0xffff_ffff

// A slot that reaches this generation isn't used again, since starting over would revive old Refs.
const last_generation: u32 = 0xffff_ffff

// The generation counts the objects that were freed from the slot before this one.
pub type Ref { slot: Slot, generation: u32 }

pub Ref is Equal

pub data StringHeader { place: Place, site: u32 }

// Where a record's fields are in the list of all fields.
type Span { start: u32, size: u32 }
type Contents = vacant | string(StringHeader) | record(Span)

// An object is held once for each field that refers to it, and once more if it's kept.
type Object { generation: u32, holds: u8 = 0, contents: Contents }

// An object's `holds` stop here, and any more are counted in a Map.
const many_holds = 255

pub type Objects {
  objects: List<Object> = [],
  vacant: List<Group> = [],          // The last slot of the last group is used first.
  retired: SlotSet = SlotSet.new(),  // Slots that have just reached the last generation.
  fields: List<Slot> = [],
  dead_fields: Size = 0,
  fields_at_collection: Size = 0,  // The size of `fields` when the last collection ended.
  extra_holds: Map<Slot, Size> = Map(),
  kept: SlotSet = SlotSet.new(),
  extra_keeps: Map<Slot, Size> = Map(),  // How many more times than once a root has been kept.

  // Only an object that's new or has lost a hold, or one that it leads to, can have become garbage.
  suspects: SlotLog = SlotLog.new(),

  // A new record can only refer to older objects, so it takes `set_field` to close a cycle.
  may_have_cycles: Bool = false,
  pub readonly string_count: Size = 0,
  pub readonly record_count: Size = 0,
}

pub fn Objects.new() -> Objects { Objects {} }

pub fn Objects.slot_count(self) -> Size { @objects.size }

pub fn Objects.is_alive(self, ref: Ref) -> Bool {
  @objects.get(ref.slot) is some(object)
    and object.generation == ref.generation
    and object.contents is not :vacant
}

fn Objects.slot_of(self, ref: Ref) -> Slot fails Problem {
  if not @is_alive(ref) { fail :collected }
  ref.slot
}

pub fn Objects.string_slot(self, ref: Ref) -> Slot fails Problem {
  slot = @slot_of(ref)
  if @objects[slot].contents is not :string(_) { fail :not_a_string }
  slot
}

pub fn Objects.is_string(self, slot: Slot) -> Bool { @objects[slot].contents is :string(_) }

fn Objects.is_record(self, slot: Slot) -> Bool { @objects[slot].contents is :record(_) }

pub fn Objects.header(self, slot: Slot) -> edit StringHeader {
  if edit @objects[slot].contents is :string(header) {
    header
  } else {
    panic("not a string's slot")
  }
}

// It only calls `make_header` once it has a slot, so a failure can't leave a body with no string.
pub fn Objects.add_string(edit self, make_header: fn() -> StringHeader fails Problem) -> Ref
    fails Problem {
  @make_room()
  ref = @occupy(:string(make_header()))
  @string_count += 1
  ref
}

pub fn Objects.each_string(self, visit: fn(Slot, StringHeader)) {
  for slot, object in @objects {
    if object.contents is :string(header) { visit(u32(slot), header) }
  }
}

// Points each string that's in a chunk at the piece that `new_piece` returns.
pub fn Objects.update_pieces(edit self, new_piece: fn(Piece) -> Piece) {
  for edit object in @objects {
    if edit object.contents is :string(header) and header.place is :packed(piece) {
      header.place = :packed(new_piece(piece))
    }
  }
}

pub fn Objects.add_empty_record(edit self, size: Size) -> Ref fails Problem {
  if size > Int(u32.max_value()) - (@fields.size - @dead_fields) { fail :full }
  if size > Int(u32.max_value()) - @fields.size { @compact_fields() }
  @make_room()
  ref = @occupy(:record(Span { start: u32(@fields.size), size: u32(size) }))
  @fields.grow_by(size, no_slot)
  @record_count += 1
  ref
}

pub fn Objects.add_record(edit self, fields: [Ref]) -> Ref fails Problem {
  if not fields.all(field => @is_alive(field)) { fail :collected }
  ref = @add_empty_record(fields.size)
  start = @fields.size - fields.size
  for index, field in fields {
    @fields[start + index] = field.slot
    @hold(field.slot)
  }

  ref
}

// Makes sure that there's a slot for `occupy`.
fn Objects.make_room(self) fails Problem {
  if @vacant.is_empty() and @objects.size >= no_slot { fail :full }
}

inline fn Objects.occupy(edit self, contents: Contents) -> Ref {
  var ref = Ref { slot: u32(@objects.size), generation: 0 }
  if edit @vacant.last() is some(group) {
    ref.slot = group.pop_last()
    if group.bits == 0 { @vacant.pop() }
    ref.generation = @objects[ref.slot].generation
    @objects[ref.slot].contents = contents
  } else {
    @objects.push(Object { generation: 0, contents })
  }

  @suspects.add(ref.slot)
  ref
}

fn Objects.span(self, record: Ref) -> Span fails Problem {
  :record(span) = @objects[@slot_of(record)].contents else fail :not_a_record
  span
}

fn Objects.field_position(self, record: Ref, index: Int) -> Int fails Problem {
  span = @span(record)
  if not 0 <= index < span.size { fail :out_of_range }
  span.start + index
}

pub fn Objects.field_count(self, record: Ref) -> Size fails Problem { @span(record).size }

// A field needs no generation, since its object can't be freed before the record is.
pub fn Objects.field(self, record: Ref, index: Int) -> Ref? fails Problem {
  slot = @fields[@field_position(record, index)]
  if slot == no_slot { none } else { Ref { slot, generation: @objects[slot].generation } }
}

pub fn Objects.set_field(edit self, record: Ref, index: Int, value: Ref?) fails Problem {
  position = @field_position(record, index)
  slot = if value is some(ref) { @slot_of(ref) } else { no_slot }
  if slot != no_slot {
    @hold(slot)
    if @is_record(slot) { @may_have_cycles = true }
  }

  former = replace(edit @fields[position], slot)
  if former != no_slot {
    @drop_hold(former)
    @suspects.add(former)
  }
}

pub fn Objects.keep(edit self, ref: Ref) fails Problem {
  slot = @slot_of(ref)
  if @kept.add(slot) { @hold(slot) } else { @extra_keeps.get_or_insert(slot, 0) += 1 }
}

pub fn Objects.release(edit self, ref: Ref) fails Problem {
  slot = @slot_of(ref)
  if not @extra_keeps.is_empty() and take_one(edit @extra_keeps, slot) { return }
  if not @kept.remove(slot) { fail :not_kept }
  @drop_hold(slot)
  @suspects.add(slot)
}

inline fn Objects.hold(edit self, slot: Slot) {
  edit holds = @objects[slot].holds
  if holds < many_holds { holds += 1 } else { @extra_holds.get_or_insert(slot, 0) += 1 }
}

inline fn Objects.drop_hold(edit self, slot: Slot) {
  edit holds = @objects[slot].holds
  if holds < many_holds or not take_one(edit @extra_holds, slot) { holds -= 1 }
}

// Lowers a slot's count, and returns false if it has none.
fn take_one(edit counts: Map<Slot, Size>, slot: Slot) -> Bool {
  edit count = counts.get(slot) else return false
  count -= 1
  if count == 0 { counts.swap_remove(slot) }
  true
}
