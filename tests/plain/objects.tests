// The collector's objects, and the mark and sweep that frees those that no root leads to.
//
// An object is a string, a record or a message. It stays in one slot for life, and that's its
// identity. A message's parts are strings in slots of their own.

import bitset { BitSet }

import dedup { Problem }
import ./bodies { BodyId }

pub type Slot = u32

// This is never an object's slot, so it stands for an empty field.
const no_slot: Slot = 0xffff_ffff

// A slot that reaches this generation isn't used again, since starting over would revive old Refs.
const last_generation: u32 = 0xffff_ffff

// The generation counts the objects that were freed from the slot before this one.
pub type Ref { slot: Slot, generation: u32 }

pub Ref is Equal

pub data StringHeader {
  body: BodyId,
  site: u32,
  age: u16 = 0,    // The collections survived since it was last written, up to the minimum age.
  rank: Size = 0,  // Of those that share a body, one with the lowest rank saves nothing.
}

// Where a record's fields are in the list of all fields.
type Span { start: u32, size: u32 }

pub data Message { site: u32, parts: List<Slot> = [] }

type Contents = vacant | string(StringHeader) | record(Span) | message(Message)
type Object { generation: u32, contents: Contents }

pub type Objects {
  objects: List<Object> = [],
  vacant: List<Slot> = [],
  fields: List<Slot> = [],
  roots: Map<Slot, Int> = Map(),  // How many times each root has been kept and not released.

  // These repeat what `objects` says, so that a collection needn't read a surviving string at all.
  occupied: BitSet = BitSet.new(),
  records: BitSet = BitSet.new(),
  pub readonly string_count: Size = 0,
  pub readonly record_count: Size = 0,
  pub readonly message_count: Size = 0,
}

pub fn Objects.new() -> Objects { Objects {} }

pub fn Objects.is_alive(self, ref: Ref) -> Bool {
  @objects.get(ref.slot) is some(object)
    and object.generation == ref.generation
    and object.contents is not :vacant
}

fn Objects.slot_of(self, ref: Ref) -> Slot fails Problem {
  if not @is_alive(ref) { fail :collected }
  ref.slot
}

pub fn Objects.string_slot(self, ref: Ref) -> Slot fails Problem {
  slot = @slot_of(ref)
  if @objects[slot].contents is not :string(_) { fail :not_a_string }
  slot
}

pub fn Objects.header(self, slot: Slot) -> edit StringHeader {
  if edit @objects[slot].contents is :string(header) {
    header
  } else {
    panic("not a string's slot")
  }
}

// It only calls `make_header` once it has a slot, so a failure can't leave a body with no string.
pub fn Objects.add_string(edit self, make_header: fn() -> StringHeader fails Problem) -> Ref
    fails Problem {
  @make_room()
  ref = @occupy(:string(make_header()))
  @string_count += 1
  ref
}

pub fn Objects.each_string(self, visit: fn(Slot, StringHeader)) {
  for slot, object in @objects {
    if object.contents is :string(header) { visit(u32(slot), header) }
  }
}

pub fn Objects.add_message(edit self, site: u32) -> Ref fails Problem {
  @make_room()
  @message_count += 1
  @occupy(:message(Message { site }))
}

pub fn Objects.is_message(self, ref: Ref) -> Bool {
  @is_alive(ref) and @objects[ref.slot].contents is :message(_)
}

pub fn Objects.message(self, ref: Ref) -> Message fails Problem {
  :message(message) = @objects[@slot_of(ref)].contents else fail :not_a_message
  message
}

pub fn Objects.set_parts(edit self, ref: Ref, take parts: List<Slot>) {
  if edit @objects[ref.slot].contents is :message(message) { message.parts = parts }
}

pub fn Objects.remove_part(edit self, slot: Slot) {
  @objects[slot].contents = :vacant
  @occupied.remove(slot)
  @string_count -= 1
  @vacant.push(slot)
}

pub fn Objects.add_empty_record(edit self, size: Size) -> Ref fails Problem {
  if size > Int(u32.max_value()) - @fields.size { fail :full }
  @make_room()
  ref = @occupy(:record(Span { start: u32(@fields.size), size: u32(size) }))
  @fields.grow_by(size, no_slot)
  @records.add(ref.slot)
  @record_count += 1
  ref
}

pub fn Objects.add_record(edit self, fields: [Ref]) -> Ref fails Problem {
  if not fields.all(field => @is_alive(field)) { fail :collected }
  start = @fields.size
  ref = @add_empty_record(fields.size)
  for index, field in fields { @fields[start + index] = field.slot }
  ref
}

// Makes sure that a slot is vacant.
fn Objects.make_room(edit self) fails Problem {
  if not @vacant.is_empty() { return }
  if @objects.size >= no_slot { fail :full }
  @vacant.push(u32(@objects.size))
  @objects.push(Object { generation: 0, contents: :vacant })
}

fn Objects.occupy(edit self, take contents: Contents) -> Ref {
  slot = @vacant.pop() else panic("make_room comes first")
  @objects[slot].contents = contents
  @occupied.add(slot)
  Ref { slot, generation: @objects[slot].generation }
}

fn Objects.span(self, record: Ref) -> Span fails Problem {
  :record(span) = @objects[@slot_of(record)].contents else fail :not_a_record
  span
}

fn Objects.field_position(self, record: Ref, index: Int) -> Int fails Problem {
  span = @span(record)
  if not 0 <= index < span.size { fail :out_of_range }
  span.start + index
}

pub fn Objects.field_count(self, record: Ref) -> Size fails Problem { @span(record).size }

// A field needs no generation, since its object can't be freed before the record is.
pub fn Objects.field(self, record: Ref, index: Int) -> Ref? fails Problem {
  slot = @fields[@field_position(record, index)]
  if slot == no_slot { none } else { Ref { slot, generation: @objects[slot].generation } }
}

pub fn Objects.set_field(edit self, record: Ref, index: Int, value: Ref?) fails Problem {
  position = @field_position(record, index)
  slot = if value is some(ref) { @slot_of(ref) } else { no_slot }
  @fields[position] = slot
}

pub fn Objects.keep(edit self, ref: Ref) fails Problem { @roots.increment(@slot_of(ref)) }

pub fn Objects.release(edit self, ref: Ref) fails Problem {
  slot = @slot_of(ref)
  edit count = @roots.get(slot) else fail :not_kept
  count -= 1
  if count == 0 { @roots.swap_remove(slot) }
}

// Frees every object that no root leads to, and calls `on_freed` with each string among them.
pub fn Objects.collect(edit self, on_freed: fn(Slot, StringHeader)) {
  reached = @mark()
  var dead = replace(edit @occupied, reached)
  dead.remove_all(@occupied)
  @records.remove_all(dead)
  for position in dead.iter() {
    slot = u32(position)
    edit object = @objects[slot]
    match replace(edit object.contents, :vacant) {
      :string(header) => {
        @string_count -= 1
        on_freed(slot, header)
      }
      :record(_) => @record_count -= 1
      :message(_) => @message_count -= 1
      :vacant => panic("an occupied slot holds an object")
    }

    object.generation += 1
    if object.generation < last_generation { @vacant.push(slot) }
  }
}

// It keeps its own stack, because a chain of records can be any length.
fn Objects.mark(self) -> BitSet {
  var reached = BitSet.new(), to_visit = List<Slot>()
  for root, _ in @roots {
    if reached.add(root) and @records.has(root) { to_visit.push(root) }
    while to_visit.pop() is some(record) {
      :record(span) = @objects[record].contents else panic("`records` has only records")
      for slot in @fields[span.start..Int(span.start) + span.size] {
        if slot != no_slot and reached.add(slot) and @records.has(slot) { to_visit.push(slot) }
      }
    }
  }

  for slot, object in @objects {
    if object.contents is :message(message) and reached.has(slot) {
      for each in message.parts { reached.add(each) }
    }
  }

  reached
}
