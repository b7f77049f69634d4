// The collector's objects, and how many roots and fields hold each of them.
//
// An object is a string, a record or a message. It stays in one slot for life, and that's its
// identity.

part copying, freeing, holding, objects_rules, parts

import ./bodies {
  Bodies, BodyId, Place, all_are_kept, has_joined, one_is_added, others_are_kept, uses_body,
}
import ./chunks { Chunks, Piece }
import ./id_sets { Group, IdLog, IdSet, SpareSet }
import ./object { Object, hold_batch, max_detail }
import ./part_lists { ListId, PartLists }
import ./problem { Problem }
import ./sites { SiteId }
import ./slots { Slot, Supply, no_slot }

// A slot that reaches this generation isn't used again, since starting over would revive old Refs.
const last_generation: u32 = 0xffff_ffff

// The generation counts the objects that were freed from the slot before this one.
pub type Ref { slot: Slot, generation: u32 }

pub Ref is Equal

pub fn slot_in(ref: Ref) -> Slot { ref.slot }

// The part of a generation that doesn't fit in an Object.
type HighGeneration = u32 where it & 0xff == 0

// Where a record's fields are in the list of all fields.
type Span { start: Size, size: Size }

pub type Objects {
  objects: List<Object> = [],
  supply: Supply = Supply.new(),
  retired: IdSet = IdSet.new(),  // Slots that have just reached the last generation.
  fields: List<Slot> = [],
  dead_fields: Size = 0,
  fields_at_collection: Size = 0,  // The size of `fields` when the last collection ended.
  part_lists: PartLists = PartLists.new(),

  // These hold what doesn't fit in an Object. The list stops at the last slot that needs it.
  high_generations: List<HighGeneration> = [],
  wide_details: Map<Slot, u32> = Map(),
  extra_holds: Map<Slot, Size> = Map(),  // These are counted in batches.

  kept: IdSet = IdSet.new(),
  extra_keeps: Map<Slot, Size> = Map(),  // How many more times than once a root has been kept.

  // The objects that have lost a hold since the last collection. Only these, new objects, and those
  // that they lead to can have become garbage.
  suspects: IdLog = IdLog.new(),

  // A new record can only refer to older objects, so it takes `set_field` to close a cycle. These
  // are the records that it has put in a field, and all that those have led to, so only these can
  // be in one. A collection starts by following the fields of those that are still `unfollowed`.
  linked: IdSet = IdSet.new(),
  unfollowed: List<Slot> = [],
  spare: SpareSet = SpareSet.new(),  // This is for the search for dead cycles.

  pub readonly string_count: Size = 0,
  pub readonly record_count: Size = 0,
  holders: ProofOnly<Holders> = proof_only(SpecMap<Slot, SpecSet<Holder>>()),
}
  claim every slot: Slot {
    is_count_right(@objects.get(slot), @extra_holds.get(slot), holders_of(@holders, slot))
  }

  claim every slot: Slot { is_listed_right(@objects.get(slot), slot, @part_lists) }

pub fn Objects.new() -> Objects {
  claim result.places() == [] and result.slot_count() == 0 and result.is_laid_out()
  claim result.counts_its_holders()

  Objects {}
}

pub fn Objects.slot_count(self) -> Size { @objects.size }

pub inline fn Objects.is_alive(self, ref: Ref) -> Bool {
  ref.slot < @objects.size and @ref_to(ref.slot) == ref and @objects[ref.slot].is_visible()
}

inline fn Objects.ref_to(self, slot: Slot) -> Ref {
  claim result.slot == slot and result.generation == @generation(slot)

  var generation = u32(@objects[slot].low_generation)
  if slot < @high_generations.size { generation |= @high_generations[slot] }
  Ref { slot, generation }
}

fn Objects.set_generation(edit self, slot: Slot, generation: u32) {
  @objects[slot].low_generation = u8.wrap(generation)
  if generation > 0xff {
    @high_generations.grow_to(Int(slot) + 1, 0)
    @high_generations[slot] = generation & ~0xff
  }
}

fn Objects.slot_of(self, ref: Ref) -> Slot fails Problem {
  if not @is_alive(ref) { fail :collected }
  ref.slot
}

pub inline fn Objects.string_slot(self, ref: Ref) -> Slot fails Problem {
  slot = @slot_of(ref)
  if not @is_string(slot) { fail :not_a_string }
  slot
}

pub fn Objects.is_string(self, slot: Slot) -> Bool { @objects[slot].is_string() }

fn Objects.is_record(self, slot: Slot) -> Bool { @objects[slot].is_record() }

fn Objects.is_leaf(self, slot: Slot) -> Bool { @objects[slot].is_leaf() }

pub inline fn Objects.prefetch(self, slot: Slot) { @objects.prefetch(slot) }

pub inline fn Objects.place(self, string: Slot) -> Place {
  claim @string_at(string) == result

  @objects[string].place()
}

pub inline fn Objects.piece(self, slot: Slot) -> Piece? {
  claim if result is some(piece) { @string_at(slot) == :packed(piece) }

  @objects[slot].piece()
}

pub fn Objects.has_body(self, slot: Slot, body: BodyId) -> Bool {
  claim result == uses_body(@string_at(slot), body)

  @is_string(slot) and @place(slot).body() == body
}

pub inline fn Objects.site(self, string: Slot, chunks: Chunks) -> SiteId {
  if @piece(string) is some(piece) { chunks.site_of(piece) } else { @detail(string) }
}

// The same, but the string may have been freed, so long as its slot hasn't been reused.
pub inline fn Objects.last_site(self, string: Slot, chunks: Chunks) -> SiteId {
  if @objects[string].is_vacant() { @objects[string].position } else { @site(string, chunks) }
}

pub inline fn Objects.set_place(edit self, string: Slot, place: Place, site: SiteId) {
  claim string < old @objects.size and @places() == (old self).places().with_item_at(string, place)
  claim if (old self).string_at(string) is not none { @has_same_refs(old self) }
  claim if not (old self).is_record_at(string) { @has_same_spans(old self) }

  @objects[string].set_place(place, site)
  if place is not :packed(_) { @store_if_wide(string, site) }
}

// Call this whenever an object is given a detail. `vacate` removes it again.
inline fn Objects.store_if_wide(edit self, slot: Slot, detail: u32) {
  if detail >= max_detail { @wide_details[slot] = detail }
}

inline fn Objects.detail(self, slot: Slot) -> u32 {
  detail = @objects[slot].detail
  if detail < max_detail { detail } else { @get_wide_detail(slot) }
}

fn Objects.get_wide_detail(self, slot: Slot) -> u32 {
  @wide_details.get(slot) else panic("each wide detail is stored")
}

// Makes a string that has bytes of its own.
pub inline fn Objects.add_text(edit self, edit bodies: Bodies, site: SiteId, text: Str) -> Ref
    fails Problem {
  proved require bodies.serves(@places())

  spec (places, before) = (@places(), bodies)
  string = @add_string(site, () => bodies.add(site, text))
  proof one_is_added(before, bodies, places, string.slot, @string_at(string.slot))
  string
}

// It only calls `make_place` once it has a slot, so a failure can't leave bytes with no string.
inline fn Objects.add_string(edit self, site: SiteId, make_place: fn() -> Place) -> Ref
    fails Problem {
  ref = @occupy()
  @set_place(ref.slot, make_place(), site)
  @string_count += 1
  ref
}

// Undoes `add_string`. The caller's `remove_place` takes the string's bytes out of the store.
inline fn Objects.remove_string(
  edit self,
  edit bodies: Bodies,
  slot: Slot,
  remove_place: fn(edit Bodies, Place),
) {
  proved require not @is_held_at(slot) and not @part_lists.has(slot)

  spec (places, before) = (@places(), bodies)
  site = @site(slot, bodies.chunks)
  remove_place(edit bodies, @place(slot))
  proof if before.serves(places) { others_are_kept(before, bodies, places, slot, none) }
  @vacate(slot, site)
  @string_count -= 1
}

pub inline fn Objects.each_string(self, bodies: Bodies, visit: fn(Slot, Place, SiteId)) {
  for index, object in @objects {
    // Bodies are scattered, so each is fetched a good while before it's visited.
    if @objects.get(index + 96) is some(later) { bodies.prefetch_body(later.body_or_zero()) }

    slot = u32(index)
    if object.piece() is some(piece) {
      visit(slot, :packed(piece), bodies.chunks.site_of(piece))
    } else if object.is_string() {
      visit(slot, object.place(), @detail(slot))
    }
  }
}

// Moves the strings out of the chunks that have many gaps.
pub fn Objects.compact_strings(edit self, edit bodies: Bodies) {
  spec was_served = (old bodies).serves((old self).places())

  claim @has_same_refs(old self) and bodies.seals_nothing(old bodies)
  claim if was_served { bodies.serves(@places()) }
  claim if (old self).is_laid_out() { @has_same_fields(old self) }
  claim every slot: Slot {
    if was_served { @has_same_string(bodies, old self, old bodies, slot) }
  }

  spec (start, start_bodies) = (self, bodies)
  is_sparse = bodies.close_sparse()
  for index in 0..@objects.size {
    invariant if was_served { bodies.serves(@places()) }
    invariant every slot: Slot {
      if was_served { @has_same_string(bodies, start, start_bodies, slot) }
    }

    piece = @piece(u32(index)) else continue
    if not is_sparse[piece.chunk] { continue }
    if not bodies.has_room() { return }
    site = bodies.chunks.site_of(piece)
    spec (places, before) = (@places(), bodies)
    moved = bodies.move(piece)
    proof if was_served { others_are_kept(before, bodies, places, index, moved) }
    @set_place(u32(index), moved, site)
  }
}

pub inline fn Objects.add_empty_record(edit self, size: Size) -> Ref fails Problem {
  proved require @is_laid_out()
  claim @has_same_strings(old self) and @has_same_fields(old self)
  claim if succeeds { @has_added(old self, result) } else { @has_same_refs(old self) }
  claim if succeeds { @is_record_at(result.slot) and @size_at(result.slot) == size }

  if size > Int(u32.max_value()) - @fields.size {
    if size > Int(u32.max_value()) - (@fields.size - @dead_fields) { fail :full }
    @compact_fields()
  }

  ref = @occupy()
  spec before = self
  @objects[ref.slot].set_record(u32(@fields.size), u32(size))
  @store_if_wide(ref.slot, u32(size))
  @fields.grow_by(size, no_slot)
  @record_count += 1
  prove every other: Slot {
    other == ref.slot
      or (@start_at(other) == before.start_at(other) and @size_at(other) == before.size_at(other))
  }

  ref
}

pub fn Objects.add_record(edit self, fields: [Ref]) -> Ref fails Problem {
  proved require @is_laid_out() and @counts_its_holders()
  claim @counts_its_holders()
  claim @has_same_strings(old self)
  claim if succeeds {
    every field in fields { (old self).is_alive(field) }
  }

  claim if succeeds {
    @has_added(old self, result)
      and @is_record_at(result.slot)
      and @has_same_fields_but(result.slot, old self)
      and every index: Int {
        @field_at(result.slot, index) == (fields.get(index)?.slot else no_slot)
      }
  } else {
    @has_same_refs(old self) and @has_same_fields(old self)
  }

  if not fields.all(field => @is_alive(field)) { fail :collected }
  ref = @add_empty_record(fields.size)
  for done, field in fields {
    invariant @counts_its_holders()
    invariant every index: Int {
      @field_at(ref.slot, index) == (fields[..done].get(index)?.slot else no_slot)
    }

    @write_field(ref.slot, done, field.slot)
    @hold(field.slot, :field(ref.slot, done))
  }

  ref
}

// The caller fills the slot.
inline fn Objects.occupy(edit self) -> Ref fails Problem {
  claim @has_same_spans(old self)
  claim if succeeds {
    result.slot < @objects.size
      and not @is_filled(result.slot)
      and result.generation == @generation(result.slot)
  }

  slot = @supply.next() else fail :full
  if slot == @objects.size and slot != no_slot { @objects.push(Object.new()) }
  if not @objects[slot].is_vacant() { panic("a slot that's handed out is vacant") }
  @ref_to(slot)
}

// Empties a slot. The caller sees to the counts, the slot's generation and giving it back.
inline fn Objects.vacate(edit self, slot: Slot, site: SiteId = 0) {
  proved require not @is_held_at(slot) and not @part_lists.has(slot)
  claim slot < old @objects.size and @places() == (old self).places().with_item_at(slot, none)
  claim not @is_filled(slot)
    and every other: Slot { other == slot or @has_same_span(old self, other) }
  claim if not (old self).is_record_at(slot) { @has_same_spans(old self) }

  prove if holders_of(@holders, slot).keys().first() is some(holder) { @is_counted(holder, slot) }
  edit object = @objects[slot]
  if object.detail == max_detail { @wide_details.swap_remove(slot) }
  object.vacate(site)
}

// Returns what the field held. The caller sees to the holds.
inline fn Objects.write_field(edit self, record: Slot, index: Size, slot: Slot) -> ignorable Slot {
  proved require @is_laid_out() and index < @size_at(record)
  claim result == (old self).field_at(record, index)
  claim @has_same_spans(old self) and @has_same_fields_but(record, old self)
  claim every other: Int {
    @field_at(record, other)
      == if other == index { slot } else { (old self).field_at(record, other) }
  }

  replace(edit @fields[@objects[record].position + index], slot)
}

inline fn Objects.span(self, record: Ref) -> Span fails Problem {
  slot = @slot_of(record)
  if not @is_record(slot) { fail :not_a_record }
  @span_at(slot)
}

inline fn Objects.span_at(self, record: Slot) -> Span {
  claim if @is_record_at(record) {
    result.start == @start_at(record) and result.size == @size_at(record)
  }

  Span { start: @objects[record].position, size: @detail(record) }
}

fn Objects.field_position(self, record: Ref, index: Int) -> Int fails Problem {
  span = @span(record)
  if not 0 <= index < span.size { fail :out_of_range }
  span.start + index
}

pub fn Objects.field_count(self, record: Ref) -> Size fails Problem { @span(record).size }

// A field needs no generation, since its object can't be freed before the record is.
pub fn Objects.field(self, record: Ref, index: Int) -> Ref? fails Problem {
  slot = @fields[@field_position(record, index)]
  if slot == no_slot { none } else { @ref_to(slot) }
}

pub fn Objects.set_field(edit self, record: Ref, index: Int, value: Ref?) fails Problem {
  proved require @is_laid_out() and @counts_its_holders()
  claim @counts_its_holders()
  claim @is_like(old self) and @has_same_fields_but(record.slot, old self)
  claim every other: Int {
    @field_at(record.slot, other)
      == if succeeds and other == index {
        value?.slot else no_slot
      } else {
        (old self).field_at(record.slot, other)
      }
  }

  if not 0 <= index < @field_count(record) { fail :out_of_range }
  slot = if value is some(ref) { @slot_of(ref) } else { no_slot }
  former = @write_field(record.slot, index, slot)
  if former != no_slot {
    @drop_hold(former, :field(record.slot, index))
    @suspects.add(former)
  }

  if slot != no_slot {
    @hold(slot, :field(record.slot, index))
    @note_linked(slot)
  }
}

inline fn Objects.note_linked(edit self, slot: Slot) {
  if @is_record(slot) and @linked.add(slot) { @unfollowed.push(slot) }
}

pub fn Objects.keep(edit self, ref: Ref) fails Problem {
  proved require @is_laid_out() and @counts_its_holders()
  claim @counts_its_holders()
  claim @is_like(old self) and @has_same_spans(old self)

  slot = @slot_of(ref)
  if @kept.add(slot) { @hold(slot, :root) } else { @extra_keeps.get_or_insert(slot, 0) += 1 }
}

pub fn Objects.release(edit self, ref: Ref) fails Problem {
  proved require @is_laid_out() and @counts_its_holders()
  claim @counts_its_holders()
  claim @is_like(old self) and @has_same_spans(old self)

  slot = @slot_of(ref)
  if not @extra_keeps.is_empty() and take_one(edit @extra_keeps, slot) { return }
  if not @kept.remove(slot) { fail :not_kept }
  @drop_hold(slot, :root)
  @suspects.add(slot)
}

inline fn Objects.hold(edit self, slot: Slot, _holder: Holder) {
  proved require @is_visible_at(slot) and not @is_counted(_holder, slot)
  claim every other: Slot {
    every holder: Holder {
      @is_counted(holder, other)
        == ((old self).is_counted(holder, other) or (holder, other) == (_holder, slot))
    }
  }

  claim @is_like(old self) and @has_same_spans(old self)

  if @objects[slot].add_hold() { @extra_holds.get_or_insert(slot, 0) += 1 }
  @holders = proof_only(@holders.with_entry(slot, holders_of(@holders, slot).with_key(_holder)))
}

inline fn Objects.drop_hold(edit self, slot: Slot, _holder: Holder) {
  proved require @is_counted(_holder, slot)
  claim every other: Slot {
    every holder: Holder {
      @is_counted(holder, other)
        == ((old self).is_counted(holder, other) and (holder, other) != (_holder, slot))
    }
  }

  claim @is_like(old self) and @has_same_spans(old self)

  @objects[slot].drop_hold(() => take_one(edit @extra_holds, slot))
  @holders = proof_only(@holders.with_entry(slot, holders_of(@holders, slot).without(_holder)))
}

// Lowers a slot's count, and returns false if it has none.
fn take_one(edit counts: Map<Slot, Size>, slot: Slot) -> Bool {
  edit count = counts.get(slot) else return false
  count -= 1
  if count == 0 { counts.swap_remove(slot) }
  true
}
