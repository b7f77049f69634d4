// One object, in 8 bytes. A variant that held the same would take 20.

import ./bodies { BodyId, Place, Wave }
import ./chunks { Piece }
import ./part_lists { ListId }

// A string's kind says which case of `Place` it has.
//
//     kind           position            detail
//     vacant         its string's site
//     record         its first field     its number of fields
//     message        its list of parts   its own site
//     packed         chunk and start     its size (the chunk knows its site)
//     own, joined    its body            its site
type Kind = u8 where it < kinds

const vacant: Kind = 0
const record: Kind = 1
const message: Kind = 2
const packed: Kind = 3
const own: Kind = 4
const joined_even: Kind = 5
const joined_odd: Kind = 6
const kinds = 8

// An Object's own fields are narrow, so `Objects` keeps what's beyond these limits.
pub const hold_batch = 15
pub const max_detail: u16 = 0xffff

// Nothing holds a message's part, so it's marked by more holds than any other object can have. That
// way, a collection and `is_visible` need no other test for one.
const part_mark: u8 = 31 * kinds

pub type Object {
  pub position: u32 = 0,
  pub readonly detail: u16 = 0,
  state: u8 = vacant,  // Its kind, and `kinds` for each hold.
  pub low_generation: u8 = 0,
}

pub fn Object.new() -> Object { Object {} }

fn Object.kind(self) -> Kind { @state % kinds }

pub fn Object.is_vacant(self) -> Bool { @kind() == vacant }

pub fn Object.is_part(self) -> Bool { @state >= part_mark }

// Says whether a Ref may lead to it.
pub inline fn Object.is_visible(self) -> Bool { vacant < @state < part_mark }

pub fn Object.is_record(self) -> Bool { @kind() == record }

pub fn Object.is_message(self) -> Bool { @kind() == message }

pub fn Object.is_string(self) -> Bool { @kind() >= packed }

fn Object.wave(self) -> Wave {
  if @kind() == joined_even { :even } else { :odd }
}

// A leaf is a string or a message. It has no fields, so it's never in a cycle.
pub fn Object.is_leaf(self) -> Bool { @kind() >= message }

pub inline fn Object.place(self) -> Place {
  claim @string_place() == result

  if @piece() is some(piece) { return :packed(piece) }
  if not @is_string() { panic("not a string's slot") }
  if @kind() == own { :own(@position) } else { :joined(@position, @wave()) }
}

// Is none unless it's a string.
pub spec fn Object.string_place(self) -> Place? {
  opaque

  claim (result is not none) == @is_string()

  if @piece() is some(piece) { return :packed(piece) }
  if not @is_string() { return none }
  if @kind() == own { :own(@position) } else { :joined(@position, @wave()) }
}

// Says whether it differs from another in nothing but its holds.
pub spec fn Object.is_like(self, other: Object) -> Bool {
  @kind() == other.kind()
    and @position == other.position
    and @detail == other.detail
    and @low_generation == other.low_generation
    and @string_place() == other.string_place()
    and @is_part() == other.is_part()
}

pub inline fn Object.piece(self) -> Piece? {
  if @kind() != packed { return none }
  Piece { chunk: u16(@position >> 16), start: u16.wrap(@position), size: @detail }
}

// This is for prefetching, and takes no branch.
pub fn Object.body_or_zero(self) -> BodyId { @position * u32(Int(@kind() >= own)) }

pub inline fn Object.set_place(edit self, place: Place, site: u32) {
  claim @string_place() == place and @holds() == (old self).holds()

  match place {
    :packed(piece) => @set(packed, (u32(piece.chunk) << 16) | piece.start, piece.size)
    :own(body) => @set(own, body, site)
    :joined(body, wave) => @set(if wave is :even { joined_even } else { joined_odd }, body, site)
  }
}

pub inline fn Object.set_record(edit self, first_field: u32, size: u32) {
  @set(record, first_field, size)
}

pub inline fn Object.set_message(edit self, parts: ListId, site: u32) { @set(message, parts, site) }

inline fn Object.set(edit self, kind: Kind, position: u32, detail: u32) {
  @position = position
  @detail = u16(min(detail, max_detail))
  @state = @state - @kind() + kind
}

pub fn Object.mark_as_part(edit self) { @state = part_mark + @kind() }

// A string that's freed may still have to leave its site's queue.
pub fn Object.vacate(edit self, site: u32) { (@state, @position) = (vacant, site) }

// An object is held once for each field that refers to it, and once more if it's kept.
pub fn Object.is_held(self) -> Bool { @state >= kinds }

pub fn Object.holds(self) -> Size { @state / kinds }

// Returns true if it had no room, and has given up `hold_batch` holds for the caller to count.
pub inline fn Object.add_hold(edit self) -> ignorable Bool {
  claim if not (old self).is_part() {
    @is_like(old self) and @holds() + Int(result) * hold_batch == (old self).holds() + 1
  }

  if @holds() < 2 * hold_batch - 1 {
    @state += kinds
    return false
  }

  @state -= (hold_batch - 1) * kinds
  true
}

// If it's about to have less than a batch, it calls `take_batch` to ask for one that it gave up.
pub inline fn Object.drop_hold(edit self, take_batch: fn() -> Bool) {
  if @holds() == hold_batch and take_batch() {
    @state += (hold_batch - 1) * kinds
  } else {
    @state -= kinds
  }
}
