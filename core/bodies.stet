// Holds the bytes of every string.
//
// A small string starts out as a piece of a chunk. It gets a body of its own if it's edited or
// listed in the lookup table, and may edit that in place until it's sealed. After that the bytes
// never change again, and only then may other strings share them. If none does by the time that the
// table forgets it, the string goes back to a chunk.
//
// A copy shares a body at any age. That body's bytes never change again either, but it isn't sealed
// until it's examined, so nothing is compared with it before then. Once its copies have gone, its
// string goes back to a chunk too.

part bodies_rules, paying

import bitset { BitSet }

import ./chunks { Chunks, Gap, Piece }
import ./id_sets { Group, IdLog }
import ./sites { SiteId }
import ./slots { Slot }
import ./twins { Twins }

// A position in the list of bodies.
pub type BodyId = u32

// This is never a body's id.
pub const no_body: BodyId = 0xffff_ffff

// Where a string's bytes are. A string has `joined` a body if it gave up its own bytes for it, or
// is a copy.
pub type Place = packed(Piece) | own(BodyId) | joined(BodyId, Wave)

pub inline fn Place.body(self) -> BodyId? {
  if self is :own(id) | :joined(id, _) { id } else { none }
}

pub fn Place.is_same_memory(self, other: Place) -> Bool {
  match (self, other) {
    (:own(a) | :joined(a, _), :own(b) | :joined(b, _)) => a == b
    else => self == other
  }
}

type Body {
  text: Text,
  hash: u64 = 0,  // This is only known once it's sealed.
  users: u32 = 1,
  is_sealed: Bool = false,
  is_copied: Bool = false,  // Whether a copy has ever shared it.
  paying_wave: Wave = :even,

  // The bit width of the largest size that it may have room for. It's only 0 if it was made to fit
  // and hasn't been edited since. A whole size would make each body 8 bytes larger.
  room_width: u8 = 0,
}

// Where a body's bytes were, and the string that may go back to a chunk. That's the one that it was
// made for or a copy that took its place, and it may have left the body since.
type Origin { string: Slot, gap: Gap }

type Removal { id: BodyId, wave: Wave }

const removal_batch = 256

pub type Bodies {
  pub readonly chunks: Chunks = Chunks.new(),
  bodies: List<Body> = [],
  unused: List<BodyId> = [],

  // Sealed bodies that have died. The lookup table may list them, so their ids can't be reused yet.
  dead: List<BodyId> = [],
  removals: List<Removal> = [],

  // This has the live bodies that were made from a piece, until soon after the table forgets them.
  // Those that have been copied stay for longer, since their copies may go.
  origins: Map<BodyId, Origin> = Map(),
  twins: Twins = Twins.new(),
  deserted: IdLog = IdLog.new(),  // Copied bodies that have just been left with one user.
  own_bytes: Size = 0,
  payers: Payers = Payers {},
}

pub fn Bodies.new() -> Bodies {
  claim result.serves([]) and result.is_settled()

  Bodies {}
}

pub inline fn Bodies.bytes(self, place: Place) -> [u8] {
  claim result == @contents(place)

  match place {
    :packed(piece) => @chunks.bytes(piece)
    :own(id) | :joined(id, _) => @bodies[id].text.bytes
  }
}

pub inline fn Bodies.text(self, place: Place) -> Str {
  match place {
    :packed(piece) => @chunks.text(piece)
    :own(id) | :joined(id, _) => @bodies[id].text
  }
}

pub inline fn Bodies.size_of(self, place: Place) -> Size {
  match place {
    :packed(piece) => piece.size
    :own(id) | :joined(id, _) => @bodies[id].text.size
  }
}

pub inline fn Bodies.prefetch_body(self, id: BodyId) { @bodies.prefetch(id) }

pub fn Bodies.is_live(self, id: BodyId) -> Bool { @bodies[id].users > 0 }

// Returns none unless the body is alive and sealed.
pub inline fn Bodies.hash_of(self, id: BodyId) -> u64? {
  body = @bodies[id]
  if body.is_sealed and body.users > 0 { body.hash } else { none }
}

pub fn Bodies.is_copied(self, id: BodyId) -> Bool { @bodies[id].is_copied }

pub fn Bodies.live_bytes(self) -> Size { @own_bytes + @chunks.live_bytes }

// Counts the gaps in the chunks too.
pub fn Bodies.arena_size(self) -> Size { @own_bytes + @chunks.held_bytes }

// Says whether there's an id for another body. The calls that may need one require it.
pub fn Bodies.has_room(self) -> Bool { @bodies.size < no_body or not @unused.is_empty() }

pub fn Bodies.has_room_for(self, count: Size) -> Bool {
  count <= Int(no_body) - @bodies.size + @unused.size
}

pub inline fn Bodies.add(edit self, site: SiteId, text: Str) -> Place {
  claim @contents(result) == text.bytes and @is_private(result)
  claim @follows(old self, from: none, to: result) and @seals_nothing(old self)

  if @chunks.add(site, text) is some(piece) { :packed(piece) } else { :own(@add_body(text)) }
}

fn Bodies.add_body(edit self, take text: Text) -> BodyId {
  require @has_room()

  @own_bytes += text.size
  if @unused.pop() is some(id) {
    if @is_live(id) { panic("an unused body has no users") }
    @bodies[id] = Body { text }
    return id
  }

  @bodies.push(Body { text })
  u32(@bodies.size - 1)
}

// Makes a string's bytes fit to be shared, and returns the body that it owns from now on.
pub fn Bodies.seal(edit self, place: Place, hash: u64, string: Slot) -> BodyId {
  proved require @copied_body(place) is none
  claim @contents(:own(result)) == (old self).contents(place) and @is_sealed(:own(result))
  claim @follows(old self, from: place, to: :own(result))

  id = match place {
    :packed(piece) => @unpack(piece, string)
    :own(owned) => owned
    :joined(_, _) => panic("a string is only examined once")
  }

  @bodies[id].hash = hash
  @bodies[id].is_sealed = true
  id
}

// Gives a string a body in place of its piece.
inline fn Bodies.unpack(edit self, piece: Piece, string: Slot) -> BodyId {
  id = @add_body(@chunks.text(piece))
  @origins[id] = Origin { string, gap: @chunks.gap_for(piece) }
  @chunks.remove(piece)
  id
}

// Makes a string's bytes fit for copies to share, and returns the body that it uses from now on.
pub fn Bodies.mark_copied(edit self, place: Place, string: Slot) -> BodyId {
  spec reached = if place is :packed(_) { Place.own(result) } else { place }

  claim uses_body(reached, result) and @contents(reached) == (old self).contents(place)
  claim @is_copied(result) and @is_sealed(reached) == (old self).is_sealed(place)
  claim @follows(old self, from: place, to: reached) and @seals_nothing(old self)
  claim @live_bytes() == (old self).live_bytes()
  claim if place is :packed(_) { (old self).users_of(result) <= 0 }

  id = match place {
    :packed(piece) => @unpack(piece, string)
    :own(used) | :joined(used, _) => used
  }

  // It can never grow again. A sealed body was trimmed when it came of age.
  if not @is_copied(id) and not @bodies[id].is_sealed { @trim(id) }
  @bodies[id].is_copied = true
  id
}

// Returns the place of a new copy.
pub fn Bodies.add_copy(edit self, id: BodyId) -> Place {
  require @is_live(id), @is_copied(id)
  claim has_joined(result, id) and @live_bytes() == (old self).live_bytes()
  claim @follows(old self, from: none, to: result) and @seals_nothing(old self)

  @add_user(id)
}

inline fn Bodies.add_user(edit self, id: BodyId) -> Place {
  @bodies[id].users += 1
  :joined(id, @bodies[id].joining_wave())
}

// This is `seal`, for a body that copies may share. If the string that would go back to a chunk has
// left it, this one takes its place.
pub fn Bodies.seal_copied(
  edit self,
  id: BodyId,
  hash: u64,
  string: Slot,
  is_user: fn(Slot) -> Bool,
) {
  proved require @is_tidy() and @holds(:own(id))
  claim @has_only_sealed(old self, id)

  @bodies[id].hash = hash
  @bodies[id].is_sealed = true
  if edit @origins.get(id) is some(origin) and not is_user(origin.string) { origin.string = string }
}

// Returns the copied bodies that have been left with one user since the last call. An id here may
// have died or been reused.
pub fn Bodies.take_deserted(edit self) -> List<Group> {
  claim @follows(old self, from: none, to: none) and @seals_nothing(old self)

  @deserted.drain()
}

// Call this before a string leaves a body for an equal one, so that any others can follow it.
pub fn Bodies.note_twin(edit self, id: BodyId, twin: BodyId) {
  proved require @is_shareable(twin) and @holds(:own(id))
  proved require @contents(:own(id)) == @contents(:own(twin))
  claim @follows(old self, from: none, to: none) and identical(@bodies, old @bodies)

  if @bodies[id].users == 1 { return }
  @twins.add(id, twin)

  // Repacking either would lose that, and then the work would depend on when that happened.
  @origins.swap_remove(id)
  @origins.swap_remove(twin)
}

// Returns a live body that this one has been found to equal.
pub fn Bodies.twin_of(self, id: BodyId) -> BodyId? {
  claim if @is_tidy() and result is some(twin) {
    @is_shareable(twin) and @contents(:own(twin)) == @contents(:own(id))
  }

  @twins.twin_of(id)
}

// If a body came from a chunk and has one user, returns the string that may go back. The caller has
// to check that it's that user.
pub fn Bodies.lone_string(self, id: BodyId) -> Slot? {
  claim if @is_tidy() and result is not none { @is_frozen(id) }

  if @bodies[id].users == 1 { @origins.get(id)?.string } else { none }
}

// Call this or `repack` once the table has forgotten a body.
pub fn Bodies.forget_origin(edit self, id: BodyId) {
  claim @follows(old self, from: none, to: none) and @seals_nothing(old self)

  if not @is_copied(id) { @origins.swap_remove(id) }
}

// Puts a body's only string back in a chunk, and returns its place from now on. It keeps the body
// if every chunk is in use.
pub fn Bodies.repack(edit self, place: Place, site: SiteId) -> Place {
  require place.body() is some(used) and @bodies[used].users == 1
  claim if (old self).is_tidy() { @contents(result) == (old self).contents(place) }
  claim @follows(old self, from: place, to: result) and @seals_nothing(old self)
  claim result is :packed(_) or (result == place and identical(@bodies, old @bodies))

  id = place.body() else panic("it has a body")
  piece = @pack_again(id, site) else return place
  @bodies[id].is_sealed = false  // The table doesn't list it, so its id can be reused at once.
  @remove(place)
  :packed(piece)
}

// Returns a piece at this site with a body's bytes. Its own gap is best, since that would otherwise
// be wasted, but that's at the site of the body's first string.
fn Bodies.pack_again(edit self, id: BodyId, site: SiteId) -> Piece? {
  claim not @origins.has(id)
  claim if result is some(piece) {
    @follows(old self, from: none, to: :packed(piece))
      and (not (old self).is_tidy() or @contents(:packed(piece)) == @contents(:own(id)))
  } else {
    @follows(old self, from: none, to: none)
  }

  origin = @origins.swap_remove(id) else panic("only a string that came from a chunk goes back")
  if not @chunks.has_gap(origin.gap) or @chunks.site_of(origin.gap.piece) != site {
    return @chunks.add(site, @bodies[id].text, :examined)
  }

  @chunks.refill(origin.gap)
  origin.gap.piece
}

// Gives back any spare room that edits have left in a body, by copying it.
//
// It leaves `room_width` alone, so that it changes nothing that a proof can see. That's only an
// upper limit, and one that's too high just has a later edit give back its room sooner.
pub fn Bodies.trim(edit self, id: BodyId) {
  claim identical(self, old self)

  if @bodies[id].room_width > 0 { @bodies[id].text.shrink_to_fit() }
}

// Has a string give up its bytes for a body that's equal to them.
pub inline fn Bodies.join(edit self, place: Place, id: BodyId) -> Place {
  require @is_live(id), @bodies[id].is_sealed
  claim has_joined(result, id) and @is_sealed(result)
  claim @follows(old self, from: place, to: result)
  claim if (old self).is_tidy() and (old self).holds(place) {
    @contents(result) == (old self).contents(result)
  }

  joined = @add_user(id)
  @remove(place)
  joined
}

// Call this when a string no longer uses its place.
pub inline fn Bodies.remove(edit self, place: Place) {
  claim @follows(old self, from: place, to: none) and @seals_nothing(old self)

  match place {
    :packed(piece) => @chunks.remove(piece)
    :own(id) | :joined(id, _) => @remove_user(Removal { id, wave: place.wave() })
  }
}

// Removing many places is faster this way, since each body is fetched while others are removed.
// Call `finish_removals` after the last.
pub inline fn Bodies.remove_soon(edit self, place: Place) {
  claim @follows(old self, from: place, to: none) and @seals_nothing(old self)

  match place {
    :packed(piece) => @chunks.remove(piece)
    :own(id) | :joined(id, _) => {
      @bodies.prefetch(id)
      @removals.push(Removal { id, wave: place.wave() })
      if @removals.size == removal_batch { @finish_removals() }
    }
  }
}

pub fn Bodies.finish_removals(edit self) {
  claim @follows(old self, from: none, to: none) and @seals_nothing(old self) and @is_settled()

  spec before = self
  for index in 0..@removals.size {
    invariant if before.is_tidy() {
      @are_bodies_tidy() and @are_origins_true() and @are_twins_true()
    }

    invariant every id: BodyId {
      @origins.get(id) is none or @origins.get(id) == before.origins.get(id)
    }

    invariant every id in 0..@bodies.size {
      @bodies[id].users == before.bodies[id].users - removals_of(@removals[..index], id)
        and @bodies[id].is_sealed == before.bodies[id].is_sealed
        and @bodies[id].is_copied == before.bodies[id].is_copied
        and (@bodies[id].users == 0 or @bodies[id].text == before.bodies[id].text)
    }

    @remove_user(@removals[index])
  }

  @removals.clear()
}

inline fn Bodies.remove_user(edit self, removal: Removal) {
  edit body = @bodies[removal.id]
  body.users -= 1
  @payers.note_removed(edit body, removal)
  if body.users == 0 {
    @free(removal.id)
  } else if body.users == 1 and body.is_copied {
    @note_deserted(removal.id)
  }
}

// This is a call of its own, to keep a collection's loop small.
fn Bodies.note_deserted(edit self, id: BodyId) { @deserted.add(id) }

fn Bodies.free(edit self, id: BodyId) {
  @own_bytes -= replace(edit @bodies[id].text, "").size
  @twins.forget(id)
  if @bodies[id].is_sealed or @is_copied(id) { @origins.swap_remove(id) }
  if @bodies[id].is_sealed { @dead.push(id) } else { @unused.push(id) }
}

// Calls `forget` with the id and hash of each sealed body that has died, and then reuses those ids.
pub fn Bodies.reuse_dead(edit self, forget: fn(BodyId, u64)) {
  for id in @dead { forget(id, @bodies[id].hash) }
  @unused.extend(@dead)
  @dead.clear()
}

// Replaces a range of a string's bytes, and returns its place from now on. Any other strings that
// shared its body keep the old bytes.
pub fn Bodies.splice(edit self, place: Place, start: Size, end: Size, text: Str) -> Place {
  require start <= end <= @size_of(place)
  spec old_bytes = (old self).contents(place)

  claim @contents(result) == old_bytes[..start] + text.bytes + old_bytes[end..]
  claim result is :own(_) and @is_private(result)
  claim @follows(old self, from: place, to: result) and @seals_nothing(old self)

  if place is :own(id) and not @bodies[id].is_sealed and not @is_copied(id) {
    if @bodies[id].users != 1 { panic("only a sealed or copied body is shared") }
    @bodies[id].splice(start, end, text)
    @own_bytes += text.size - (end - start)
    return place
  }

  before = @text(place)
  var edited = ""
  edited.reserve(before.size - (end - start) + text.size)
  edited.add(before[..start])
  edited.add(text)
  edited.add(before[end..])
  @remove(place)
  :own(@add_body(edited))
}

// It gives back its spare room if this edit has taken over half of its bytes, or several have taken
// more than that. Waiting so long spreads the cost of copying it over the bytes that were removed.
inline fn Body.splice(edit self, start: Size, end: Size, text: Str) {
  size_before = @text.size
  @text.replace_range(start, end, text)
  @room_width = max(@room_width, u8(max(size_before, @text.size).bit_width()))
  if size_before > 2 * @text.size or @room_width > @text.size.bit_width() + 1 {
    @text.shrink_to_fit()
    @room_width = 0
  }
}

// Says of each chunk whether a compaction should move its pieces.
pub fn Bodies.close_sparse(edit self) -> List<Bool> {
  claim @follows(old self, from: none, to: none) and @seals_nothing(old self)

  @chunks.close_sparse()
}

// Takes a piece out of its chunk. Like a new string, it gets a body if every chunk is in use.
pub fn Bodies.move(edit self, piece: Piece) -> Place {
  require @chunks.live_bytes_in(piece.chunk) >= piece.size
  claim @is_private(result)
  claim if (old self).holds(:packed(piece)) {
    @contents(result) == (old self).contents(:packed(piece))
  }

  claim @follows(old self, from: :packed(piece), to: result) and @seals_nothing(old self)

  moved = @add(@chunks.site_of(piece), copy @chunks.text(piece))
  @chunks.remove(piece)
  moved
}

// Waiting until an eighth of the memory is wasted spreads a compaction's cost over what it frees.
// It visits every slot, so it has to free a byte for each of those too.
pub fn Bodies.is_worth_compacting(self, slot_count: Size) -> Bool {
  @chunks.held_bytes - @chunks.live_bytes > max(@arena_size() / 8, slot_count)
}
