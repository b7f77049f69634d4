// Holds the bytes of every string, end to end in one list.
//
// A body starts out belonging to one string, which may edit it in place. Once it's sealed its bytes
// never change again, and only then may other strings share it. A body is dead as soon as no string
// uses it, and the next compaction takes back its room.

import ./problem { Problem }

// A position in the list of bodies. It isn't reused until a compaction, which renumbers them all.
pub type BodyId = u32

// This is never a body's id.
pub const no_body: BodyId = 0xffff_ffff

// A body has room to grow up to the start of the next one.
type Body { start: Size, size: Size, users: u32 = 1, is_sealed: Bool = false }

// The memory that a Body takes, apart from its bytes.
const body_overhead = 24

pub type Bodies {
  arena: List<u8> = [],
  bodies: List<Body> = [],  // These are in order of start.
  peak_size: Size = 0,  // The most that a compaction has found in the arena since it last shrank.
  pub readonly live_count: Size = 0,
  pub readonly live_bytes: Size = 0,
}
  claim are_apart(@bodies, @arena.size)

// Each body is inside the arena, and ends before any later one starts.
spec fn are_apart(bodies: [Body], arena_size: Int) -> Bool {
  every later in 0..bodies.size {
    bodies[later].start + bodies[later].size <= arena_size and every earlier in 0..later {
      bodies[earlier].start + bodies[earlier].size <= bodies[later].start
    }
  }
}

pub fn Bodies.new() -> Bodies { Bodies {} }

pub fn Bodies.bytes(self, id: BodyId) -> [u8] {
  body = @bodies[id]
  @arena[body.start..body.start + body.size]
}

pub fn Bodies.size_of(self, id: BodyId) -> Size { @bodies[id].size }

pub fn Bodies.is_live(self, id: BodyId) -> Bool { @bodies[id].users > 0 }

pub fn Bodies.is_sealed(self, id: BodyId) -> Bool { @bodies[id].is_sealed }

// Counts the bytes of dead bodies and spare room too.
pub fn Bodies.arena_size(self) -> Size { @arena.size }

// Makes a body that has one user.
pub fn Bodies.add(edit self, bytes: [u8]) -> BodyId fails Problem {
  claim fails == (old @bodies.size >= no_body)
  claim if succeeds { result == old @bodies.size and @bytes(result) == bytes }
  claim every other: BodyId {
    if other < old @bodies.size { @bytes(other) == (old self).bytes(other) }
  }

  id = @next_id()
  start = @arena.size
  @arena.extend(bytes)
  @bodies.push(Body { start, size: bytes.size })
  @live_count += 1
  @live_bytes += bytes.size
  id
}

fn Bodies.next_id(self) -> BodyId fails Problem {
  if @bodies.size >= no_body { fail :full }
  u32(@bodies.size)
}

pub fn Bodies.seal(edit self, id: BodyId) { @bodies[id].is_sealed = true }

pub fn Bodies.add_user(edit self, id: BodyId) {
  require @is_live(id), @is_sealed(id)

  @bodies[id].users += 1
}

pub fn Bodies.remove_user(edit self, id: BodyId) {
  edit body = @bodies[id]
  body.users -= 1
  if body.users == 0 {
    @live_count -= 1
    @live_bytes -= body.size
  }
}

// Replaces a range of the bytes for one of a body's users, and returns the body that this user has
// from now on. Any other users keep the old bytes.
pub fn Bodies.splice(edit self, id: BodyId, start: Size, end: Size, bytes: [u8]) -> BodyId
    fails Problem {
  require start <= end <= @size_of(id)
  spec old_bytes = (old self).bytes(id)

  claim if old @bodies.size < no_body { succeeds }
  claim if succeeds {
    @bytes(result) == old_bytes[..start] + bytes + old_bytes[end..]
  }

  // No other body changes, and nor does this one if it may be shared.
  claim every other: BodyId {
    if other < old @bodies.size and (other != id or (old self).is_sealed(id)) {
      @bytes(other) == (old self).bytes(other)
    }
  }

  before = @bodies[id]
  size = before.size - (end - start) + bytes.size
  var target = id
  if before.is_sealed or size > @room(id) {
    target = @next_id()
    new_start = @arena.size

    // Spare room keeps a run of appends from copying the whole string each time.
    @arena.grow_by(if size > before.size { size + size / 2 } else { size }, 0)
    @arena.copy_items(before.start, new_start, start)
    @bodies.push(Body { start: new_start, size })
    @live_count += 1
    @live_bytes += size
    @remove_user(id)
  } else {
    @bodies[id].size = size
    @live_bytes += size - before.size
  }

  at = @bodies[target].start + start
  @arena.copy_items(before.start + end, at + bytes.size, before.size - end)
  @arena[at..at + bytes.size].copy_from(bytes)
  target
}

fn Bodies.room(self, id: BodyId) -> Int {
  (@bodies.get(Int(id) + 1)?.start else @arena.size) - @bodies[id].start
}

// Waiting until an eighth of the memory is wasted spreads a compaction's cost over what it frees.
pub fn Bodies.is_worth_compacting(self) -> Bool {
  held = @arena.size + @bodies.size * body_overhead
  needed = @live_bytes + @live_count * body_overhead
  held - needed > held / 8
}

// Slides the live bodies together. Returns each body's new id, by its old one, with `no_body` for
// those that were dead.
pub fn Bodies.compact(edit self) -> List<BodyId> {
  claim result.size == old @bodies.size
  claim every id: BodyId {
    if id < result.size and (old self).is_live(id) { @bytes(result[id]) == (old self).bytes(id) }
  }

  var new_ids = List.filled(@bodies.size, no_body), count = 0, end = 0
  spec before = self
  for id in 0..@bodies.size {
    invariant 0 <= count <= id and new_ids.size == @bodies.size == before.bodies.size
    invariant every later in id..@bodies.size {
      @bodies[later] == before.bodies[later] and end <= @bodies[later].start
    }

    invariant every at in end..@arena.size { @arena[at] == before.arena[at] }
    invariant every moved in 0..count { @bodies[moved].start + @bodies[moved].size <= end }
    invariant every done in 0..id {
      if before.bodies[done].users > 0 {
        new_ids[done] < count
          and holds_same(@arena, @bodies[new_ids[done]], before.arena, before.bodies[done])
      }
    }

    body = @bodies[id]
    if body.users == 0 { continue }
    if body.start != end { @arena.copy_items(body.start, end, body.size) }
    @bodies[count] = Body { ..body, start: end }
    new_ids[id] = u32(count)
    count += 1
    end += body.size
  }

  @peak_size = max(@peak_size, @arena.size)
  @bodies.truncate(count)
  @arena.truncate(end)

  // After a smaller drop, the next strings would only have to ask for the memory again.
  if end < @peak_size / 2 {
    @arena.shrink_to_fit()
    @bodies.shrink_to_fit()
    @peak_size = end
  }

  new_ids
}

spec fn holds_same(arena: [u8], body: Body, other_arena: [u8], other: Body) -> Bool {
  body.size == other.size
    and arena.slice(body.start, body.start + body.size)
      == other_arena.slice(other.start, other.start + other.size)
}
