// Gives each body a list of its own, and each edit a new body.

pub type BodyId = u32

pub const no_body: BodyId = 0xffff_ffff

// `users` counts the strings of each rank.
type Body {
  bytes: List<u8>,
  users: List<Size> = [1],
  is_sealed: Bool = false,
  twin: BodyId? = none,
}

pub type Bodies { bodies: List<Body> = [], pub readonly live_bytes: Size = 0 }

pub fn Bodies.new() -> Bodies { Bodies {} }

pub fn Bodies.bytes(self, id: BodyId) -> [u8] { @bodies[id].bytes }

pub fn Bodies.size_of(self, id: BodyId) -> Size { @bodies[id].bytes.size }

pub fn Bodies.is_live(self, id: BodyId) -> Bool { @bodies[id].users.sum() > 0 }

pub fn Bodies.lowest_rank(self, id: BodyId) -> Size {
  @bodies[id].users.find_where(count => count > 0) else panic("the body is alive")
}

pub fn Bodies.is_sealed(self, id: BodyId) -> Bool { @bodies[id].is_sealed }

pub fn Bodies.add(edit self, take bytes: List<u8>) -> BodyId {
  @live_bytes += bytes.size
  @bodies.push(Body { bytes })
  u32(@bodies.size - 1)
}

pub fn Bodies.seal(edit self, id: BodyId) { @bodies[id].is_sealed = true }

pub fn Bodies.note_twin(edit self, id: BodyId, twin: BodyId) { @bodies[id].twin = twin }

pub fn Bodies.twin_of(self, id: BodyId) -> BodyId? {
  twin = try @bodies[id].twin
  if @is_live(twin) { twin } else { none }
}

// Returns its rank, which is just after that of the string that saves nothing now.
pub fn Bodies.add_user(edit self, id: BodyId) -> Size {
  rank = @lowest_rank(id) + 1
  @bodies[id].users.grow_to(rank + 1, 0)
  @bodies[id].users[rank] += 1
  rank
}

pub fn Bodies.remove_user(edit self, id: BodyId, rank: Size) {
  @bodies[id].users[rank] -= 1
  if not @is_live(id) { @live_bytes -= @bodies[id].bytes.take().size }
}

pub fn Bodies.splice(
  edit self,
  id: BodyId,
  rank: Size,
  start: Size,
  end: Size,
  bytes: [u8],
) -> BodyId {
  edited = concat([@bytes(id)[..start], bytes, @bytes(id)[end..]])
  @remove_user(id, rank)
  @add(edited)
}
