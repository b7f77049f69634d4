// Gives each body a list of its own, and each edit a new body.

pub type BodyId = u32

pub const no_body: BodyId = 0xffff_ffff

type Body { bytes: List<u8>, users: Size = 1, is_sealed: Bool = false, twin: BodyId? = none }

pub type Bodies { bodies: List<Body> = [], pub readonly live_bytes: Size = 0 }

pub fn Bodies.new() -> Bodies { Bodies {} }

pub fn Bodies.bytes(self, id: BodyId) -> [u8] { @bodies[id].bytes }

pub fn Bodies.size_of(self, id: BodyId) -> Size { @bodies[id].bytes.size }

pub fn Bodies.is_live(self, id: BodyId) -> Bool { @bodies[id].users > 0 }

pub fn Bodies.is_sealed(self, id: BodyId) -> Bool { @bodies[id].is_sealed }

pub fn Bodies.add(edit self, take bytes: List<u8>) -> BodyId {
  @live_bytes += bytes.size
  @bodies.push(Body { bytes })
  u32(@bodies.size - 1)
}

pub fn Bodies.seal(edit self, id: BodyId) { @bodies[id].is_sealed = true }

pub fn Bodies.note_twin(edit self, id: BodyId, twin: BodyId) { @bodies[id].twin = twin }

pub fn Bodies.twin_of(self, id: BodyId) -> BodyId? {
  twin = try @bodies[id].twin
  if @is_live(twin) { twin } else { none }
}

pub fn Bodies.add_user(edit self, id: BodyId) { @bodies[id].users += 1 }

pub fn Bodies.remove_user(edit self, id: BodyId) {
  @bodies[id].users -= 1
  if not @is_live(id) { @live_bytes -= @bodies[id].bytes.take().size }
}

pub fn Bodies.splice(edit self, id: BodyId, start: Size, end: Size, bytes: [u8]) -> BodyId {
  edited = concat([@bytes(id)[..start], bytes, @bytes(id)[end..]])
  @remove_user(id)
  @add(edited)
}
