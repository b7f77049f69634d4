// A table of a fixed size that suggests which bodies might be equal to a string.
//
// It's only a cache. It isn't a user of the bodies that it lists, and it forgets an entry when it
// needs the room, which costs some sharing and nothing else.

import ./bodies { BodyId, no_body }

// How many neighboring entries a hash can be stored in.
pub const ways = 8

// The most times that an entry can escape eviction without being matched again.
const max_credit = 15

pub type Capacity = Int where ways <= it <= 1 << 32
pub type Way = Int where 0 <= it < ways

// An entry is a position in these lists. Its tag is a part of the hash that isn't used to choose
// the position, and a window's tags fill one vector.
pub type Lookup { tags: List<u16>, bodies: List<BodyId>, credits: List<u8>, hand: Way = 0 }
  where bodies.size >= ways and tags.size == bodies.size and credits.size == bodies.size
  claim every pub method { @bodies.size == old @bodies.size }

pub spec fn Lookup.size(self) -> Int { @bodies.size }

pub data Candidate { way: Way, body: BodyId }

pub fn Lookup.new(capacity: Capacity) -> Lookup {
  claim result.bodies.size == capacity

  Lookup {
    tags: List.filled(capacity, 0),
    bodies: List.filled(capacity, no_body),
    credits: List.filled(capacity, 0),
  }
}

fn Lookup.first_position(self, hash: u64) -> Int {
  Int(hash.mul_high(u64(@bodies.size - ways + 1)))
}

// Returns the first body, in `first_way` or a later one, that may have this hash.
pub inline fn Lookup.candidate(self, hash: u64, first_way: Size) -> Candidate? {
  claim if result is some(found) {
    found.way >= first_way and found.body == @body_at(hash, found.way)
  }

  claim if first_way < ways and @may_hold(hash, first_way) { result?.way == first_way }
  claim if result is some(found) { @may_hold(hash, found.way) }

  first = @first_position(hash)
  tag = u16.wrap(hash)
  start = if first_way == 0 { first_way_with(@tags[first..first + ways], tag) } else { first_way }
  for way in start..ways {
    body = @bodies[first + way]
    if @tags[first + way] == tag and body != no_body { return Candidate { way, body } }
  }

  none
}

// Returns `ways` if no way has the tag. Which one does can't be predicted, so it takes no branch.
inline fn first_way_with(tags: [u16], tag: u16) -> Size {
  require tags.size == ways
  claim if tags[0] == tag { result == 0 }

  var matches: u32 = 1 << ways
  for way in 0..ways {
    invariant if way > 0 and tags[0] == tag { matches & 1 == 1 }

    matches |= if tags[way] == tag { u32(1) << way } else { 0 }
  }

  matches.trailing_zeros()
}

pub spec fn Lookup.body_at(self, hash: u64, way: Way) -> BodyId {
  @bodies[@first_position(hash) + way]
}

pub spec fn Lookup.may_hold(self, hash: u64, way: Way) -> Bool {
  @tags[@first_position(hash) + way] == u16.wrap(hash) and @body_at(hash, way) != no_body
}

pub inline fn Lookup.prefetch(self, hash: u64) {
  first = @first_position(hash)
  @tags.prefetch(first)
  @bodies.prefetch(first)
  @credits.prefetch(first)
}

// Rewards an entry that was matched, so that a flood of unique strings doesn't push it out.
pub inline fn Lookup.reward(edit self, hash: u64, way: Way) {
  edit credit = @credits[@first_position(hash) + way]
  credit = min(credit + 1, max_credit)
}

// Returns the body that it forgot to make room, if any.
pub fn Lookup.insert(edit self, hash: u64, body: BodyId) -> ignorable BodyId? {
  first = @first_position(hash)
  way = @bodies[first..first + ways].find(no_body)
    else evict(edit @credits[first..first + ways], edit @hand)
  @tags[first + way] = u16.wrap(hash)
  @credits[first + way] = 0
  forgotten = replace(edit @bodies[first + way], body)
  if forgotten == no_body { none } else { forgotten }
}

// Goes round the window, taking a credit from each entry, until it finds one that has none.
fn evict(edit credits: [u8], edit hand: Way) -> Way {
  require credits.size == ways

  loop {
    hand = (hand + 1) % ways
    if credits[hand] == 0 { return hand }
    credits[hand] -= 1
  }
}

pub fn Lookup.has(self, hash: u64, body: BodyId) -> Bool {
  first = @first_position(hash)
  @bodies[first..first + ways].has(body)
}

// Forgets a body, if it's still listed. No other entry changes its place.
pub fn Lookup.remove(edit self, hash: u64, body: BodyId) {
  claim @has_only_forgotten(old self)

  first = @first_position(hash)
  for edit listed in @bodies[first..first + ways] {
    if listed == body { listed = no_body }
  }
}

pub spec fn Lookup.has_only_forgotten(self, before: Lookup) -> Bool {
  @tags == before.tags
    and every at in 0..@bodies.size { @bodies[at] == before.bodies[at] or @bodies[at] == no_body }
}

pub fn Lookup.count(self, is_counted: fn(BodyId) -> Bool) -> Int {
  @bodies.count(body => body != no_body and is_counted(body))
}
