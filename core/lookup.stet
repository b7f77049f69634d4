// A table of a fixed size that suggests which bodies might be equal to a string.
//
// It's only a cache. It isn't a user of the bodies that it lists, and it forgets an entry when it
// needs the room, which costs some sharing and nothing else.

import ./bodies { BodyId, no_body }

// How many neighboring entries a hash can be stored in.
pub const ways = 8

// The most times that an entry can escape eviction without being matched again.
const max_credit = 15

pub type Capacity = Int where ways <= it <= 1 << 32
pub type Way = Int where 0 <= it < ways

// The tag is a part of the hash that isn't used to choose the entry's position.
type Entry { body: BodyId = no_body, tag: u16 = 0, credit: u8 = 0 }

pub type Lookup { entries: List<Entry>, hand: Way = 0 } where entries.size >= ways
  claim every pub method { @entries.size == old @entries.size }

pub data Candidate { way: Way, body: BodyId }

pub fn Lookup.new(capacity: Capacity) -> Lookup {
  claim result.entries.size == capacity

  Lookup { entries: List.filled(capacity, Entry {}) }
}

fn Lookup.first_position(self, hash: u64) -> Int {
  Int(hash.mul_high(u64(@entries.size - ways + 1)))
}

// Returns the first body, in `first_way` or a later one, that may have this hash.
pub fn Lookup.candidate(self, hash: u64, first_way: Size) -> Candidate? {
  claim if result is some(found) {
    found.way >= first_way and found.body == @body_at(hash, found.way)
  }

  claim if first_way < ways and @may_hold(hash, first_way) { result?.way == first_way }
  claim if result is some(found) { @may_hold(hash, found.way) }

  first = @first_position(hash)
  for way in first_way..ways {
    entry = @entries[first + way]
    if entry.tag == u16.wrap(hash) and entry.body != no_body {
      return Candidate { way, body: entry.body }
    }
  }

  none
}

pub spec fn Lookup.body_at(self, hash: u64, way: Way) -> BodyId {
  @entries[@first_position(hash) + way].body
}

pub spec fn Lookup.may_hold(self, hash: u64, way: Way) -> Bool {
  @entries[@first_position(hash) + way].tag == u16.wrap(hash) and @body_at(hash, way) != no_body
}

// Rewards an entry that was matched, so that a flood of unique strings doesn't push it out.
pub fn Lookup.reward(edit self, hash: u64, way: Way) {
  edit entry = @entries[@first_position(hash) + way]
  if entry.credit < max_credit { entry.credit += 1 }
}

pub fn Lookup.insert(edit self, hash: u64, body: BodyId) {
  first = @first_position(hash)
  edit window = @entries[first..first + ways]
  way = window.find_where(entry => entry.body == no_body) else evict(edit window, edit @hand)
  window[way] = Entry { body, tag: u16.wrap(hash) }
}

// Goes round the window, taking a credit from each entry, until it finds one that has none.
fn evict(edit window: [Entry], edit hand: Way) -> Way {
  require window.size == ways

  loop {
    hand = (hand + 1) % ways
    if window[hand].credit == 0 { return hand }
    window[hand].credit -= 1
  }
}

// Forgets a body, if it's still listed. No other entry changes its place.
pub fn Lookup.remove(edit self, hash: u64, body: BodyId) {
  first = @first_position(hash)
  for edit entry in @entries[first..first + ways] {
    if entry.body == body { entry.body = no_body }
  }
}

pub fn Lookup.count(self, is_counted: fn(BodyId) -> Bool) -> Int {
  @entries.count(entry => entry.body != no_body and is_counted(entry.body))
}
