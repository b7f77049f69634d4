// A table of a fixed size that suggests which bodies might be equal to a string.
//
// It's only a cache. It isn't a user of the bodies that it lists, and it forgets an entry when it
// needs the room, which costs some sharing and nothing else.

import ./bodies { BodyId, no_body }

// How many neighboring entries a hash can be stored in.
pub const ways = 8

// The most times that an entry can escape eviction without being matched again.
const max_credit = 15

pub type Capacity = Int where ways <= it <= 1 << 32
pub type Way = Int where 0 <= it < ways

// The tag is a part of the hash that isn't used to choose the entry's position.
type Entry { body: BodyId = no_body, tag: u16 = 0, credit: u8 = 0 }

pub type Lookup { entries: List<Entry>, hand: Way = 0 } where entries.size >= ways

pub data Candidate { way: Way, body: BodyId }

pub fn Lookup.new(capacity: Capacity) -> Lookup {
  Lookup { entries: List.filled(capacity, Entry {}) }
}

fn Lookup.first_position(self, hash: u64) -> Int {
  Int(hash.mul_high(u64(@entries.size - ways + 1)))
}

// Returns the first body, in `first_way` or a later one, that may have this hash.
pub fn Lookup.candidate(self, hash: u64, first_way: Size) -> Candidate? {
  first = @first_position(hash)
  for way in first_way..ways {
    entry = @entries[first + way]
    if entry.tag == u16.wrap(hash) and entry.body != no_body {
      return Candidate { way, body: entry.body }
    }
  }

  none
}

// Rewards an entry that was matched, so that a flood of unique strings doesn't push it out.
pub fn Lookup.reward(edit self, hash: u64, way: Way) {
  edit entry = @entries[@first_position(hash) + way]
  if entry.credit < max_credit { entry.credit += 1 }
}

pub fn Lookup.insert(edit self, hash: u64, body: BodyId) {
  first = @first_position(hash)
  edit window = @entries[first..first + ways]
  way = window.find_where(entry => entry.body == no_body) else evict(edit window, edit @hand)
  window[way] = Entry { body, tag: u16.wrap(hash) }
}

// Goes round the window, taking a credit from each entry, until it finds one that has none.
fn evict(edit window: [Entry], edit hand: Way) -> Way {
  require window.size == ways

  loop {
    hand = (hand + 1) % ways
    if window[hand].credit == 0 { return hand }
    window[hand].credit -= 1
  }
}

// Gives each listed body the id that `new_id` returns, and forgets it if that's `no_body`. No entry
// changes its place.
pub fn Lookup.update(edit self, new_id: fn(BodyId) -> BodyId) {
  for edit entry in @entries {
    if entry.body != no_body { entry.body = new_id(entry.body) }
  }
}

pub fn Lookup.count(self, is_counted: fn(BodyId) -> Bool) -> Int {
  @entries.count(entry => entry.body != no_body and is_counted(entry.body))
}
