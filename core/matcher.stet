// Looks for a body that's equal to some bytes, within a budget of bytes to read.
//
// A search pauses where the budget runs out, so a string that's larger than any one budget still
// gets its turn. What it has compared stays true while it's paused: sealed bodies never change, and
// nothing is added to the table until the search ends or another begins.

import xxh

import ./bodies { Bodies, BodyId, no_body }
import ./guesses { Guesses, Key }
import ./lookup { Capacity, Lookup, ways }
import ./reading { Meter, Unread }

// `unique` means that the table has no equal body, and gives the hash to list these bytes under.
pub type Outcome = equal(BodyId) | unique(u64) | paused

type Progress = unstarted | hashing(xxh.Xxh64, Size) | comparing(Comparison)

// How far into its bytes a paused search has come.
fn Progress.position(self) -> Size {
  match self {
    :unstarted => 0
    :hashing(_, hashed) => hashed
    :comparing(comparison) => comparison.equal_bytes
  }
}

// The earlier ways are ruled out, and the first `equal_bytes` of this way's body have matched.
type Comparison { hash: u64, way: Size = 0, equal_bytes: Size = 0 }

pub type Matcher {
  lookup: Lookup,
  pub readonly guesses: Guesses,
  progress: Progress = :unstarted,
  meter: Meter = Meter.new(),
}
  claim @guesses.size() == @lookup.size()
  claim every method { @capacity() == (old self).capacity() }

// How many entries the table has, and so how many guesses there are.
pub spec fn Matcher.capacity(self) -> Int { @lookup.size() }

pub spec fn Matcher.bytes_read(self) -> Int { @meter.bytes_read() }

pub fn Matcher.new(capacity: Capacity) -> Matcher {
  claim result.capacity() == capacity and result.is_idle()

  Matcher { lookup: Lookup.new(capacity), guesses: Guesses.new(capacity) }
}

// Each byte that it hashes or compares takes 1 from the budget. After a pause, either call it again
// with the same bytes, or call `abandon`.
pub fn Matcher.search(edit self, bodies: Bodies, text: Unread, edit budget: Size) -> Outcome {
  require @progress.position() <= text.size()
  spec bytes = text.contents()

  claim budget <= old budget and @bytes_read() + budget == (old self).bytes_read() + old budget
  claim if result is :paused { budget == 0 } else { @is_idle() }

  // Only a live body with identical bytes is called equal, however the hashes collide.
  claim if (old self).can_resume(bodies, bytes) {
    @can_resume(bodies, bytes)
      and if result is :equal(other) {
        bodies.is_shareable(other) and bodies.contents(:own(other)) == bytes
      }
  }

  var comparison = match @progress {
    :comparing(paused) => paused
    else => Comparison { hash: @hash(text, edit budget) else return :paused }
  }

  @progress = :unstarted
  while @lookup.candidate(comparison.hash, comparison.way) is some(candidate) {
    decreases ways - comparison.way
    invariant if (old self).can_resume(bodies, bytes) { comparison.is_true(@lookup, bodies, bytes) }

    start = if candidate.way == comparison.way { comparison.equal_bytes } else { 0 }
    if bodies.hash_of(candidate.body) is not none
        and bodies.size_of(:own(candidate.body)) == text.size() {
      end = min(text.size(), start + budget)
      budget -= end - start
      if @meter.are_equal(text, body_to_compare(bodies, candidate.body), start, end) {
        if end < text.size() {
          @progress = :comparing(Comparison { ..comparison, way: candidate.way, equal_bytes: end })
          return :paused
        }

        @lookup.reward(comparison.hash, candidate.way)
        return :equal(candidate.body)
      }
    }

    comparison = Comparison { hash: comparison.hash, way: candidate.way + 1 }
  }

  :unique(comparison.hash)
}

// Returns true only if a search for these bytes would hash them, compare them with this body alone,
// and match it. It then has that search's effect, though it has only compared them.
pub inline fn Matcher.confirm(edit self, bodies: Bodies, text: Unread, guess: BodyId) -> Bool {
  claim if result {
    bodies.is_shareable(guess) and bodies.contents(:own(guess)) == text.contents()
  }

  claim @bytes_read() <= (old self).bytes_read() + text.size()

  hash = bodies.hash_of(guess) else return false
  first = @lookup.candidate(hash, 0) else return false
  if first.body != guess or bodies.size_of(:own(guess)) != text.size() { return false }
  if not @meter.are_equal(text, body_to_compare(bodies, guess), 0, text.size()) { return false }
  @lookup.reward(hash, first.way)
  true
}

// A body is only sealed once its string is old enough.
inline fn body_to_compare(bodies: Bodies, id: BodyId) -> Unread {
  proved require bodies.is_shareable(id)

  Unread.of(bodies.bytes(:own(id)))
}

pub inline fn Matcher.key_of(edit self, text: Unread) -> Key { @meter.key_of(text) }

// Fetches what `confirm` will read.
pub inline fn Matcher.prefetch(self, bodies: Bodies, guess: BodyId) {
  if guess != no_body and bodies.hash_of(guess) is some(hash) {
    @lookup.prefetch(hash)
    body_to_compare(bodies, guess).prefetch_ends()
  }
}

// Lists the sealed body of the bytes that the last search found to be unique. Returns the body
// that the table forgot to make room, if any.
pub fn Matcher.list(edit self, hash: u64, body: BodyId) -> ignorable BodyId? {
  @lookup.insert(hash, body)
}

pub fn Matcher.lists(self, bodies: Bodies, body: BodyId) -> Bool {
  bodies.hash_of(body) is some(hash) and @lookup.has(hash, body)
}

pub fn Matcher.remember(edit self, key: Key, body: BodyId) { @guesses.put(key, body) }

pub spec fn Matcher.is_idle(self) -> Bool { @progress is :unstarted }

// If a comparison is paused, the bytes that it has passed are still equal.
pub spec fn Matcher.can_resume(self, bodies: Bodies, bytes: [u8]) -> Bool {
  :comparing(paused) = @progress else return true
  paused.is_true(@lookup, bodies, bytes)
}

spec fn Comparison.is_true(self, lookup: Lookup, bodies: Bodies, bytes: [u8]) -> Bool {
  if @equal_bytes == 0 or @way >= ways or not lookup.may_hold(@hash, @way) { return true }
  other = lookup.body_at(@hash, @way)
  if not bodies.is_shareable(other) { return true }
  bodies.contents(:own(other)).first_items(@equal_bytes) == bytes.first_items(@equal_bytes)
}

// Nothing has changed but that the table may have forgotten some bodies.
pub spec fn Matcher.has_only_forgotten(self, before: Matcher) -> Bool {
  identical(@progress, before.progress) and @lookup.has_only_forgotten(before.lookup)
}

// What a paused search has compared stays true when bodies die, are forgotten, or have their ids
// reused.
pub proof fn pause_is_safe(
  before: Matcher,
  bodies_before: Bodies,
  after: Matcher,
  bodies: Bodies,
  bytes: [u8],
) {
  require before.can_resume(bodies_before, bytes)
  require after.has_only_forgotten(before), bodies.seals_nothing(bodies_before)
  claim after.can_resume(bodies, bytes)
}

// Returns none if the budget ran out first.
fn Matcher.hash(edit self, text: Unread, edit budget: Size) -> u64? {
  if @progress is :unstarted and text.size() <= budget {
    budget -= text.size()
    return @meter.hash(text)
  }

  var hasher = xxh.Xxh64.new(), start = 0
  if @progress is :hashing(paused, hashed) { (hasher, start) = (paused, hashed) }
  end = min(text.size(), start + budget)
  budget -= end - start
  @meter.hash_part(edit hasher, text, start, end)
  if end == text.size() { return hasher.digest() }
  @progress = :hashing(hasher, end)
  none
}

pub fn Matcher.abandon(edit self) { @progress = :unstarted }

// A search skips dead bodies anyway. This frees their entries and their ids for others.
pub fn Matcher.forget_dead(edit self, edit bodies: Bodies) {
  claim @has_only_forgotten(old self)
  claim bodies.follows(old bodies, from: none, to: none) and bodies.seals_nothing(old bodies)

  bodies.reuse_dead((body, hash) => @lookup.remove(hash, body))
}

// Returns how many live bodies the table lists.
pub fn Matcher.listed(self, bodies: Bodies) -> Int { @lookup.count(body => bodies.is_live(body)) }
