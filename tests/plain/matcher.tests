// Looks for a body that's equal to a given one, within a budget of bytes to read.
//
// A search pauses where the budget runs out, so a string that's larger than any one budget still
// gets its turn. What it has compared stays true while it's paused: sealed bodies never change, and
// nothing is added to the table until the search ends or another begins.

import xxh

import ./bodies { Bodies, BodyId, no_body }
import ./lookup { Capacity, Lookup, ways }

// `unique` means that the table had no equal body, and now lists this one.
pub type Outcome = equal(BodyId) | unique | paused

type Progress = unstarted | hashing(xxh.Xxh64, Size) | comparing(Comparison)

// The earlier ways are ruled out, and the first `equal_bytes` of this way's body have matched.
type Comparison { hash: u64, way: Size = 0, equal_bytes: Size = 0 }

pub type Matcher { lookup: Lookup, progress: Progress = :unstarted }

pub fn Matcher.new(capacity: Capacity) -> Matcher { Matcher { lookup: Lookup.new(capacity) } }

// Each byte that it hashes or compares takes 1 from the budget. After a pause, either call it again
// with the same body, under its new id if it has one, or call `abandon`.
pub fn Matcher.search(edit self, bodies: Bodies, body: BodyId, edit budget: Size) -> Outcome {
  require bodies.is_sealed(body)

  bytes = bodies.bytes(body)
  var comparison = match @progress {
    :comparing(paused) => paused
    else => Comparison { hash: @hash(bytes, edit budget) else return :paused }
  }

  @progress = :unstarted
  while @lookup.candidate(comparison.hash, comparison.way) is some(candidate) {
    decreases ways - comparison.way

    start = if candidate.way == comparison.way { comparison.equal_bytes } else { 0 }
    if bodies.is_live(candidate.body) and bodies.size_of(candidate.body) == bytes.size {
      end = min(bytes.size, start + budget)
      budget -= end - start
      if bytes[start..end] == bodies.bytes(candidate.body)[start..end] {
        if end < bytes.size {
          @progress = :comparing(Comparison { ..comparison, way: candidate.way, equal_bytes: end })
          return :paused
        }

        @lookup.reward(comparison.hash, candidate.way)
        return :equal(candidate.body)
      }
    }

    comparison = Comparison { hash: comparison.hash, way: candidate.way + 1 }
  }

  @lookup.insert(comparison.hash, body)
  :unique
}

// Returns none if the budget ran out first.
fn Matcher.hash(edit self, bytes: [u8], edit budget: Size) -> u64? {
  if @progress is :unstarted and bytes.size <= budget {
    budget -= bytes.size
    return xxh.xxh64(bytes)
  }

  var hasher = xxh.Xxh64.new(), start = 0
  if @progress is :hashing(paused, hashed) { (hasher, start) = (paused, hashed) }
  end = min(bytes.size, start + budget)
  budget -= end - start
  hasher.add(bytes[start..end])
  if end == bytes.size { return hasher.digest() }
  @progress = :hashing(hasher, end)
  none
}

pub fn Matcher.abandon(edit self) { @progress = :unstarted }

// A search skips dead bodies anyway. This frees their entries for others.
pub fn Matcher.forget_dead(edit self, bodies: Bodies) {
  @lookup.update(body => if bodies.is_live(body) { body } else { no_body })
}

// Returns how many live bodies the table lists.
pub fn Matcher.listed(self, bodies: Bodies) -> Int { @lookup.count(body => bodies.is_live(body)) }

pub fn Matcher.lists(self, body: BodyId) -> Bool { @lookup.count(listed => listed == body) > 0 }
