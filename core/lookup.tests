import splitmix

fn hash_of(body: Int) -> u64 { splitmix.mix(u64(body) + 1) }

fn Lookup.add(edit self, body: Int) { @insert(hash_of(body), u32(body)) }

fn Lookup.lists(self, body: Int) -> Bool { @candidate(hash_of(body), 0)?.body == u32(body) }

test "any hash can be stored and found in a table of any size" (hash: u64, extra: u8) {
  var lookup = Lookup.new(ways + Int(extra))
  expect lookup.candidate(hash, 0) is none
  lookup.insert(hash, 7)
  expect lookup.candidate(hash, 0)?.body == 7
}

test "bodies with the same hash are all suggested" {
  var lookup = Lookup.new(64)
  lookup.insert(5, 1)
  lookup.insert(5, 2)
  first = try lookup.candidate(5, 0)
  second = try lookup.candidate(5, first.way + 1)
  expect (first.body, second.body) == (1, 2) and lookup.candidate(5, second.way + 1) is none
}

test "a popular body outlasts a flood of unique ones" {
  var lookup = Lookup.new(64)
  lookup.add(0)
  for body in 1..10_000 {
    if body % 200 == 1 {
      for _ in 0..10 {
        lookup.reward(hash_of(0), (try lookup.candidate(hash_of(0), 0)).way)
      }
    }

    lookup.add(body)
  }

  expect lookup.lists(0) and lookup.count(_ => true) <= 64
}

test "bodies that are no longer matched make way for new ones" {
  var lookup = Lookup.new(ways)
  for body in 0..ways {
    lookup.add(body)
    for _ in 0..100 { lookup.reward(hash_of(body), body) }
  }

  for body in ways..200 { lookup.add(body) }
  for body in 0..ways { expect not lookup.lists(body) }
}

test "an insertion says which body it forgot" {
  var lookup = Lookup.new(ways)
  for body in 0..ways { expect lookup.insert(5, u32(body)) is none }
  forgotten = try lookup.insert(5, ways)
  for body in 0..=ways { expect lookup.has(5, u32(body)) == (body != forgotten) }
}

test "a forgotten body leaves the others in their places" {
  var lookup = Lookup.new(ways)
  lookup.insert(5, 1)
  lookup.insert(5, 2)
  lookup.remove(5, 1)
  expect lookup.candidate(5, 0) == Candidate { way: 1, body: 2 }
}
