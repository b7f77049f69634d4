type Bench { bodies: Bodies = Bodies.new(), matcher: Matcher = Matcher.new(ways) }

fn Bench.add(edit self, bytes: [u8]) -> BodyId {
  body = @bodies.add(bytes)
  @bodies.seal(body)
  body
}

// Lists a body under the hash of other bytes, as a collision would.
fn Bench.add_colliding(edit self, bytes: [u8], with_bytes: [u8]) -> BodyId {
  body = @add(bytes)
  @matcher.lookup.insert(xxh.xxh64(with_bytes), body)
  body
}

fn Bench.search(edit self, body: BodyId, budget: Size) -> Outcome {
  var left = budget
  @matcher.search(@bodies, body, edit left)
}

fn Bench.finish(edit self, body: BodyId, budget: Size) -> Outcome {
  loop {
    outcome = @search(body, budget)
    if outcome is not :paused { return outcome }
  }
}

test "an equal body is found, however the work is cut up" (bytes: List<u8>, a: u8, b: u8) {
  var bench = Bench {}
  first = bench.add(bytes)
  expect bench.finish(first, Int(a) + 1) == :unique
  expect bench.finish(bench.add(bytes), Int(b) + 1) == :equal(first)
}

test "a match costs one reading to hash and one to compare" {
  var bench = Bench {}
  first = bench.add("0123456789")
  expect bench.search(first, 10) == :unique
  second = bench.add("0123456789")
  expect bench.search(second, 19) == :paused
  expect bench.search(second, 0) == :paused
  expect bench.search(second, 1) == :equal(first)
}

test "a body with the same hash isn't taken for equal, wherever it differs" {
  var bench = Bench {}
  wanted = List.filled(40, u8('a'))
  var other = copy wanted
  other[each(0..40)] = 'b'
  _ = bench.add_colliding(other, wanted)
  _ = bench.add_colliding(wanted[..39], wanted)
  _ = bench.add_colliding(concat([wanted, "a"]), wanted)
  budget = each(1, 7, 1000)
  first = bench.add(wanted)
  expect bench.finish(first, budget) == :unique
  expect bench.finish(bench.add(wanted), budget) == :equal(first)
}

test "what matched in a body that has since died doesn't count for the next one" {
  var bench = Bench {}
  dying = bench.add_colliding("aaaabbbb", "aaaabbbb")
  _ = bench.add_colliding("xxxxbbbb", "aaaabbbb")
  wanted = bench.add("aaaabbbb")
  expect bench.search(wanted, 8 + 4) == :paused
  bench.bodies.remove_user(dying)
  if each(false, true) { bench.matcher.forget_dead(bench.bodies) }
  expect bench.finish(wanted, 100) == :unique
}

test "an abandoned search leaves nothing behind for the next one" {
  var bench = Bench {}
  expect bench.finish(bench.add("aaaabbbb"), 100) == :unique
  expect bench.search(bench.add("aaaabbbb"), each(4, 12)) == :paused
  bench.matcher.abandon()
  expect bench.finish(bench.add("xxxxbbbb"), 100) == :unique
}

test "a paused search carries on after a compaction" {
  var bench = Bench {}
  garbage = bench.add("garbage")
  first = bench.add("aaaabbbb")
  second = bench.add("aaaabbbb")
  expect bench.finish(garbage, 100) == :unique and bench.finish(first, 100) == :unique
  expect bench.search(second, 12) == :paused

  bench.bodies.remove_user(garbage)
  new_ids = bench.bodies.compact()
  bench.matcher.renumber_bodies(new_ids)
  expect bench.search(new_ids[second], 4) == :equal(new_ids[first])
  expect bench.matcher.listed(bench.bodies) == 1
}

// What can happen while a search is paused. A u8 picks a body or is a budget.
type Event = search(u8) | kill(u8) | forget_dead | compact

fn two_letters(bits: u8) -> List<u8> { List.filled_by(3, at => 'a' + ((bits >> at) & 1)) }

test "whatever happens during its pauses, a search only matches identical bytes" (
  rivals: [u8; ways],
  wanted_bits: u8,
  events: List<Event>,
) {
  var bench = Bench {}
  wanted = two_letters(wanted_bits)
  var listed = rivals.map(bits => bench.add_colliding(two_letters(bits), wanted))
  var body = bench.add(wanted), outcome = bench.search(body, wanted.size)
  for event in events {
    if outcome is not :paused { break }
    match event {
      :search(budget) => outcome = bench.search(body, budget % 3)
      :kill(pick) => if not listed.is_empty() {
        bench.bodies.remove_user(listed.remove(Int(pick) % listed.size))
      }
      :forget_dead => bench.matcher.forget_dead(bench.bodies)
      :compact => {
        new_ids = bench.bodies.compact()
        bench.matcher.renumber_bodies(new_ids)
        listed = listed.map(id => new_ids[id])
        body = new_ids[body]
      }
    }
  }

  if outcome is :paused { outcome = bench.finish(body, 1) }
  equal = listed.first_where(id => bench.bodies.bytes(id) == wanted)
  expect outcome == if equal is some(id) { :equal(id) } else { :unique }
}
