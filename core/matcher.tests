type Bench { bodies: Bodies = Bodies.new(), matcher: Matcher = Matcher.new(ways) }

fn Bench.add(edit self, text: Str) -> BodyId { @add_with_hash(text, xxh.xxh64(text)) }

fn Bench.add_with_hash(edit self, text: Str, hash: u64) -> BodyId {
  @bodies.seal(@bodies.add(0, text), hash, string: 0)
}

// Lists a body under the hash of another text, as a collision would.
fn Bench.add_colliding(edit self, text: Str, with_text: Str) -> BodyId {
  body = @add_with_hash(text, xxh.xxh64(with_text))
  @matcher.list(xxh.xxh64(with_text), body)
  body
}

type Found = equal(BodyId) | unique | paused

// Lists the body if it's unique.
fn Bench.search(edit self, body: BodyId, budget: Size) -> Found {
  var left = budget
  match @matcher.search(@bodies, Unread.of(@bodies.bytes(:own(body))), edit left) {
    :equal(other) => :equal(other)
    :paused => :paused
    :unique(hash) => {
      @matcher.list(hash, body)
      :unique
    }
  }
}

fn Bench.finish(edit self, body: BodyId, budget: Size) -> Found {
  loop {
    outcome = @search(body, budget)
    if outcome is not :paused { return outcome }
  }
}

test "an equal body is found, however the work is cut up" (text: Text, a: u8, b: u8) {
  var bench = Bench {}
  first = bench.add(text)
  expect bench.finish(first, Int(a) + 1) == :unique
  expect bench.finish(bench.add(text), Int(b) + 1) == :equal(first)
}

test "a match costs one reading to hash and one to compare" {
  var bench = Bench {}
  first = bench.add("0123456789")
  expect bench.search(first, 10) == :unique
  second = bench.add("0123456789")
  expect bench.search(second, 19) == :paused
  expect bench.search(second, 0) == :paused
  expect bench.search(second, 1) == :equal(first)
}

test "a body with the same hash isn't taken for equal, wherever it differs" {
  var bench = Bench {}
  wanted = "a".repeat(40)
  var other = copy wanted
  at = each(0..40)
  other.replace_range(at, at + 1, "b")
  _ = bench.add_colliding(other, wanted)
  _ = bench.add_colliding(wanted[..39], wanted)
  _ = bench.add_colliding(wanted + "a", wanted)
  budget = each(1, 7, 1000)
  first = bench.add(wanted)
  expect bench.finish(first, budget) == :unique
  expect bench.finish(bench.add(wanted), budget) == :equal(first)
}

test "what matched in a body that has since died doesn't count for the next one" {
  var bench = Bench {}
  dying = bench.add_colliding("aaaabbbb", "aaaabbbb")
  _ = bench.add_colliding("xxxxbbbb", "aaaabbbb")
  wanted = bench.add("aaaabbbb")
  expect bench.search(wanted, 8 + 4) == :paused
  bench.bodies.remove(:own(dying))
  if each(false, true) { bench.matcher.forget_dead(edit bench.bodies) }
  expect bench.finish(wanted, 100) == :unique
}

test "an abandoned search leaves nothing behind for the next one" {
  var bench = Bench {}
  expect bench.finish(bench.add("aaaabbbb"), 100) == :unique
  expect bench.search(bench.add("aaaabbbb"), each(4, 12)) == :paused
  bench.matcher.abandon()
  expect bench.finish(bench.add("xxxxbbbb"), 100) == :unique
}

test "a paused search carries on after a dead body's id is reused" {
  var bench = Bench {}
  garbage = bench.add("garbage")
  first = bench.add("aaaabbbb")
  second = bench.add("aaaabbbb")
  expect bench.finish(garbage, 100) == :unique and bench.finish(first, 100) == :unique
  expect bench.search(second, 12) == :paused

  bench.bodies.remove(:own(garbage))
  bench.matcher.forget_dead(edit bench.bodies)
  expect bench.add("newcomer") == garbage
  expect bench.search(second, 4) == :equal(first)
  expect bench.matcher.listed(bench.bodies) == 1
}

test "a guess is only confirmed if a search would have matched it first" {
  var bench = Bench {}
  unlisted = bench.add("aaaabbbb")
  expect not bench.matcher.confirm(bench.bodies, Unread.of("aaaabbbb"), unlisted)

  rival = bench.add_colliding("aaaaxxxx", "aaaabbbb")
  listed = bench.add_colliding("aaaabbbb", "aaaabbbb")
  for guess in [unlisted, rival, listed] {
    expect not bench.matcher.confirm(bench.bodies, Unread.of("aaaabbbb"), guess)
  }

  bench.bodies.remove(:own(rival))
  bench.matcher.forget_dead(edit bench.bodies)
  expect bench.matcher.confirm(bench.bodies, Unread.of("aaaabbbb"), listed)

  bench.bodies.remove(:own(listed))
  expect not bench.matcher.confirm(bench.bodies, Unread.of(""), listed)
}

// What can happen while a search is paused. A u8 picks a body or is a budget.
type Event = search(u8) | kill(u8) | forget_dead | add(u8)

fn two_letters(bits: u8) -> Text { (bits % 8).to_radix(2, 3) }

test "whatever happens during its pauses, a search only matches identical bytes" (
  rivals: [u8; ways],
  wanted_bits: u8,
  events: List<Event>,
) {
  var bench = Bench {}
  wanted = two_letters(wanted_bits)
  var listed = rivals.map(bits => bench.add_colliding(two_letters(bits), wanted))
  body = bench.add(wanted)
  var outcome = bench.search(body, wanted.size)
  for event in events {
    if outcome is not :paused { break }
    match event {
      :search(budget) => outcome = bench.search(body, budget % 3)
      :kill(pick) => if not listed.is_empty() {
        bench.bodies.remove(:own(listed.remove(Int(pick) % listed.size)))
      }
      :forget_dead => bench.matcher.forget_dead(edit bench.bodies)
      :add(bits) => _ = bench.add(two_letters(bits))  // This may reuse a dead body's id.
    }
  }

  if outcome is :paused { outcome = bench.finish(body, 1) }
  equal = listed.first_where(id => bench.bodies.text(:own(id)) == wanted)
  expect outcome == if equal is some(id) { :equal(id) } else { :unique }
}
