// Makes the same calls on the collector and on the plain one in plain/, and expects the same
// answers: each text, each refusal, the work, which strings share a body, and the report.

import random

import dedup { Collector, Options, Part, Problem, Ref, Report }

import ../bench/template { Template }
import ./letters { parts_of, whole_text }
import ./plain/collector as plain

// One object, as each of the two collectors knows it.
type Twin { fast: Ref, plain: plain.Ref }

type Twins { fast: Collector, plain: plain.Collector, objects: List<Twin> = [] }

type Answer<T> = given(T) | refused(Problem)

fn answer<T>(call: fn() -> T fails Problem) -> Answer<T> {
  :given(call() catch problem { return :refused(problem) })
}

fn refusal(call: fn() fails Problem) -> Problem? {
  call() catch problem { return problem }
  none
}

fn Twins.new(options: Options) -> Twins {
  Twins { fast: Collector.new(options), plain: plain.Collector.new(options) }
}

fn Twins.new_string(edit self, site: Str, text: Str) -> Twin {
  twin = Twin {
    fast: @fast.new_string(@fast.site(site), text),
    plain: @plain.new_string(@plain.site(site), text),
  }

  @objects.push(twin)
  twin
}

// Each part is a site's name and a text.
fn Twins.new_message(edit self, site: Str, parts: [(Text, Text)]) -> Twin {
  twin = Twin {
    fast: @fast.new_message(
      @fast.site(site),
      parts.map(((name, text)) => Part { site: @fast.site(name), text }),
    ),
    plain: @plain.new_message(
      @plain.site(site),
      parts.map(((name, text)) => (@plain.site(name), text)),
    ),
  }

  @objects.push(twin)
  twin
}

fn Twins.new_record(edit self, fields: [Twin]) -> ignorable Twin? {
  fast = answer(() => @fast.new_record(fields.map(field => field.fast)))
  slow = answer(() => @plain.new_record(fields.map(field => field.plain)))
  @add(fast, slow)
}

fn Twins.new_copy(edit self, original: Twin) -> Twin? {
  fast = answer(() => @fast.new_copy(original.fast))
  slow = answer(() => @plain.new_copy(original.plain))
  @add(fast, slow)
}

fn Twins.add(edit self, fast: Answer<Ref>, slow: Answer<plain.Ref>) -> Twin? {
  match (fast, slow) {
    (:given(a), :given(b)) => @objects.push(Twin { fast: a, plain: b })
    (:refused(a), :refused(b)) if a == b => return none
    else => panic("only one of them refused to make an object")
  }

  @objects.last()
}

fn Twins.keep(edit self, twin: Twin) {
  expect refusal(() => @fast.keep(twin.fast)) == refusal(() => @plain.keep(twin.plain))
}

fn Twins.release(edit self, twin: Twin) {
  expect refusal(() => @fast.release(twin.fast)) == refusal(() => @plain.release(twin.plain))
}

fn Twins.set_field(edit self, record: Twin, index: Int, value: Twin?) {
  expect refusal(() => @fast.set_field(record.fast, index, value?.fast))
    == refusal(() => @plain.set_field(record.plain, index, value?.plain))
}

fn Twins.splice(edit self, twin: Twin, start: Int, end: Int, text: Str) {
  expect refusal(() => @fast.splice(twin.fast, start, end, text))
    == refusal(() => @plain.splice(twin.plain, start, end, text))
}

fn Twins.append(edit self, twin: Twin, text: Str) {
  expect refusal(() => @fast.append(twin.fast, text))
    == refusal(() => @plain.append(twin.plain, text))
}

fn Twins.set_text(edit self, twin: Twin, text: Str) {
  expect refusal(() => @fast.set_text(twin.fast, text))
    == refusal(() => @plain.set_text(twin.plain, text))
}

fn Twins.collect(edit self) {
  expect @fast.collect() == @plain.collect()
  @expect_same_report()
}

// Only the memory that's held may differ, and the plain one holds just what it uses.
fn Twins.expect_same_report(self) {
  report = @fast.report()
  expect report.arena_bytes >= report.body_bytes
  expect Report { ..report, arena_bytes: report.body_bytes } == @plain.report()
}

// Each string is tried against the first that has its text, and the one before it that does.
fn Twins.expect_same_objects(self) {
  var earlier = Map<Text, [Twin; 2]>()
  for twin in @objects {
    expect @fast.is_alive(twin.fast) == @plain.is_alive(twin.plain)
    text = answer(() => copy @fast.text(twin.fast))
    expect text == answer(() => copy @plain.text(twin.plain))
    expect answer(() => @fast.field_count(twin.fast))
      == answer(() => @plain.field_count(twin.plain))
    expect answer(() => parts_of(@fast, twin.fast)) == answer(() => @plain.parts(twin.plain))
    expect answer(() => whole_text(@fast, twin.fast)) == answer(() => @plain.whole_text(twin.plain))
    :given(key) = text else continue
    edit equals = earlier.get_or_insert(key, [twin, twin])
    for other in equals {
      expect @fast.shares_body(twin.fast, other.fast) == @plain.shares_body(twin.plain, other.plain)
    }

    equals[1] = twin
  }
}

// Some sites repeat a few texts, some never repeat, and some repeat texts that only differ in one
// place. A few texts are large.
fn any_text(edit rng: random.Rng, site: Int) -> Text {
  match (site + Int(rng.below(16) == 0)) % 5 {
    0 => "สวัสดี".repeat(rng.below(4))
    1 => "order {rng.below(1 << 30)}"
    2 => "เรียน คุณ {rng.below(1 << rng.below(8))}"
    3 => {
      var text = "-".repeat(120)
      text.insert(rng.below(8) * 15, "+")
      text
    }
    else => "{rng.below(3)}".repeat(1 << rng.below(15))
  }
}

// Most picks are recent, so that they're likely to be alive.
fn Twins.pick(self, edit rng: random.Rng) -> Twin {
  @objects[@objects.size - 1 - rng.below(min(@objects.size, 1 << rng.below(12)))]
}

fn Twins.take_step(edit self, edit rng: random.Rng) {
  twin = @pick(edit rng)
  site = rng.below(5)
  match rng.below(32) {
    0..=3 => @keep(@new_string("site {site}", any_text(edit rng, site)))
    4 => _ = @new_string("site {site}", any_text(edit rng, site))
    5 | 6 => {
      batch = List.filled_by(1 << rng.below(8), _ => {
        @new_string("site {site}", any_text(edit rng, site))
      })

      if @new_record(batch) is some(record) { @keep(record) }
    }
    7..=9 => @new_record(List.filled_by(rng.below(4), _ => @pick(edit rng)))
    10..=13 => @set_field(twin, rng.below(3), if site == 0 { none } else { @pick(edit rng) })
    14 | 15 => @keep(twin)
    16..=21 => @release(twin)
    22 => @splice(twin, rng.below(4) * 3, rng.below(16), any_text(edit rng, site))
    23 => @append(twin, any_text(edit rng, site))
    24 | 25 => @set_text(twin, any_text(edit rng, site))
    26 | 27 => {
      budget = rng.below(1 << rng.below(14))
      expect @fast.deduplicate(budget) == @plain.deduplicate(budget)
    }
    28 => @expect_same_report()
    else => @collect()
  }
}

// Makes a message, or reads or edits a range of an object. Half of the range's ends are between two
// parts, or near there.
fn Twins.take_message_step(edit self, edit rng: random.Rng) {
  if rng.below(3) == 0 {
    sites = List.filled_by(rng.below(1 << rng.below(7)), _ => rng.below(5))
    parts = sites.map(site => ("site {site}", any_text(edit rng, site)))
    message = @new_message("site {rng.below(5)}", parts)
    if rng.below(4) > 0 { @keep(message) }
    return
  }

  twin = @pick(edit rng)
  parts = @plain.parts(twin.plain) catch _ { List<Text>() }
  ends = List.filled_by(2, _ => {
    parts[..rng.below(parts.size + 1)].sum(text => text.size) + rng.below(2) * (rng.below(8) - 1)
  })

  (start, end) = (ends[0], if rng.below(4) == 0 { ends[0] } else { max(ends[0], ends[1]) })
  var buffer = ""
  read = answer(() => {
    @fast.read_range(twin.fast, start, end, edit buffer)
    copy buffer
  })

  expect read == answer(() => @plain.range(twin.plain, start, end))
  @splice(twin, start, end, any_text(edit rng, rng.below(5)))
}

// Makes a few copies of an object, which may be of any age, and sometimes lets the original go.
fn Twins.take_copy_step(edit self, edit rng: random.Rng) {
  original = @pick(edit rng)
  for _ in 0..1 << rng.below(3) {
    if @new_copy(original) is some(copied) and rng.below(4) > 0 { @keep(copied) }
  }

  if rng.below(3) == 0 { @release(original) }
}

fn compare_run(seed: u64, has_messages: Bool = false, has_copies: Bool = false) {
  var rng = random.new(seed)
  var twins = Twins.new(Options {
    min_age: u16(1 + rng.below(3)),
    budget: rng.below(1 << (6 + rng.below(16))),
    table_capacity: 8 + rng.below(1 << rng.below(10)),
    sample_every: u32(1 + rng.below(8)),
  })

  _ = twins.new_string("site 0", "")
  for _ in 0..3 {
    for _ in 0..250 {
      if has_copies and rng.below(4) == 0 {
        twins.take_copy_step(edit rng)
      } else if has_messages and rng.below(3) == 0 {
        twins.take_message_step(edit rng)
      } else {
        twins.take_step(edit rng)
      }
    }

    twins.expect_same_objects()

    // Freeing a good part of the heap leaves holes, and slots for the next round.
    for twin in copy twins.objects {
      if rng.below(2) == 0 { twins.release(twin) }
    }
  }

  twins.collect()
  twins.expect_same_objects()
}

test "generated calls get the same answers" (seed: u64) { compare_run(seed) }

test "some fixed runs get the same answers" { compare_run(u64(each(0..12))) }

test "generated calls with messages get the same answers" (seed: u64) {
  set_time_limit(120s)
  compare_run(seed, has_messages: true)
}

test "generated calls with copies get the same answers" (seed: u64, has_messages: Bool) {
  set_time_limit(120s)
  compare_run(seed, has_messages, has_copies: true)
}

// There are few texts and the table is small, so a body is often forgotten, repacked, matched or
// freed while its copies are waiting.
test "copies that outlast their table entries get the same answers" (seed: u64) {
  set_time_limit(120s)
  var rng = random.new(seed)
  var twins = Twins.new(Options {
    min_age: u16(1 + rng.below(3)),
    budget: rng.below(1 << (6 + rng.below(8))),
    table_capacity: 8,
    sample_every: 2,
  })

  var kept = List<Twin>()
  for _ in 0..1000 {
    match if kept.is_empty() { 0 } else { rng.below(12) } {
      0..=2 => {
        kept.push(twins.new_string("site {rng.below(3)}", rng.below(24).zero_pad(20)))
        twins.keep(kept[kept.size - 1])
      }
      3..=5 => {
        kept.push(try twins.new_copy(kept[rng.below(kept.size)]))
        twins.keep(kept[kept.size - 1])
      }
      6..=9 => twins.release(kept.swap_remove(rng.below(kept.size)))
      10 => twins.append(kept[rng.below(kept.size)], "")
      else => twins.collect()
    }
  }

  twins.expect_same_objects()
}

// The removed parts' entries are met in the queues before any collection, and their slots are taken
// by new parts and strings.
test "a long queue whose parts are cut and covered gets the same answers" {
  var rng = random.new(each(0..4))
  var twins = Twins.new(Options { min_age: each(1, 2), budget: each(0, 300), sample_every: 4 })
  messages = List.filled_by(400, _ => {
    twins.new_message("site 0", [
      ("site 1", "token {rng.below(1 << 30)}"),
      ("site 2", rng.below(3).zero_pad(40)),
      ("site 1", "token {rng.below(1 << 30)}"),
    ])
  })

  for message in messages { twins.keep(message) }
  for round in 0..100 {
    for _ in 0..6 {
      start = rng.below(30)
      text = rng.below(3).zero_pad(40)
      twins.splice(messages[rng.below(messages.size)], start, start + rng.below(50), text)
      if rng.below(3) == 0 { twins.keep(twins.new_string("site {rng.below(3)}", text)) }
      budget = if round % 25 == 24 { 3000 } else { rng.below(100) }
      expect twins.fast.deduplicate(budget) == twins.plain.deduplicate(budget)
    }

    twins.collect()
  }

  twins.expect_same_objects()
}

// A guess only looks at a string's ends, so these all look the same to it.
test "long runs of duplicates that differ in the middle get the same answers" {
  var rng = random.new(1)
  options = Options { min_age: 1, budget: each(0, 77_777, 1 << 30), table_capacity: each(8, 64) }
  var twins = Twins.new(options), middle = 0
  for _ in 0..3 {
    for _ in 0..1000 {
      if rng.below(20) == 0 { middle = rng.below(12) }
      twins.keep(
        twins.new_string("site {rng.below(2)}", "{"a".repeat(99)}{middle}{"z".repeat(99)}")
      )
    }

    twins.collect()
    for _ in 0..40 { twins.append(twins.pick(edit rng), "") }
    expect twins.fast.deduplicate(200_000) == twins.plain.deduplicate(200_000)
    twins.expect_same_objects()
  }
}

// A unique string uses up much of its site's turn, which then ends among the guessed strings.
test "sites that take turns with a mix of duplicates and unique strings get the same answers" {
  var rng = random.new(2)
  var twins = Twins.new(Options { min_age: 1, budget: each(300_000, 1 << 30), table_capacity: 32 })
  for _ in 0..3 {
    for n in 0..2000 {
      number = if rng.below(12) == 0 { rng.below(1 << 30) } else { rng.below(4) }
      twins.keep(twins.new_string("site {n % 3}", number.zero_pad(300)))
    }

    twins.collect()
  }

  twins.expect_same_objects()
}

// Each collection withdraws too few strings for a purge, so their entries are met in the queues,
// often when their slots have been queued again.
test "a long queue whose strings are edited and replaced gets the same answers" {
  var rng = random.new(each(0..4))
  var twins = Twins.new(Options { min_age: each(1, 2), budget: each(0, 300), sample_every: 4 })

  // This site uses up its trial, so that it passes over strings.
  for n in 0..300 { twins.keep(twins.new_string("site 1", "token {n}")) }
  for _ in 0..2 { twins.collect() }
  expect twins.fast.deduplicate(30_000) == twins.plain.deduplicate(30_000)

  for n in 0..1500 {
    twins.keep(twins.new_string("site {n % 3}", any_text(edit rng, n % 3)))
  }

  for round in 0..150 {
    for _ in 0..4 {
      (twin, site) = (twins.objects[rng.below(twins.objects.size)], rng.below(3))
      if rng.below(2) == 0 {
        twins.set_text(twin, any_text(edit rng, site))
      } else {
        twins.release(twin)
        twins.keep(twins.new_string("site {site}", any_text(edit rng, site)))
      }
    }

    twins.collect()
    budget = if round % 50 == 49 { 30_000 } else { rng.below(50) }
    expect twins.fast.deduplicate(budget) == twins.plain.deduplicate(budget)
  }

  twins.expect_same_objects()
}

test "small mailings get the same answers" {
  set_time_limit(120s)
  template = Template.new()
  var twins = Twins.new(Options { table_capacity: 256, budget: each(100_000, 32 << 20) })
  var rng = random.new(0)
  for mailing in 0..2 {
    var emails = List<Twin>()
    for order in mailing * 1500..(mailing + 1) * 1500 {
      texts = template.fill_in(order)
      email = try twins.new_record([
        twins.new_string("greeting", texts.greeting),
        twins.new_string("subject", texts.subject),
        twins.new_string("footer", texts.footer),
        twins.new_string("order line", texts.order_line),
        twins.new_string("link", texts.link),
      ])

      twins.keep(email)
      emails.push(email)
      if order % 10 == 0 { twins.append(twins.pick(edit rng), " ป.ล.") }
      if order % 100 == 99 { twins.collect() }
    }

    twins.expect_same_objects()
    for index, email in emails {
      twins.release(email)
      if index % 100 == 99 { twins.collect() }
    }
  }
}
