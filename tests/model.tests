// Runs the collector beside a plain model, in which every string has a Text of its own.

import random

import dedup { Collector, Options, Ref }

// There are few words, so that strings are often equal, or nearly so.
const words: List<Text> = [
  "",
  "a",
  "aa",
  "ab",
  "สวัสดี",
  "สวัสดิ",
  "Kind regards, the team at the agency",
]

// Each u8 picks a site, a word, a field or one of the objects that have been made so far.
type Step =
  | new_string(u8, u8)
  | new_record(u8, u8)
  | set_field(u8, u8, u8?)
  | keep(u8)
  | release(u8)
  | set_text(u8, u8)
  | append(u8, u8)
  | collect
  | deduplicate(u8)

type Value = string(Text) | record(List<Int?>)

type Plain {
  ref: Ref,
  value: Value,
  site: Size,
  keeps: Int = 1,
  is_alive: Bool = true,
  age: Int = 0,
  round: Int = 0,                 // The round in which it came of age.
  may_be_orphaned: Bool = false,  // Whether the string that first had its body may have gone.
}

type Pair {
  heap: Collector,
  options: Options,
  model: List<Plain> = [],
  work: Int = 0,

  // A round ends whenever there's no work left. These runs are too short for a site to be sampled,
  // so a string is examined before any that comes of age in a later round.
  round: Int = 0,
}

const site_count = 3

fn word(pick: u8) -> Text { words[Int(pick) % words.size] }

fn Pair.pick_alive(self, pick: u8) -> Int? {
  alive = List.filled_by(@model.size, index => index).filter(index => @model[index].is_alive)
  if alive.is_empty() { none } else { alive[Int(pick) % alive.size] }
}

fn Pair.add(edit self, ref: Ref, take value: Value, site: Size = 0) {
  expect @model.all(plain => plain.ref != ref)
  @heap.keep(ref)
  @model.push(Plain { ref, value, site })
}

fn Pair.apply(edit self, step: Step) {
  match step {
    :new_string(site_pick, pick) => {
      site = Int(site_pick) % site_count
      @add(@heap.new_string(@heap.site("{site}"), word(pick)), :string(word(pick)), site)
    }
    :new_record(first, second) => {
      a = @pick_alive(first) else return
      b = @pick_alive(second) else return
      @add(@heap.new_record([@model[a].ref, @model[b].ref]), :record([a, b]))
    }
    :set_field(pick, field, value_pick) => {
      index = @pick_alive(pick) else return
      value = if value_pick is some(other) { @pick_alive(other) } else { none }
      if @model[index].value is :string(_) { return }
      @heap.set_field(@model[index].ref, field % 2, value.map(other => @model[other].ref))
      if edit @model[index].value is :record(fields) { fields[field % 2] = value }
    }
    :keep(pick) => {
      index = @pick_alive(pick) else return
      @heap.keep(@model[index].ref)
      @model[index].keeps += 1
    }
    :release(pick) => {
      index = @pick_alive(pick) else return
      if @model[index].keeps == 0 { return }
      @heap.release(@model[index].ref)
      @model[index].keeps -= 1
    }
    :set_text(pick, word_pick) => {
      index = @pick_alive(pick) else return
      if @model[index].value is :record(_) { return }
      @leave_body(index)
      @heap.set_text(@model[index].ref, word(word_pick))
      @model[index].value = :string(word(word_pick))
      @model[index].age = 0
    }
    :append(pick, word_pick) => {
      index = @pick_alive(pick) else return
      :string(text) = copy @model[index].value else return
      @leave_body(index)
      @heap.append(@model[index].ref, word(word_pick))
      @model[index].value = :string(text + word(word_pick))
      @model[index].age = 0
    }
    :collect => {
      @collect_model()
      @spend(@heap.collect(), @options.budget)
    }
    :deduplicate(budget) => @spend(@heap.deduplicate(budget), budget)
  }
}

fn Pair.spend(edit self, work: Int, budget: Int) {
  expect work <= budget
  @work += work
  if work < budget { @round += 1 }
}

// Returns the live strings that use a string's body, by their positions in the model.
fn Pair.users_with(self, index: Int) -> List<Int> {
  List.filled_by(@model.size, other => other).filter(other => {
    @model[other].is_alive
      and @model[other].value is :string(_)
      and @heap.shares_body(@model[index].ref, @model[other].ref)
  })
}

// Returns those of a body's users that may be the one that isn't counted as saved. That's the first
// to have been examined, or any of them once that one has gone.
fn Pair.possible_payers(self, users: [Int]) -> List<Int> {
  if users.any(user => @model[user].may_be_orphaned) { return copy users }
  users.filter(user => users.all(other => @model[user].round <= @model[other].round))
}

// Call this just before a string is edited or collected.
fn Pair.leave_body(edit self, index: Int) {
  users = @users_with(index)
  if @possible_payers(users).has(index) {
    for user in users { @model[user].may_be_orphaned = true }
  }

  @model[index].may_be_orphaned = false
}

fn Pair.collect_model(edit self) {
  var reached = Set<Int>()
  loop {
    size_before = reached.size
    for index, plain in @model {
      if plain.keeps > 0 { reached.add(index) }
      if reached.has(index) and plain.value is :record(fields) {
        reached.extend(fields.filter_map(field => field))
      }
    }

    if reached.size == size_before { break }
  }

  for index in 0..@model.size {
    is_dying = @model[index].is_alive and not reached.has(index)
    if is_dying and @model[index].value is :string(_) { @leave_body(index) }

    edit plain = @model[index]
    plain.is_alive = reached.has(index)
    plain.age += 1
    if plain.age == @options.min_age { plain.round = @round }
  }
}

fn Pair.expect_same_contents(self) {
  for plain in @model {
    expect @heap.is_alive(plain.ref) == plain.is_alive
    if not plain.is_alive { continue }
    match plain.value {
      :string(text) => expect @heap.text(plain.ref) == text
      :record(fields) => for at, field in fields {
        expect @heap.field(plain.ref, at) == field.map(index => @model[index].ref)
      }
    }
  }
}

// The bodies that the collector counts have to be just those that live strings use.
fn Pair.expect_true_report(self) {
  var strings = List<Ref>(), body_bytes = 0, bytes_saved = 0, old_bodies = 0
  for plain in @model {
    if not plain.is_alive { continue }
    :string(text) = plain.value else continue
    if strings.any(earlier => @heap.shares_body(earlier, plain.ref)) {
      bytes_saved += text.size
    } else {
      body_bytes += text.size
      if plain.age >= @options.min_age { old_bodies += 1 }
    }

    strings.push(plain.ref)
  }

  report = @heap.report()
  expect report.strings == strings.size
  expect report.records == @model.count(plain => plain.is_alive) - strings.size
  expect report.body_bytes == body_bytes and report.bytes_saved == bytes_saved
  expect report.sites.sum(site => site.bytes) == body_bytes + bytes_saved
  expect report.sites.sum(site => site.work) == @work
  expect report.table_entries <= min(old_bodies, @options.table_capacity)
}

// A site saves all its strings' bytes, less the bodies that they pay for. The spec doesn't say
// which of two waiting strings is examined first, so the report has to match one of the ways to
// pay.
fn Pair.expect_true_sites(self) {
  var strings = [0; site_count], bytes = [0; site_count], ways_to_pay = Set.of([[0; site_count]])
  for index, plain in @model {
    if not plain.is_alive { continue }
    :string(text) = plain.value else continue
    strings[plain.site] += 1
    bytes[plain.site] += text.size

    users = @users_with(index)
    if users[0] != index { continue }
    payers = @possible_payers(users)
    ways_to_pay = Set.of(ways_to_pay.keys().flat_map(way => payers.map(payer => {
      var paid = way
      paid[@model[payer].site] += text.size
      paid
    })))
  }

  var paid = [0; site_count]
  for reported in @heap.report().sites {
    site = reported.name.to_int() else panic("each site is named by its number")
    expect reported.strings == strings[site] and reported.bytes == bytes[site]
    paid[site] = reported.bytes - reported.bytes_saved
  }

  expect ways_to_pay.has(paid)
}

// Calls `visit` with each pair of live strings, and whether the spec lets them share a body.
fn Pair.each_two_strings(self, visit: fn(Ref, Ref, Bool)) {
  strings = @model.filter(plain => plain.is_alive and plain.value is :string(_))
  for index, a in strings {
    for b in strings[..index] {
      may_share =
        a.value == b.value and a.value != :string("") and min(a.age, b.age) >= @options.min_age
      visit(a.ref, b.ref, may_share)
    }
  }
}

fn run(steps: [Step], options: Options) -> Pair {
  var pair = Pair { heap: Collector.new(options), options }
  for step in steps {
    pair.apply(step)
    pair.expect_same_contents()
    pair.expect_true_report()
    pair.expect_true_sites()
    pair.each_two_strings((a, b, may_share) => expect may_share or not pair.heap.shares_body(a, b))
  }

  pair
}

test "the collector agrees with the model" (steps: List<Step>, age: u8, budget: u8) {
  set_time_limit(120s)
  _ = run(steps, Options { min_age: u16(age % 3) + 1, budget, table_capacity: 8 })
}

fn random_step(edit rng: random.Rng) -> Step {
  (a, b, c) = (u8(rng.below(256)), u8(rng.below(256)), u8(rng.below(256)))
  match rng.below(20) {
    0..=4 => :new_string(a, b)
    5 => :new_record(a, b)
    6 => :set_field(a, b, if c < 64 { none } else { c })
    7 => :keep(a)
    8..=12 => :release(a)
    13 => :set_text(a, b)
    14 => :append(a, b)
    15 => :deduplicate(a % 16)
    else => :collect
  }
}

// Generated lists are too short for strings to grow old, die and have their slots reused.
test "the collector agrees with the model over long runs" {
  var rng = random.new(each(0..8))
  options = Options { min_age: each(1, 3), budget: each(5, 1000), table_capacity: 8 }
  _ = run(List.filled_by(300, _ => random_step(edit rng)), options)
}

test "with room in the table and work to spare, all the strings that may share a body do" {
  var rng = random.new(each(0..8))
  options = Options { min_age: 2, budget: each(0, 5, 1000), table_capacity: 1024 }
  var pair = run(List.filled_by(300, _ => random_step(edit rng)), options)
  pair.heap.deduplicate(1 << 30)
  pair.each_two_strings((a, b, may_share) => expect pair.heap.shares_body(a, b) == may_share)
}
