// Runs the collector beside a plain model, in which every string has a Text of its own.

import random

import dedup { Collector, Options, Ref }

// There are few words, so that strings are often equal, or nearly so.
const words: List<Text> = [
  "",
  "a",
  "aa",
  "ab",
  "สวัสดี",
  "สวัสดิ",
  "Kind regards, the team at the agency",
]

// Each u8 picks a site, a word, a field or one of the objects that have been made so far.
type Step =
  | new_string(u8, u8)
  | new_record(u8, u8)
  | set_field(u8, u8, u8?)
  | keep(u8)
  | release(u8)
  | set_text(u8, u8)
  | append(u8, u8)
  | collect
  | deduplicate(u8)

type Value = string(Text) | record(List<Int?>)
type Plain { ref: Ref, value: Value, keeps: Int = 1, is_alive: Bool = true, age: Int = 0 }
type Pair { heap: Collector, options: Options, model: List<Plain> = [], work: Int = 0 }

fn word(pick: u8) -> Text { words[Int(pick) % words.size] }

fn Pair.pick_alive(self, pick: u8) -> Int? {
  alive = List.filled_by(@model.size, index => index).filter(index => @model[index].is_alive)
  if alive.is_empty() { none } else { alive[Int(pick) % alive.size] }
}

fn Pair.add(edit self, ref: Ref, take value: Value) {
  expect @model.all(plain => plain.ref != ref)
  @heap.keep(ref)
  @model.push(Plain { ref, value })
}

fn Pair.apply(edit self, step: Step) {
  match step {
    :new_string(site_pick, pick) => {
      site = @heap.site("site {site_pick % 3}")
      @add(@heap.new_string(site, word(pick)), :string(word(pick)))
    }
    :new_record(first, second) => {
      a = @pick_alive(first) else return
      b = @pick_alive(second) else return
      @add(@heap.new_record([@model[a].ref, @model[b].ref]), :record([a, b]))
    }
    :set_field(pick, field, value_pick) => {
      index = @pick_alive(pick) else return
      value = if value_pick is some(other) { @pick_alive(other) } else { none }
      if @model[index].value is :string(_) { return }
      @heap.set_field(@model[index].ref, field % 2, value.map(other => @model[other].ref))
      if edit @model[index].value is :record(fields) { fields[field % 2] = value }
    }
    :keep(pick) => {
      index = @pick_alive(pick) else return
      @heap.keep(@model[index].ref)
      @model[index].keeps += 1
    }
    :release(pick) => {
      index = @pick_alive(pick) else return
      if @model[index].keeps == 0 { return }
      @heap.release(@model[index].ref)
      @model[index].keeps -= 1
    }
    :set_text(pick, word_pick) => {
      index = @pick_alive(pick) else return
      if @model[index].value is :record(_) { return }
      @heap.set_text(@model[index].ref, word(word_pick))
      @model[index].value = :string(word(word_pick))
      @model[index].age = 0
    }
    :append(pick, word_pick) => {
      index = @pick_alive(pick) else return
      :string(text) = @model[index].value else return
      @heap.append(@model[index].ref, word(word_pick))
      @model[index].value = :string(text + word(word_pick))
      @model[index].age = 0
    }
    :collect => {
      @spend(@heap.collect(), @options.budget)
      @collect_model()
    }
    :deduplicate(budget) => @spend(@heap.deduplicate(budget), budget)
  }
}

fn Pair.spend(edit self, work: Int, budget: Int) {
  expect work <= budget
  @work += work
}

fn Pair.collect_model(edit self) {
  var reached = Set<Int>()
  loop {
    size_before = reached.size
    for index, plain in @model {
      if plain.keeps > 0 { reached.add(index) }
      if reached.has(index) and plain.value is :record(fields) {
        reached.extend(fields.filter_map(field => field))
      }
    }

    if reached.size == size_before { break }
  }

  for index, edit plain in @model {
    plain.is_alive = reached.has(index)
    plain.age += 1
  }
}

fn Pair.expect_same_contents(self) {
  for plain in @model {
    expect @heap.is_alive(plain.ref) == plain.is_alive
    if not plain.is_alive { continue }
    match plain.value {
      :string(text) => expect @heap.text(plain.ref) == text
      :record(fields) => for at, field in fields {
        expect @heap.field(plain.ref, at) == field.map(index => @model[index].ref)
      }
    }
  }
}

// The bodies that the collector counts have to be just those that live strings use.
fn Pair.expect_true_report(self) {
  var strings = List<Ref>(), body_bytes = 0, bytes_saved = 0, old_bodies = 0
  for plain in @model {
    if not plain.is_alive { continue }
    :string(text) = plain.value else continue
    if strings.any(earlier => @heap.shares_body(earlier, plain.ref)) {
      bytes_saved += text.size
    } else {
      body_bytes += text.size
      if plain.age >= @options.min_age { old_bodies += 1 }
    }

    strings.push(plain.ref)
  }

  report = @heap.report()
  expect report.strings == strings.size
  expect report.records == @model.count(plain => plain.is_alive) - strings.size
  expect report.body_bytes == body_bytes and report.bytes_saved == bytes_saved
  expect report.sites.sum(site => site.bytes) == body_bytes + bytes_saved
  expect report.sites.sum(site => site.work) == @work
  expect report.table_entries <= min(old_bodies, @options.table_capacity)
}

// Calls `visit` with each pair of live strings, and whether the spec lets them share a body.
fn Pair.each_two_strings(self, visit: fn(Ref, Ref, Bool)) {
  strings = @model.filter(plain => plain.is_alive and plain.value is :string(_))
  for index, a in strings {
    for b in strings[..index] {
      may_share =
        a.value == b.value and a.value != :string("") and min(a.age, b.age) >= @options.min_age
      visit(a.ref, b.ref, may_share)
    }
  }
}

fn run(steps: [Step], options: Options) -> Pair {
  var pair = Pair { heap: Collector.new(options), options }
  for step in steps {
    pair.apply(step)
    pair.expect_same_contents()
    pair.expect_true_report()
    pair.each_two_strings((a, b, may_share) => expect may_share or not pair.heap.shares_body(a, b))
  }

  pair
}

test "the collector agrees with the model" (steps: List<Step>, age: u8, budget: u8) {
  _ = run(steps, Options { min_age: u16(age % 3) + 1, budget, table_capacity: 8 })
}

fn random_step(edit rng: random.Rng) -> Step {
  (a, b, c) = (u8(rng.below(256)), u8(rng.below(256)), u8(rng.below(256)))
  match rng.below(20) {
    0..=4 => :new_string(a, b)
    5 => :new_record(a, b)
    6 => :set_field(a, b, if c < 64 { none } else { c })
    7 => :keep(a)
    8..=12 => :release(a)
    13 => :set_text(a, b)
    14 => :append(a, b)
    15 => :deduplicate(a % 16)
    else => :collect
  }
}

// Generated lists are too short for strings to grow old, die and have their slots reused.
test "the collector agrees with the model over long runs" {
  var rng = random.new(each(0..8))
  options = Options { min_age: each(1, 3), budget: each(5, 1000), table_capacity: 8 }
  _ = run(List.filled_by(300, _ => random_step(edit rng)), options)
}

test "with room in the table and work to spare, all the strings that may share a body do" {
  var rng = random.new(each(0..8))
  options = Options { min_age: 2, budget: each(0, 5, 1000), table_capacity: 1024 }
  var pair = run(List.filled_by(300, _ => random_step(edit rng)), options)
  pair.heap.deduplicate(1 << 30)
  pair.each_two_strings((a, b, may_share) => expect pair.heap.shares_body(a, b) == may_share)
}
