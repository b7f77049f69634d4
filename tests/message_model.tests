// Runs messages beside a model that has no slots, queues or bodies. The budget and the table are
// ample, so the parts' ages alone say what each collection costs and saves.

import random

import dedup { Collector, Options, Part, Ref, Report }

import ./letters { parts_of, whole_text }

const words: List<Text> = ["", "a", "ab", "abab", "มา", "มาก", "Kind regards"]
const site_count = 3

// Each u8 picks a site, a word, a character's position or a live object.
type Step =
  | new_string(u8, u8)
  | new_message(u8, List<(u8, u8)>)
  | splice(u8, u8, u8, u8)
  | append(u8, u8)
  | set_text(u8, u8)
  | release(u8)
  | collect

// A part, or all of a plain string.
type Piece { site: Int, text: Text, age: Int = 0 }

type Plain { ref: Ref, is_message: Bool, site: Int, pieces: List<Piece>, is_kept: Bool = true }

type Pair { heap: Collector, min_age: Int, model: List<Plain> = [] }

fn piece_of(site: u8, word: u8) -> Piece {
  Piece { site: Int(site) % site_count, text: words[Int(word) % words.size] }
}

fn Plain.text(self) -> Text { @pieces.map(piece => piece.text).join("") }

fn Plain.position(self, pick: u8) -> Int {
  characters = @text().char_list()
  characters[..Int(pick) % (characters.size + 1)].sum(character => character.utf8_size())
}

fn Plain.splice(edit self, start: Int, end: Int, text: Str) {
  if not @is_message {
    @pieces = [Piece { site: @site, text: "{@text()[..start]}{text}{@text()[end..]}" }]
    return
  }

  var before = List<Piece>(), after = List<Piece>(), at = 0
  for piece in @pieces {
    next = at + piece.text.size
    if next <= start { before.push(piece) }
    if at >= end { after.push(piece) }
    if at < start < next {
      before.push(Piece { site: piece.site, text: piece.text[..start - at] })
    }

    if at < end < next {
      after.push(Piece { site: piece.site, text: piece.text[end - at..] })
    }

    at = next
  }

  if text != "" { before.push(Piece { site: @site, text }) }
  @pieces = before + after
}

fn Pair.add(edit self, take plain: Plain) {
  @heap.keep(plain.ref)
  @model.push(plain)
}

fn Pair.apply(edit self, step: Step) {
  match step {
    :new_string(site, word) => {
      piece = piece_of(site, word)
      ref = @heap.new_string(@heap.site("{piece.site}"), piece.text)
      @add(Plain { ref, is_message: false, site: piece.site, pieces: [piece] })
    }
    :new_message(pick, picks) => {
      site = Int(pick) % site_count
      pieces = picks.map(((at, word)) => piece_of(at, word))
      parts = pieces.map(piece => Part { site: @heap.site("{piece.site}"), text: piece.text })
      ref = @heap.new_message(@heap.site("{site}"), parts)
      @add(Plain { ref, is_message: true, site, pieces: pieces.filter(piece => piece.text != "") })
    }
    :collect => @collect()
    :splice(pick, _, _, _) | :append(pick, _) | :set_text(pick, _) | :release(pick) => {
      if not @model.is_empty() {
        change(edit @heap, edit @model[Int(pick) % @model.size], step)
      }
    }
  }
}

fn change(edit heap: Collector, edit plain: Plain, step: Step) {
  size = plain.text().size
  match step {
    :splice(_, first, second, word) => {
      (a, b) = (plain.position(first), plain.position(second))
      heap.splice(plain.ref, min(a, b), max(a, b), piece_of(0, word).text)
      plain.splice(min(a, b), max(a, b), piece_of(0, word).text)
    }
    :append(_, word) => {
      heap.append(plain.ref, piece_of(0, word).text)
      plain.splice(size, size, piece_of(0, word).text)
    }
    :set_text(_, word) => {
      heap.set_text(plain.ref, piece_of(0, word).text)
      plain.splice(0, size, piece_of(0, word).text)
    }
    else => if replace(edit plain.is_kept, false) { heap.release(plain.ref) }
  }
}

fn Pair.pieces(self) -> List<Piece> { @model.flat_map(plain => plain.pieces) }

// Of the pieces with one text that are at least that old, all but one give up their bytes.
fn Pair.saved_from(self, age: Int) -> Int {
  texts = @pieces().filter(piece => piece.age >= age).map(piece => piece.text)
  texts.sum(text => text.size) - Set.of(texts).keys().sum(text => text.size)
}

fn Pair.collect(edit self) {
  work = @heap.collect()
  for plain in @model { expect @heap.is_alive(plain.ref) == plain.is_kept }
  @model.retain(plain => plain.is_kept)
  for edit plain in @model {
    for edit piece in plain.pieces { piece.age += 1 }
  }

  // Each that comes of age is taken from a queue and hashed, and a duplicate is compared too.
  examined = @pieces().filter(piece => piece.age == @min_age and piece.text != "")
  compared = @saved_from(@min_age) - @saved_from(@min_age + 1)
  expect work == examined.sum(piece => 1 + piece.text.size) + compared
}

fn Pair.expect_same(self) {
  for plain in @model {
    expect whole_text(@heap, plain.ref) == plain.text()
    expect @heap.size(plain.ref) == plain.text().size
    if plain.is_message {
      expect parts_of(@heap, plain.ref) == plain.pieces.map(piece => piece.text)
    }
  }

  (report, pieces) = (@heap.report(), @pieces())
  expect report.messages == @model.count(plain => plain.is_message) and report.records == 0
  expect report.strings == pieces.size and report.bytes_saved == @saved_from(@min_age)
  expect report.body_bytes == pieces.sum(piece => piece.text.size) - report.bytes_saved
  for site in report.sites {
    own = pieces.filter(piece => "{piece.site}" == site.name)
    expect site.strings == own.size and site.bytes == own.sum(piece => piece.text.size)
  }
}

fn run(steps: [Step], min_age: u16) {
  var pair = Pair { heap: Collector.new(Options { min_age, sample_every: 1 }), min_age }
  for step in steps {
    pair.apply(step)
    pair.expect_same()
  }
}

test "messages agree with the model" (steps: List<Step>, age: u8) { run(steps, u16(age % 3) + 1) }

test "messages agree with the model over long runs" {
  var rng = random.new(each(0..12))
  steps = List.filled_by(300, _ => {
    (a, b, c, d) = (u8(rng.below(256)), u8(rng.below(256)), u8(rng.below(256)), u8(rng.below(256)))
    match rng.below(16) {
      0 => Step.new_string(a, b)
      1..=3 => :new_message(a, List.filled_by(b % 6, _ => (u8(rng.below(3)), u8(rng.below(256)))))
      4..=7 => :splice(a, b, c, d)
      8 => :append(a, b)
      9 => :set_text(a, b)
      10..=12 => :release(a)
      else => :collect
    }
  })

  run(steps, min_age: each(1, 3))
}

// This covers short budgets, small tables and sampling, which the model leaves out.
fn compare_with_records(seed: u64) {
  var rng = random.new(seed)
  options = Options {
    min_age: u16(1 + rng.below(3)),
    budget: rng.below(1 << (6 + rng.below(10))),
    table_capacity: 8 + rng.below(64),
    sample_every: u32(1 + rng.below(8)),
  }

  var messages = Collector.new(options), records = Collector.new(options), kept = List<(Ref, Ref)>()
  for _ in 0..12 {
    for _ in 0..rng.below(100) {
      texts = [4, 100, 1 << 30].map(choices => rng.below(choices).zero_pad(40))
      parts = List.filled_by(3, n => Part { site: messages.site("{n}"), text: texts[n] })
      (message, record) = (messages.new_message(parts[0].site, parts), records.new_empty_record(3))
      for n, text in texts {
        records.set_field(record, n, records.new_string(records.site("{n}"), text))
      }

      messages.keep(message)
      records.keep(record)
      kept.push((message, record))
    }

    for _ in 0..rng.below(kept.size / 3 + 1) {
      (message, record) = kept.swap_remove(rng.below(kept.size))
      messages.release(message)
      records.release(record)
    }

    expect messages.collect() == records.collect()
    expect messages.report() == Report { ..records.report(), records: 0, messages: kept.size }
  }
}

test "parts get the same work and the same report as strings in records" (seed: u64) {
  compare_with_records(seed)
}

// In this run, the order that bodies are freed in decides when a string is repacked.
test "parts leave the same gaps as strings in records" { compare_with_records(113) }
