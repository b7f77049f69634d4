// Checks the report's sites against a ledger of where each string and part was made. There are few
// texts and the table is small, so bodies pass from site to site, are forgotten, and go back to
// chunks.

import random

import dedup { Collector, Options, Ref }

import ./letters { kept_copy, kept_message, kept_string }

const sites: List<Text> = ["edits", "footer", "header"]
const size = 8

// A string, or a message with one part.
type Entry { ref: Ref, site: Text, is_message: Bool }

type Ledger { heap: Collector, entries: List<Entry> = [], newest: List<Ref> = [] }

// A large string puts off the compactions, which would close the gaps that strings have left.
fn Ledger.new(is_heap_large: Bool) -> Ledger {
  var heap = Collector.new(Options { min_age: 2, budget: 0, table_capacity: 8, sample_every: 1 })
  for site in sites { _ = heap.site(site) }
  if is_heap_large { kept_string(edit heap, "attachment", "-".repeat(100_000)) }
  for _ in 0..2 { heap.collect() }
  heap.deduplicate(1 << 30)
  var ledger = Ledger { heap }
  ledger.collect()
  ledger
}

// Each site always has one string that's too young to leave its chunk, so that the gaps there last.
fn Ledger.collect(edit self) {
  for string in @newest { @heap.release(string) }
  @newest = sites.map(site => kept_string(edit @heap, site, "-".repeat(size)))
  @heap.collect()
}

fn Ledger.add(edit self, site: Str, text: Str, is_message: Bool) {
  ref = if is_message {
    kept_message(edit @heap, [(site, text)])
  } else {
    kept_string(edit @heap, site, text)
  }

  @entries.push(Entry { ref, site, is_message })
}

fn Ledger.add_copy(edit self, index: Size) {
  @entries.push(Entry { ..@entries[index], ref: kept_copy(edit @heap, @entries[index].ref) })
}

// The text that replaces a part is at the message's own site.
fn Ledger.set_text(edit self, index: Size, text: Str) {
  @heap.set_text(@entries[index].ref, text)
  if @entries[index].is_message { @entries[index].site = "edits" }
}

fn Ledger.remove(edit self, index: Size) {
  @heap.release(@entries.swap_remove(index).ref)
  @collect()
}

// This has the table forget most of what it lists.
fn Ledger.send_other_mail(edit self, tag: Int) {
  strings = List.filled_by(16, n => kept_string(edit @heap, "other", "{tag} {n}"))
  for _ in 0..2 { @collect() }
  @heap.deduplicate(1 << 30)
  for string in strings { @heap.release(string) }
}

fn Ledger.expect_same_sites(self) {
  for reported in @heap.report().sites.filter(site => sites.has(site.name)) {
    count = 1 + @entries.count(entry => entry.site == reported.name)
    expect (reported.strings, reported.bytes) == (count, count * size)
  }
}

fn run(seed: u64) {
  var rng = random.new(seed)
  var ledger = Ledger.new(is_heap_large: rng.below(4) > 0)
  text_count = 1 + rng.below(4)
  for step in 0..600 {
    site = sites[rng.below(sites.size)]
    text = rng.below(text_count).zero_pad(size)
    index = rng.below(max(ledger.entries.size, 1))
    match if ledger.entries.is_empty() { 0 } else { rng.below(16) } {
      0..=2 => ledger.add(site, text, is_message: rng.below(4) == 0)
      3 | 4 => ledger.add_copy(index)
      5 => ledger.set_text(index, text)
      6..=10 => ledger.remove(index)
      11 | 12 => ledger.collect()
      13 | 14 => ledger.heap.deduplicate(rng.below(100))
      else => ledger.send_other_mail(step)
    }

    ledger.expect_same_sites()
  }
}

test "a string, a part or a copy stays at its site" (seed: u64) { run(seed) }
