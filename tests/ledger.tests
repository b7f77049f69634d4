// Checks the report's sites against a ledger of where each string and part was made, and checks
// whose saving each call changes. There are few texts and the table is small, so bodies pass from
// site to site, are forgotten, and go back to chunks.

import random

import dedup { Collector, Options, Ref, Report }

import ./letters { kept_copy, kept_message, kept_string }

const sites: List<Text> = ["edits", "footer", "header"]
const size = 8

// A string, or a message with one part.
type Entry { ref: Ref, site: Text, text: Text, is_message: Bool }

type Ledger { heap: Collector, entries: List<Entry> = [], newest: List<Ref> = [] }

// A large string puts off the compactions, which would close the gaps that strings have left.
fn Ledger.new(is_heap_large: Bool) -> Ledger {
  var heap = Collector.new(Options { min_age: 2, budget: 0, table_capacity: 8, sample_every: 1 })
  for site in sites { _ = heap.site(site) }
  if is_heap_large { kept_string(edit heap, "attachment", "-".repeat(100_000)) }
  for _ in 0..2 { heap.collect() }
  heap.deduplicate(1 << 30)
  var ledger = Ledger { heap }
  ledger.collect()
  ledger
}

// Each site always has one string that's too young to leave its chunk, so that the gaps there last.
fn Ledger.collect(edit self) {
  for string in @newest { @heap.release(string) }
  @newest = sites.map(site => kept_string(edit @heap, site, "-".repeat(size)))
  @heap.collect()
}

fn Ledger.add(edit self, site: Str, text: Str, is_message: Bool) {
  before = @heap.report()
  ref = if is_message {
    kept_message(edit @heap, [(site, text)])
  } else {
    kept_string(edit @heap, site, text)
  }

  @entries.push(Entry { ref, site, text, is_message })
  expect changes(before, @heap.report()) == ([], [])
}

fn Ledger.add_copy(edit self, index: Size) {
  before = @heap.report()
  @entries.push(Entry { ..@entries[index], ref: kept_copy(edit @heap, @entries[index].ref) })
  expect changes(before, @heap.report()) == ([@entries[index].site], [])
}

// The text that replaces a part is at the message's own site.
fn Ledger.set_text(edit self, index: Size, text: Str) {
  before = @heap.report()
  @heap.set_text(@entries[index].ref, text)
  @expect_one_less(before, @entries[index].text)
  @entries[index].text = text
  if @entries[index].is_message { @entries[index].site = "edits" }
}

fn Ledger.remove(edit self, index: Size) {
  before = @heap.report()
  @heap.release(@entries[index].ref)
  @collect()
  @expect_one_less(before, @entries[index].text)
  @entries.swap_remove(index)
}

// Returns the sites whose savings have grown by a string's size, and those whose have shrunk by it.
fn changes(before: Report, after: Report) -> (List<Text>, List<Text>) {
  var grown = List<Text>(), shrunk = List<Text>()
  for now in after.sites {
    was = before.sites.first_where(site => site.name == now.name)?.bytes_saved else 0
    expect [-size, 0, size].has(now.bytes_saved - was)
    if now.bytes_saved > was { grown.push(now.name) }
    if now.bytes_saved < was { shrunk.push(now.name) }
  }

  (grown, shrunk)
}

// A string has left its body. If that was shared, just one of those with its text stops saving.
fn Ledger.expect_one_less(self, before: Report, text: Str) {
  (grown, shrunk) = changes(before, @heap.report())
  expect grown.is_empty() and shrunk.size <= 1
  expect shrunk.all(site => @entries.any(entry => entry.site == site and entry.text == text))
}

// It spends 1 at a time, so at most one string moves, and that's at the site that had the work.
fn Ledger.deduplicate(edit self, budget: Size) {
  var after = @heap.report()
  for _ in 0..budget {
    if @heap.deduplicate(1) == 0 { return }
    before = replace(edit after, @heap.report())
    (grown, shrunk) = changes(before, after)
    worker = after.sites
      .filter(now => before.sites.any(was => was.name == now.name and was.work < now.work))
      .map(site => site.name)

    if after.body_bytes < before.body_bytes {
      expect (grown, shrunk) == (worker, [])  // It gave up a body that it alone used.
    } else if not grown.is_empty() or not shrunk.is_empty() {
      // It was paying for a body that others still use.
      expect grown == worker and shrunk.size == 1
    }
  }
}

fn Ledger.age(edit self) {
  before = @heap.report()
  @collect()
  expect changes(before, @heap.report()) == ([], [])
}

// This has the table forget most of what it lists.
fn Ledger.send_other_mail(edit self, tag: Int) {
  strings = List.filled_by(16, n => kept_string(edit @heap, "other", "{tag} {n}"))
  for _ in 0..2 { @age() }
  @deduplicate(1 << 30)
  for string in strings { @heap.release(string) }
}

fn Ledger.expect_same_sites(self) {
  for reported in @heap.report().sites.filter(site => sites.has(site.name)) {
    count = 1 + @entries.count(entry => entry.site == reported.name)
    expect (reported.strings, reported.bytes) == (count, count * size)
  }
}

fn run(seed: u64) {
  var rng = random.new(seed)
  var ledger = Ledger.new(is_heap_large: rng.below(4) > 0)
  text_count = 1 + rng.below(4)
  for step in 0..600 {
    site = sites[rng.below(sites.size)]
    text = rng.below(text_count).zero_pad(size)
    index = rng.below(max(ledger.entries.size, 1))
    match if ledger.entries.is_empty() { 0 } else { rng.below(16) } {
      0..=2 => ledger.add(site, text, is_message: rng.below(4) == 0)
      3 | 4 => ledger.add_copy(index)
      5 => ledger.set_text(index, text)
      6..=10 => ledger.remove(index)
      11 | 12 => ledger.age()
      13 | 14 => ledger.deduplicate(rng.below(100))
      else => ledger.send_other_mail(step)
    }

    ledger.expect_same_sites()
  }
}

test "each string stays at its site, and each saving with its string" (seed: u64) { run(seed) }
