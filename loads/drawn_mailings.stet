// Sends many mailings of a kind that's drawn from its argument, each at a site of its own, and
// checks that each adds no more to the peak memory than its site and the strings that it leaves.

import random

import dedup { Collector, Options, Part, Ref }

import ../test/support/checks { usage }

// The first mailings make the slots and the bodies that the rest reuse.
const warm_up = 50
const measured = 500

const bytes_per_site = 1000
const allocator_slack = 1_000_000

// A large heap is on pages of 2 MB, and where they fall differs from one run to the next.
const huge_page_slack = 4 * (2 << 20)

// What's done to the strings before they're released. Those that are covered are messages' parts.
type Edit = untouched | appended | covered

// Which one string is never released.
type Survivor = no_string | first | middle | last

data Kind {
  count: Size,
  size: Size,
  batch_size: Size,
  duplicates_in_8: Size,
  budget: Size,
  change: Edit,
  survivor: Survivor,
  bystanders: Size,  // These are at another site, and are nearly all waiting.
}

fn Kind.drawn(edit rng: random.Rng) -> Kind {
  size = [16, 32, 64, 4096][rng.below(4)]
  Kind {
    count: (1 + rng.below(4)) * (65_536 / size) + 1,  // The last string starts a chunk.
    size,
    batch_size: 10 << rng.below(10),
    duplicates_in_8: [0, 0, 4, 8][rng.below(4)],
    budget: [0, 1000, 32 << 20, 32 << 20][rng.below(4)],
    change: Edit.all[rng.below(Edit.all.size)],
    survivor: Survivor.all[rng.below(Survivor.all.size)],
    bystanders: [0, 1_000_000][rng.below(2)],
  }
}

fn Kind.send(self, edit heap: Collector, mailing: Int) {
  site = heap.site("mailing {mailing}")
  var emails = List<Ref>()
  for n in 0..@count {
    text = (if n % 8 < @duplicates_in_8 { 0 } else { mailing * @count + n }).zero_pad(@size)
    emails.push(
      if @change is :covered {
        heap.new_message(site, [Part { site, text }])
      } else {
        heap.new_string(site, text)
      }
    )

    heap.keep(emails[n])
    if (n + 1) % @batch_size == 0 { heap.collect() }
  }

  for _ in 0..3 { heap.collect() }
  match @survivor {
    :no_string => {}
    :first => emails.swap_remove(0)
    :middle => emails.swap_remove(@count / 2)
    :last => emails.swap_remove(@count - 1)
  }

  for email in emails {
    match @change {
      :untouched => {}
      :appended => heap.append(email, "!")
      :covered => heap.set_text(email, "")
    }

    heap.release(email)
  }

  heap.collect()
}

fn main() -> u8 {
  seed = (if Env.args() is [arg] { arg.to_u64() } else { none }) else {
    Log.line("usage: drawn_mailings SEED")
    return 2
  }

  var rng = random.new(seed)
  kind = Kind.drawn(edit rng)
  var heap = Collector.new(Options { budget: kind.budget, table_capacity: 256 })
  for n in 0..kind.bystanders {
    heap.keep(heap.new_string(heap.site("bystander"), "#{n}"))
    if n % 10_000 == 0 { heap.collect() }
  }

  // A short budget would go on passing them over, and their own site's list would grow meanwhile.
  if kind.budget > 0 { heap.deduplicate(1 << 30) }

  for mailing in 0..warm_up { kind.send(edit heap, mailing) }
  before = usage().peak_bytes
  for mailing in warm_up..warm_up + measured { kind.send(edit heap, mailing) }
  growth = usage().peak_bytes - before

  // A string may have room to grow, and the notes allow some gaps between strings.
  report = heap.report()
  left = if kind.survivor is :no_string { 0 } else { 2 * kind.size }
  gaps = max(report.body_bytes / 7, report.strings)
  slack = allocator_slack + Int(kind.bystanders > 0) * huge_page_slack
  allowed = measured * (bytes_per_site + left) + gaps + slack
  if growth <= allowed { return 0 }
  Console.print("{kind}: the peak grew by {growth} bytes, against {allowed}")
  1
}
