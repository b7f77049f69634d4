// Checks that what a text goes on costing doesn't depend on how it was edited. Its arguments
// name one load.

import random

import dedup { Collector, Options, Part, Ref }

import ../test/support/checks { usage }

const text_bytes = 20_000_000
const allowed_peak = text_bytes * 3 / 2

// How a text comes to have its size.
type History = appended | cut_from_end | cut_in_middle | cut_by_a_third | set_shorter | wandering

// What's kept. A string that's restless is edited before each collection, so it never comes of age.
type Holder = the_copy | both | copy_of_copy | copy_once_old | restless

data Load { history: History, holder: Holder }

fn Load.write(self, edit heap: Collector, edit rng: random.Rng, n: Int, size: Size) -> Ref {
  string = heap.new_string(heap.site("draft"), "{n}.")
  largest = match @history {
    :appended => size
    :cut_by_a_third => size * 3 / 2
    else => size * 8
  }

  while heap.size(string) < largest {
    heap.append(string, "-".repeat(min(1 + rng.below(size / 2), largest - heap.size(string))))
  }

  while heap.size(string) > size {
    was = heap.size(string)
    cut = min(1 + rng.below(was / 3), was - size)
    match @history {
      :cut_in_middle => heap.splice(string, was / 2, was / 2 + cut, "")
      :set_shorter => heap.set_text(string, copy heap.text(string)[..was - cut])
      :wandering if rng.below(4) == 0 => heap.append(string, "-".repeat(cut))
      else => heap.splice(string, was - cut, was, "")
    }
  }

  string
}

fn Load.run(self, edit rng: random.Rng) {
  var heap = Collector.new(Options { min_age: 2 }), kept = List<Ref>()
  size = 2000 + rng.below(10_000)

  // A string that's still being edited may have room for four times its text.
  for n in 0..text_bytes / size / (if @holder is :restless { 4 } else { 1 }) {
    var string = @write(edit heap, edit rng, n, size)
    if @holder is :both | :copy_once_old { heap.keep(string) }
    if @holder is :copy_once_old {
      for _ in 0..2 { heap.collect() }
      heap.release(string)
    }

    if @holder is not :restless { string = heap.new_copy(string) }
    if @holder is :copy_of_copy { string = heap.new_copy(string) }
    heap.keep(string)
    kept.push(string)
    if n % 20 == 0 {
      if @holder is :restless {
        for earlier in kept { heap.append(earlier, "") }
      }

      heap.collect()
    }
  }
}

// Each message has a long list of parts, and then loses nearly all of them, a few at a time.
fn cut_messages(edit rng: random.Rng) {
  var heap = Collector.new()
  site = heap.site("line")
  parts = List.filled(10_000, Part { site, text: "-" })
  for _ in 0..1000 {
    message = heap.new_message(site, parts)
    heap.keep(message)
    while heap.part_count(message) > 3 {
      heap.splice(message, 0, 1 + rng.below(heap.part_count(message) / 3), "")
    }

    heap.collect()
  }
}

fn main() -> u8 {
  var rng = random.new(0)
  args = Env.args().map(arg => "{arg}")
  if args is ["messages"] {
    cut_messages(edit rng)
  } else if args is [first, second]
      and History.from_name(first) is some(history)
      and Holder.from_name(second) is some(holder) {
    Load { history, holder }.run(edit rng)
  } else {
    Log.line("usage: edited_texts HISTORY HOLDER | messages")
    return 2
  }

  peak = usage().peak_bytes
  Console.print("{args.join(" ")}: a peak of {peak} bytes")
  if peak <= allowed_peak { 0 } else { 1 }
}
