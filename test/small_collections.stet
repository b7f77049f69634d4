// Checks that a collection's time depends on what has changed, and not on the size of the heap. It
// makes the same small changes to a small heap and a large one, in each of their shapes.

import dedup { Collector, Options, Ref, Site }

const small = 100
const large = 60_000

// Visiting the whole of the large heap is hundreds of times slower. This leaves room for the
// caches.
const allowed_ratio = 20

// What happens to one string before each collection.
type Change = nothing | replaced | edited | moved_to_another_site | soon_replaced

data Load { has_many_sites: Bool, has_duplicates: Bool, budget: Size, change: Change }

fn Load.site(self, edit heap: Collector, n: Int) -> Site {
  heap.site(if @has_many_sites { "site {n}" } else { "site {n % 2}" })
}

fn Load.text(self, n: Int) -> Text {
  (if @has_duplicates { 0 } else { n }).zero_pad(100)
}

fn Load.make(self, edit heap: Collector, site: Int, n: Int) -> Ref {
  string = heap.new_string(@site(edit heap, site), @text(n))
  heap.keep(string)
  string
}

// Returns the best of several times, since the machine may be busy.
fn Load.time(self, size: Size) -> Duration {
  var heap = Collector.new(Options { min_age: 1, budget: @budget }), best = 1h
  var strings = List.filled_by(size, n => @make(edit heap, n, n))
  heap.collect()
  for batch in 0..5 {
    start = Clock.monotonic()
    for n in size + batch * 400..size + (batch + 1) * 400 {
      pick = n * 7 % size
      match @change {
        :nothing => {}
        :replaced => heap.release(replace(edit strings[pick], @make(edit heap, pick, n)))
        :edited => heap.set_text(strings[pick], @text(n))
        :moved_to_another_site => heap.release(replace(edit strings[pick], @make(edit heap, 0, n)))
        :soon_replaced => heap.release(replace(edit strings[0], @make(edit heap, 0, n)))
      }

      heap.collect()
    }

    best = min(best, Clock.monotonic() - start)
  }

  best
}

fn main() -> u8 {
  var status: u8 = 0
  for has_many_sites in [false, true] {
    for has_duplicates in [false, true] {
      // The short budget never gets through the small heap, so both heaps do the same work.
      for budget in [0, 4, 32 << 20] {
        for change in Change.all {
          load = Load { has_many_sites, has_duplicates, budget, change }
          (quick, slow) = (load.time(small), load.time(large))
          if slow <= quick * allowed_ratio { continue }
          Console.print("{load}: {quick} with {small} strings, but {slow} with {large}")
          status = 1
        }
      }
    }
  }

  status
}
