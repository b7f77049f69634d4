// Checks how a budget that's too small is divided, by the work that the report counts.

import dedup { Collector, Options, Ref }

// What becomes of a string once it has lasted its collections.
type Fate = kept | freed | edited

// A site that makes some strings for each collection, no two of which are ever equal.
type Fruitless { count: Count, size_shift: Shift, lifetime: Count, fate: Fate }

type Count = Int where 1 <= it <= 4
type Shift = Int where 0 <= it <= 12

const budget = 10_000
const collections = 200
const turn_length = 16_384

fn Fruitless.size(self) -> Size { 16 << @size_shift }

// Runs the site beside one that has more duplicates than the budget can get through.
fn Fruitless.expect_its_share(self) {
  var heap = Collector.new(Options { min_age: 1, budget, sample_every: 1 }), strings = Deque<Ref>()
  (tokens, footers) = (heap.site("token"), heap.site("footer"))
  (footer, padding) = ("f".repeat(1000), "-".repeat(@size() - 8))
  for round in 0..collections {
    for _ in 0..6 { heap.keep(heap.new_string(footers, footer)) }
    for n in 0..@count {
      token = heap.new_string(tokens, (round * @count + n).zero_pad(8) + padding)
      heap.keep(token)
      strings.push_back(token)
    }

    heap.collect()
    while strings.size >= @count * @lifetime and strings.pop_front() is some(token) {
      match @fate {
        :kept => {}
        :freed => heap.release(token)
        :edited => heap.append(token, "!")
      }
    }
  }

  sites = heap.report().sites
  wasted = sites.filter(site => site.name == "token").sum(site => site.work)
  useful = sites.filter(site => site.name == "footer").sum(site => site.work)

  // It can be ahead by one turn and one string, and taking a string from the queue isn't dearer.
  expect wasted <= (useful + turn_length) / 16 + @size() + 2 * collections * @count
  expect wasted > 0 and wasted + useful == collections * budget
}

test "a site that finds nothing gets a sixteenth of the work, whatever becomes of its strings" (
  site: Fruitless,
) {
  set_time_limit(120s)
  site.expect_its_share()
}
