// Checks which of a site's strings get a budget that's too small for them all.

import dedup { Collector, Options, Ref }

fn Collector.kept(edit self, text: Str) -> Ref {
  string = @new_string(@site("footer"), text)
  @keep(string)
  string
}

test "the strings that came of age last go first, and older ones get the work that's left over" {
  var heap = Collector.new(Options { min_age: 1, budget: 0 })
  (a, b) = (heap.kept("footer"), heap.kept("footer"))
  heap.collect()
  (c, d) = (heap.kept("footer"), heap.kept("footer"))
  heap.collect()

  expect heap.deduplicate(20) == 20
  expect heap.shares_body(c, d) and not heap.shares_body(a, b)

  expect heap.deduplicate(1000) == 26
  expect [b, c, d].all(string => heap.shares_body(a, string)) and heap.report().bytes_saved == 18
}

// Each round makes a record of equal footers, releases the one of `lifetime` rounds before, and
// collects.
type Mailer {
  heap: Collector,
  footers: Size,
  size: Size,
  lifetime: Size,
  records: Deque<Ref> = Deque(),
}

fn Mailer.run(edit self, rounds: Size) {
  (site, footer) = (@heap.site("footer"), "f".repeat(@size))
  for _ in 0..rounds {
    record = @heap.new_record(List.filled_by(@footers, _ => @heap.new_string(site, footer)))
    @heap.keep(record)
    @records.push_back(record)
    if @records.size > @lifetime and @records.pop_front() is some(sent) { @heap.release(sent) }
    @heap.collect()
  }
}

test "footers that last 50 collections go on being saved under a short budget" {
  set_time_limit(120s)
  (budget, least) = each((1_000_000, 23_000_000), (1_800_000, 42_000_000), (2_100_000, 47_999_000))
  var mailer = Mailer {
    heap: Collector.new(Options { budget }),
    footers: 1000,
    size: 1000,
    lifetime: 50,
  }

  for _ in 0..4 {
    mailer.run(100)
    expect least <= mailer.heap.report().bytes_saved <= 47_999_000
  }
}
