// Checks which of a site's strings get a budget that's too small for them all.

import dedup { Collector, Options, Ref }

import ./letters { kept_string }

test "the strings that came of age last go first, and older ones get the work that's left over" {
  var heap = Collector.new(Options { min_age: 1, budget: 0 })
  a = kept_string(edit heap, "footer", "footer")
  b = kept_string(edit heap, "footer", "footer")
  heap.collect()
  c = kept_string(edit heap, "footer", "footer")
  d = kept_string(edit heap, "footer", "footer")
  heap.collect()

  expect heap.deduplicate(20) == 20
  expect heap.shares_body(c, d) and not heap.shares_body(a, b)

  expect heap.deduplicate(1000) == 26
  expect [b, c, d].all(string => heap.shares_body(a, string)) and heap.report().bytes_saved == 18
}

// Each round makes a record of equal footers, releases the one of `lifetime` rounds before, and
// collects.
type Mailer {
  heap: Collector,
  footers: Size,
  size: Size,
  lifetime: Size,
  records: Deque<Ref> = Deque(),
}

fn Mailer.run(edit self, rounds: Size) {
  (site, footer) = (@heap.site("footer"), "f".repeat(@size))
  for _ in 0..rounds {
    record = @heap.new_record(List.filled_by(@footers, _ => @heap.new_string(site, footer)))
    @heap.keep(record)
    @records.push_back(record)
    if @records.size > @lifetime and @records.pop_front() is some(sent) { @heap.release(sent) }
    @heap.collect()
  }
}

test "footers that last 50 collections go on being saved under a short budget" {
  set_time_limit(120s)
  (budget, least) = each((1_000_000, 23_000_000), (1_800_000, 42_000_000), (2_100_000, 47_999_000))
  var mailer = Mailer {
    heap: Collector.new(Options { budget }),
    footers: 1000,
    size: 1000,
    lifetime: 50,
  }

  for _ in 0..4 {
    mailer.run(100)
    expect least <= mailer.heap.report().bytes_saved <= 47_999_000
  }
}

type Count = Int where 1 <= it <= 12
type Percent = Int where 1 <= it <= 100

// `rounds_of_age` is how many more collections a footer survives once it has come of age.
type Load { dozens: Count, words: Count, min_age: Count, rounds_of_age: Count, share: Percent }

test "a steady share of the budget keeps that share of the saving" (load: Load) {
  set_time_limit(120s)
  (footers, size) = (12 * load.dozens, 8 * load.words)
  cost = 1 + 2 * size
  budget = footers * cost * load.share / 100
  lifetime = load.min_age + load.rounds_of_age
  heap = Collector.new(Options { min_age: u16(load.min_age), budget })
  var mailer = Mailer { heap, footers, size, lifetime }
  for _ in 0..6 {
    mailer.run(lifetime)

    // One footer pays for the body, and one may be part way through.
    share_of_footers = (load.rounds_of_age + 1) * budget / cost
    expect mailer.heap.report().bytes_saved >= (share_of_footers - 2) * size
  }
}

// Some strings that come of age together, and the work that's done before the next ones do.
type Round { strings: Count, budget: u8 }

test "strings are finished one at a time, from the start of the newest round" (
  rounds: List<Round>,
) {
  var heap = Collector.new(Options { min_age: 1, budget: 0 })
  original = kept_string(edit heap, "footer", "footer")
  heap.collect()
  heap.deduplicate(1000)

  var waiting = List<Ref>(), finished = List<Ref>(), started: Ref? = none, work_left = 0
  for round in rounds {
    waiting =
      List.filled_by(round.strings, _ => kept_string(edit heap, "footer", "footer")) + waiting
    heap.collect()
    heap.deduplicate(round.budget)
    for _ in 0..round.budget {
      if started is none and not waiting.is_empty() {
        (started, work_left) = (waiting.remove(0), 13)
      }

      work_left -= 1
      if work_left == 0 and started.take() is some(string) { finished.push(string) }
    }

    expect finished.all(string => heap.shares_body(string, original))
    expect heap.report().bytes_saved == 6 * finished.size
  }
}
