// Runs a long load, checks its report, and prints the peak memory. Its argument is the name of one.

import dedup { Collector, Ref }

import ../test/support/checks { check, usage }

type Load = large_mailings | large_mailings_but_one | small_mailings | drafts | cut_down

fn main() -> u8 {
  load = (if Env.args() is [name] { Load.from_name("{name}") } else { none }) else {
    Log.line("usage: long_runs {Load.all.map(each_load => each_load.name).join(" | ")}")
    return 2
  }

  match load {
    :large_mailings => large_mailings(links_left: 0)
    :large_mailings_but_one => large_mailings(links_left: 1)
    :small_mailings => small_mailings()
    :drafts => drafts()
    :cut_down => cut_down()
  }

  Console.print("{usage().peak_bytes}")
  0
}

fn kept_link(edit heap: Collector, mailing: Int, n: Int) -> Ref {
  link = heap.new_string(heap.site("link {mailing}"), "/unsubscribe/{mailing}/{n}")
  heap.keep(link)
  link
}

// Each mailing has a site, and its first few links are never released.
fn large_mailings(links_left: Size) {
  var heap = Collector.new()
  for mailing in 0..200 {
    links = List.filled_by(200_000, n => {
      link = kept_link(edit heap, mailing, n)
      if (n + 1) % 5000 == 0 { heap.collect() }
      link
    })

    for link in links[links_left..] { heap.release(link) }
    heap.collect()
  }

  report = heap.report()
  check(report.sites.size == 200, "each mailing has its line")
  check(report.strings == 200 * links_left, "just the kept links are left")
}

fn small_mailings() {
  var heap = Collector.new()
  for mailing in 0..10_000 {
    links = List.filled_by(1000, n => kept_link(edit heap, mailing, n))
    for _ in 0..3 { heap.collect() }
    for link in links { heap.release(link) }
    heap.collect()
  }

  report = heap.report()
  check(report.sites.size == 10_000 and report.strings == 0, "just the mailings' lines are left")
}

// One string is rewritten many times, and each version is kept as a copy.
fn drafts() {
  var heap = Collector.new()
  (draft, line) = (heap.new_string(heap.site("draft"), ""), "-".repeat(100))
  heap.keep(draft)
  for n in 0..30_000 {
    heap.set_text(draft, "{n}")
    for _ in 0..90 { heap.append(draft, line) }
    heap.keep(heap.new_copy(draft))
    if (n + 1) % 100 == 0 { heap.collect() }
  }

  check(heap.report().body_bytes == 270_138_890, "each version is in use")
}

fn cut_down() {
  var heap = Collector.new()
  for n in 0..10_000 {
    string = heap.new_string(heap.site("draft"), n.zero_pad(100_000))
    for _ in 0..99 { heap.splice(string, 0, 1000, "") }
    heap.keep(heap.new_copy(string))
    if (n + 1) % 100 == 0 { heap.collect() }
  }

  check(heap.report().body_bytes == 10_000_000, "just the copies are in use")
}
