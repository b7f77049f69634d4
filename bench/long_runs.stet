// Runs a long load that holds on to little, checks its report, and prints the peak memory. Its
// argument is the name of one.

import unix { Process }

import dedup { Collector, Ref }

type Load = large_mailings | large_mailings_but_one | small_mailings

fn main() -> u8 {
  load = (if Env.args() is [name] { Load.from_name("{name}") } else { none }) else {
    Log.line("usage: long_runs {Load.all.map(each_load => each_load.name).join(" | ")}")
    return 2
  }

  match load {
    :large_mailings => large_mailings(links_left: 0)
    :large_mailings_but_one => large_mailings(links_left: 1)
    :small_mailings => small_mailings()
  }

  :ok(_, _, peak) = Process.resource_usage() else panic("the peak memory is known")
  Console.print("{peak}")
  0
}

fn check(is_met: Bool, rule: Str) {
  if not is_met { panic("broken: {rule}") }
}

fn kept_link(edit heap: Collector, mailing: Int, n: Int) -> Ref {
  link = heap.new_string(heap.site("link {mailing}"), "/unsubscribe/{mailing}/{n}")
  heap.keep(link)
  link
}

// Each mailing has a site, and its first few links are never released.
fn large_mailings(links_left: Size) {
  var heap = Collector.new()
  for mailing in 0..200 {
    links = List.filled_by(200_000, n => {
      link = kept_link(edit heap, mailing, n)
      if (n + 1) % 5000 == 0 { heap.collect() }
      link
    })

    for link in links[links_left..] { heap.release(link) }
    heap.collect()
  }

  report = heap.report()
  check(report.sites.size == 200, "each mailing has its line")
  check(report.strings == 200 * links_left, "just the kept links are left")
}

fn small_mailings() {
  var heap = Collector.new()
  for mailing in 0..10_000 {
    links = List.filled_by(1000, n => kept_link(edit heap, mailing, n))
    for _ in 0..3 { heap.collect() }
    for link in links { heap.release(link) }
    heap.collect()
  }

  report = heap.report()
  check(report.sites.size == 10_000 and report.strings == 0, "just the mailings' lines are left")
}
