import dedup { Collector, Options, Ref }

import ./letters { kept_string, site_report }

fn Collector.make(edit self, site_name: Str, count: Int, text: fn(Int) -> Text) -> List<Ref> {
  site = @site(site_name)
  strings = List.filled_by(count, n => @new_string(site, text(n)))
  @keep(@new_record(strings))
  strings
}

fn Collector.sharing_with_first(self, strings: [Ref]) -> Int {
  strings.count(string => @shares_body(string, strings[0]))
}

test "a small budget reaches the footers, though unique strings were queued first" {
  var heap = Collector.new(Options { min_age: 1, budget: 250_000 })
  _ = heap.make("token", 5000, n => n.zero_pad(100))
  footers = heap.make("footer", 1000, _ => "f".repeat(100))
  heap.collect()
  expect heap.sharing_with_first(footers) == 1000
}

test "attachments that are sent before they've been read through don't shut the footers out" {
  var heap = Collector.new(Options { min_age: 1, budget: 10_000 }), footers = List<Ref>()
  attachments = heap.site("attachment")
  for n in 0..20 {
    attachment = heap.new_string(attachments, n.zero_pad(50_000))
    heap.keep(attachment)
    footers.append(heap.make("footer", 10, _ => "f".repeat(100)))
    heap.collect()
    heap.release(attachment)
  }

  expect heap.sharing_with_first(footers) == 200
}

test "a site of unique strings costs a small part of what reading them would" {
  var heap = Collector.new(Options { min_age: 1 })
  _ = heap.make("token", 10_000, n => n.zero_pad(100))
  expect heap.collect() < 10_000 * 100 / 12
  expect heap.collect() == 0
}

test "a mailing list that repeats only after a site's trial ends up fully shared" {
  var heap = Collector.new(Options { min_age: 1 }), mailings = List<List<Ref>>()
  for _ in 0..8 {
    mailings.push(heap.make("greeting", 1500, n => "เรียน ลูกค้าหมายเลข {n}"))
    heap.collect()
  }

  for n, first in mailings[0] {
    expect mailings.all(mailing => heap.shares_body(mailing[n], first))
  }
}

test "a site that this collector doesn't have is refused" {
  var heap = Collector.new(), other = Collector.new()
  expect heap.new_string(other.site("footer"), "abc") fails :unknown_site
}

test "a site's trial ends at its 256th unique string, and what was learned outlasts its strings" {
  var heap = Collector.new(Options { min_age: 1 })
  var links = List.filled_by(255, n => kept_string(edit heap, "link", n.zero_pad(3)))
  expect heap.collect() == 1020 and site_report(heap, "link").standing == :on_trial

  links.push(kept_string(edit heap, "link", "255"))
  expect heap.collect() == 4 and site_report(heap, "link").standing == :sampled

  for link in links { heap.release(link) }
  heap.collect()
  var site = site_report(heap, "link")
  expect (site.strings, site.standing, site.examined, site.work) == (0, :sampled, 256, 1024)

  _ = heap.new_string(heap.site("link"), "new")
  site = site_report(heap, "link")
  expect (site.strings, site.bytes) == (1, 3)
}
