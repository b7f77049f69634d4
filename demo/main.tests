import dedup { Options }

test "a mailing's greetings and footers are shared, and its links are only sampled" {
  var heap = Collector.new(Options { min_age: 1 })
  _ = mailing.build(edit heap, 2000, batch_size: 500)
  sites = heap.report().sites.map(site => (site.name, site.standing, site.duplicates))
  expect sites == [
    ("footer", :productive, 2000 - 2),
    ("greeting", :productive, 2000 - 14),
    ("order", :sampled, 0),
    ("link", :sampled, 0),
  ]
}
