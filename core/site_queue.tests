import ./roster { Strings }

// Queues a range of slots, and returns all those that the site then has examined.
fn SiteQueue.run(edit self, first: Int, end: Int, is_duplicate: fn(Slot) -> Bool) -> List<Slot> {
  var withdrawn = Withdrawn.new()
  for slot in reverse first..end { @push(u32(slot), edit withdrawn) }
  var examined = List<Slot>(), budget: Size = 1 << 30
  strings = Strings.new(end, @site)
  while @next(edit budget, withdrawn, strings.roster()) is some(slot) {
    examined.push(slot)
    @learn(is_duplicate(slot))
  }

  examined
}

test "a site with one duplicate in ten is examined in full" {
  var site = SiteQueue.new(32, 0)
  expect site.run(0, 5000, slot => slot % 10 == 9).size == 5000 and site.standing == :productive
}

test "a site with no duplicates is sampled at the chosen interval, after its trial" {
  sample_every: u32 = each(1, 8, 32)
  var site = SiteQueue.new(sample_every, 0)
  expect site.run(0, 255, _ => false).size == 255 and site.standing == :on_trial
  expect site.run(255, 256, _ => false).size == 1 and site.standing == :sampled

  samples = site.run(256, 256 + 400 * Int(sample_every), _ => false)
  expect 370 <= samples.size <= 430
  expect not site.has_work(Withdrawn.new(), Strings.new(256 + 400 * Int(sample_every)).roster())
}

test "a site that stops making duplicates is soon only sampled" {
  var site = SiteQueue.new(32, 0)
  _ = site.run(0, 5000, _ => true)

  // That's its credit, as many second looks, and one in 32 of the rest.
  expect site.run(5000, 10_000, _ => false).size <= 256 + 256 + 170 and site.standing == :sampled
}

test "a site that starts to make duplicates is noticed, and none of them is lost" {
  var site = SiteQueue.new(32, each(0, 1, 2))
  _ = site.run(0, 5000, _ => false)
  examined = site.run(5000, 6000, slot => slot >= 5000)
  expect examined.count(slot => slot >= 5000) == 1000 and site.standing == :productive
  expect examined.count(slot => slot < 5000) == 256
}

test "samples find duplicates that come at regular intervals" {
  var site = SiteQueue.new(32, 0)
  _ = site.run(0, 256, _ => false)
  phase = each(0..16)
  examined = site.run(256, 5000, slot => Int(slot) % 16 == phase)
  expect examined.has(u32(4800 + phase))
}

test "passing over strings is paid for from the budget" {
  var site = SiteQueue.new(32, 0)
  _ = site.run(0, 256, _ => false)
  var withdrawn = Withdrawn.new()
  for slot in reverse 256..1000 { site.push(u32(slot), edit withdrawn) }
  var budget: Size = 10
  expect site.next(edit budget, withdrawn, Strings.new(1000).roster()) is none
    and budget == 0
    and site.passed_over.size == 10
}

test "stale entries cost nothing, and only a string's newest entry is kept" {
  var site = SiteQueue { ..SiteQueue.new(32, 0), passed_over: [1, 2, 3, 1, 4, 5] }
  var spare = SpareSet.new(), budget: Size = 10
  site.drop_stale_passed_over(Strings.new(6, gone: [3]).roster(), edit spare)
  expect site.passed_over == [2, 1, 4, 5]

  site.learn(true)
  expect site.next(edit budget, Withdrawn.new(), Strings.new(6, gone: [4, 5]).roster()) == 1
    and budget == 9
}

test "shrinking leaves one entry for each waiting string, in the same order" {
  var site = SiteQueue { ..SiteQueue.new(32, 0), passed_over: [1, 2, 3] }
  var withdrawn = Withdrawn.new(), spare = SpareSet.new(), budget: Size = 10
  for slot in 4..7 { site.push(u32(slot), edit withdrawn) }
  for slot in [2, 3, 4, 5] { withdrawn.add_group(id_sets.Group.of(u32(slot))) }
  for slot in [2, 4] { site.push(u32(slot), edit withdrawn) }
  strings = Strings.new(7, gone: [3, 5])
  site.shrink(edit withdrawn, strings.roster(), edit spare)
  expect site.passed_over == [1] and site.arrivals == 4
  seen = spare.lend()
  for slot in 0..7 { expect not seen.has(u32(slot)) }

  // The strings that were queued again have moved, and mustn't be taken for stale.
  expect List.filled_by(4, _ => site.next(edit budget, withdrawn, strings.roster()))
    == [4, 2, 6, none]
}
