// One allocation site's waiting strings, and what has been learned about whether they're worth a
// look.
//
// A site lives on credit: a unique string costs it 1 and a duplicate earns it 16, so it's examined
// in full while more than about one string in 17 is a duplicate. Without credit, it's only sampled.

import splitmix

import ./id_sets { SpareSet }
import ./roster { Roster }
import ./sites { SiteId }
import ./slots { Slot }
import ./withdrawn { Entry, Withdrawn }

// A new site starts with this much, and no past success buys more.
const max_credit = 256
const credit_per_duplicate = 16

// A sample is a few strings in a row, since duplicates are often made one after another.
const sample_size = 4

// How far `upcoming` looks, when some entries may be stale.
const stale_check_distance = 32

// A queue this short isn't worth shrinking, so even an empty one may keep this much capacity.
const idle_capacity = 16

pub type SampleInterval = u32 where it >= 1

// A site is on trial until it yields its first duplicate, or uses up its first credit.
pub type Standing = on_trial | productive | sampled

pub type SiteQueue {
  site: SiteId,
  sample_every: SampleInterval,
  random_state: u64,
  pub readonly standing: Standing = :on_trial,
  credit: Int = max_credit,

  // This is a stack, so the strings that came of age last go first. Under a short budget, the
  // oldest would be examined just before they died.
  fresh: List<Slot> = [],
  to_skip: Size = 0,  // How many fresh strings to pass over before the next sample.

  // Strings that were passed over get a second look, last first, if duplicates turn up later.
  // That has its own credit, so that a site's past can't spoil its standing.
  // This list can be as long as the heap, so strings that leave the queue aren't looked for in it.
  // Their entries go stale, and are dropped when they reach the top, or when the queue shrinks.
  passed_over: List<Slot> = [],
  second_look_credit: Size = 0,
  is_second_look: Bool = false,  // Whether the last string that was taken had been passed over.

  // The strings that it had when it last shrank and those queued since, and how many have left.
  pub readonly arrivals: Size = 0,
  departures: Size = 0,
} where 1 <= credit <= max_credit

pub fn SiteQueue.new(sample_every: SampleInterval, site: SiteId) -> SiteQueue {
  SiteQueue { site, sample_every, random_state: site }
}

// The string goes before all those that are waiting.
pub inline fn SiteQueue.push(edit self, slot: Slot, edit withdrawn: Withdrawn) {
  withdrawn.note_queued(slot, Entry { site: @site, position: @fresh.size })
  @fresh.push(slot)
  @arrivals += 1
}

inline fn SiteQueue.is_stale(self, position: Size, withdrawn: Withdrawn) -> Bool {
  withdrawn.is_stale(@fresh[position], Entry { site: @site, position })
}

// At a productive site, returns some of the strings that are examined next, from the last one back,
// for as long as they turn out to be duplicates.
pub inline fn SiteQueue.upcoming(self, withdrawn: Withdrawn) -> [Slot] {
  @fresh[if @standing is :productive { @run_start(withdrawn) } else { @fresh.size }..]
}

// Returns where a run at the top of the fresh strings starts, in which no entry is stale.
inline fn SiteQueue.run_start(self, withdrawn: Withdrawn) -> Size {
  if withdrawn.count == 0 { return 0 }
  start = max(@fresh.size - stale_check_distance, 0)
  for position in reverse start..@fresh.size {
    if @is_stale(position, withdrawn) { return position + 1 }
  }

  start
}

// Has the effect of `next` and `learn` for that many duplicates at the end of `upcoming`.
pub inline fn SiteQueue.take_duplicates(edit self, count: Size, withdrawn: Withdrawn) {
  require 1 <= count <= @upcoming(withdrawn).size

  @fresh.truncate(@fresh.size - count)
  @learn_duplicates(count)
}

inline fn SiteQueue.learn_duplicates(edit self, count: Size) {
  @standing = :productive
  @to_skip = 0
  @credit = min(@credit + count * credit_per_duplicate, max_credit)
  @second_look_credit = min(@second_look_credit + count * credit_per_duplicate, max_credit)
}

// A stale entry among those that were passed over can't pass for a string that's on the roster,
// since that string's newer entry is either fresh or nearer the top.
pub inline fn SiteQueue.has_work(edit self, withdrawn: Withdrawn, roster: Roster) -> Bool {
  while not @fresh.is_empty() and @is_stale(@fresh.size - 1, withdrawn) { @fresh.pop() }
  if not @fresh.is_empty() { return true }
  if @second_look_credit == 0 { return false }
  while @passed_over.last() is some(slot) and not roster.has(slot, @site) { @passed_over.pop() }
  not @passed_over.is_empty()
}

// Returns the next string to examine, unless the work or the budget runs out first. That string,
// and each one that's passed over, takes 1 from the budget.
pub inline fn SiteQueue.next(
  edit self,
  edit budget: Size,
  withdrawn: Withdrawn,
  roster: Roster,
) -> Slot? {
  claim budget + Int(result is not none) <= old budget

  while budget > 0 and @has_work(withdrawn, roster) {
    @is_second_look = @fresh.is_empty()
    if @is_second_look {
      budget -= 1
      return @passed_over.pop()
    }

    if @to_skip == 0 {
      budget -= 1
      return @fresh.pop()
    }

    count = min(min(@to_skip, budget), @fresh.size - @run_start(withdrawn))
    @passed_over.extend(@fresh.last_items(count))
    @passed_over[@passed_over.size - count..].reverse()
    @fresh.truncate(@fresh.size - count)
    @to_skip -= count
    budget -= count
  }

  none
}

// Takes in what was found for the string that `next` last returned.
pub fn SiteQueue.learn(edit self, is_duplicate: Bool) {
  if is_duplicate {
    @learn_duplicates(1)
  } else if @is_second_look {
    @second_look_credit -= 1
  } else if @credit > 1 {
    @credit -= 1
  } else {
    @standing = :sampled
    @credit = sample_size
    @to_skip = @next_gap()
  }
}

// The gaps vary, so that samples can't keep missing duplicates that come at regular intervals.
fn SiteQueue.next_gap(edit self) -> Size {
  mean = sample_size * (Int(@sample_every) - 1)
  mean / 2 + Int(splitmix.next(edit @random_state).mul_high(u64(mean + 1)))
}

// The rest cleans the queue. queue_cleaning.stet says when, and why.

// Counts strings that have been taken, edited or freed. Returns true if they've made it worth
// shrinking.
pub inline fn SiteQueue.count_departures(edit self, count: Size) -> Bool {
  was_worth_shrinking = @is_worth_shrinking()
  @departures += count
  @is_worth_shrinking() and not was_worth_shrinking
}

// Waiting until half of its strings have left spreads the cost of shrinking over them.
pub inline fn SiteQueue.is_worth_shrinking(self) -> Bool {
  2 * @departures > @arrivals + idle_capacity
}

// Gives back the memory of the strings that have left.
pub fn SiteQueue.shrink(
  edit self,
  edit withdrawn: Withdrawn,
  roster: Roster,
  edit spare: SpareSet,
) {
  @drop_stale_fresh(edit withdrawn)
  if not @passed_over.is_empty() { @drop_stale_passed_over(roster, edit spare) }
  @fresh.shrink_to_fit()
  @passed_over.shrink_to_fit()
  (@arrivals, @departures) = (@fresh.size + @passed_over.size, 0)
}

// Returns how many fresh strings are left.
pub fn SiteQueue.drop_stale_fresh(edit self, edit withdrawn: Withdrawn) -> ignorable Size {
  var left = 0
  for index in 0..@fresh.size {
    if @is_stale(index, withdrawn) { continue }
    @fresh[left] = @fresh[index]
    withdrawn.note_queued(@fresh[left], Entry { site: @site, position: left })
    left += 1
  }

  @fresh.truncate(left)
  left
}

// A string that was queued again can have several entries, of which only the newest counts.
fn SiteQueue.drop_stale_passed_over(edit self, roster: Roster, edit spare: SpareSet) {
  var seen = spare.lend(), first_kept = @passed_over.size
  seen.add_all(@fresh)
  for index in reverse 0..@passed_over.size {
    invariant index <= first_kept <= @passed_over.size and every slot: Slot {
      if seen.has(slot) { @fresh.has(slot) or @passed_over[first_kept..].has(slot) }
    }

    slot = @passed_over[index]
    if roster.has(slot, @site) and seen.add(slot) {
      first_kept -= 1
      @passed_over[first_kept] = slot
    }
  }

  @passed_over.remove_range(0, first_kept)
  seen.remove_all(@fresh)
  spare.take_back(seen, @passed_over)
}
