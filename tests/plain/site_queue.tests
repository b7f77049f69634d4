// One allocation site's waiting strings, and what has been learned about whether they're worth a
// look.
//
// A site lives on credit: a unique string costs it 1 and a duplicate earns it 16, so it's examined
// in full while more than about one string in 17 is a duplicate. Without credit, it's only sampled.

import splitmix

import dedup { Standing }

import ./objects { Slot }

// A new site starts with this much, and no past success buys more.
const max_credit = 256
const credit_per_duplicate = 16

// A sample is a few strings in a row, since duplicates are often made one after another.
const sample_size = 4

pub type SampleInterval = u32 where it >= 1

// A string that hasn't had its turn, and the collection in which it came of age.
type Fresh { slot: Slot, came_of_age: Size }

pub type SiteQueue {
  sample_every: SampleInterval,
  random_state: u64,
  pub readonly standing: Standing = :on_trial,
  credit: Int = max_credit,
  fresh: List<Fresh> = [],
  to_skip: Size = 0,  // How many fresh strings to pass over before the next sample.

  // Strings that were passed over get a second look, last first, if duplicates turn up later.
  // That has its own credit, so that a site's past can't spoil its standing.
  passed_over: List<Slot> = [],
  second_look_credit: Size = 0,
  is_second_look: Bool = false,  // Whether the last string that was taken had been passed over.
} where 1 <= credit <= max_credit

pub fn SiteQueue.new(sample_every: SampleInterval, seed: u64) -> SiteQueue {
  SiteQueue { sample_every, random_state: seed }
}

// It goes behind those that came of age with it, and before all that did so earlier.
pub fn SiteQueue.push(edit self, slot: Slot, came_of_age: Size) {
  @fresh.insert(@fresh.partition_point(other => other.came_of_age == came_of_age), Fresh {
    slot,
    came_of_age,
  })
}

pub fn SiteQueue.retain(edit self, is_waiting: fn(Slot) -> Bool) {
  @fresh.retain(fresh => is_waiting(fresh.slot))
  @passed_over.retain(slot => is_waiting(slot))
}

pub fn SiteQueue.has_work(self) -> Bool {
  not @fresh.is_empty() or (@second_look_credit > 0 and not @passed_over.is_empty())
}

// Returns the next string to examine, unless the work or the budget runs out first. That string,
// and each one that's passed over, takes 1 from the budget.
pub fn SiteQueue.next(edit self, edit budget: Size) -> Slot? {
  while budget > 0 and @has_work() {
    budget -= 1
    @is_second_look = @fresh.is_empty()
    if @is_second_look { return @passed_over.pop() }
    slot = @fresh.remove(0).slot
    if @to_skip == 0 { return slot }
    @to_skip -= 1
    @passed_over.push(slot)
  }

  none
}

// Takes in what was found for the string that `next` last returned.
pub fn SiteQueue.learn(edit self, is_duplicate: Bool) {
  if is_duplicate {
    @standing = :productive
    @to_skip = 0
    @credit = min(@credit + credit_per_duplicate, max_credit)
    @second_look_credit = min(@second_look_credit + credit_per_duplicate, max_credit)
  } else if @is_second_look {
    @second_look_credit -= 1
  } else if @credit > 1 {
    @credit -= 1
  } else {
    @standing = :sampled
    @credit = sample_size
    @to_skip = @next_gap()
  }
}

// The gaps vary, so that samples can't keep missing duplicates that come at regular intervals.
fn SiteQueue.next_gap(edit self) -> Size {
  mean = sample_size * (Int(@sample_every) - 1)
  mean / 2 + Int(splitmix.next(edit @random_state).mul_high(u64(mean + 1)))
}
