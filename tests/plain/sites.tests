// The allocation sites, and whose turn it is to spend the budget.
//
// Each site has a clock that its work moves forward, and the site that's furthest behind goes next.
// Work that finds nothing moves the clock 16 times as far, so a budget that's too small for
// everyone goes mostly where duplicates are turning up, and yet no site is shut out.

import dedup { Problem }
import ./objects { Slot }
import ./site_queue { SampleInterval, SiteQueue }

const fruitless_work_price = 16

// How far a site's clock moves before another site gets a turn.
const turn_length = 16_384

pub type SiteId = u32

pub type SiteState {
  pub readonly name: Text,
  pub readonly queue: SiteQueue,
  pub readonly examined: Size = 0,
  pub readonly duplicates: Size = 0,
  pub readonly work: Size = 0,
  clock: Int = 0,
  is_in_line: Bool = false,  // Whether it has the turn, or is waiting for one.
}

type Turn { start: Int, site: SiteId }

fn is_earlier(a: Turn, b: Turn) -> Bool { (a.start, a.site) < (b.start, b.site) }

pub type Sites {
  sample_every: SampleInterval,
  pub readonly states: List<SiteState> = [],
  ids: Map<Text, SiteId> = Map(),
  line: Heap<Turn> = Heap(),
  current: Turn? = none,
  now: Int = 0,  // When the latest turn started.
}

pub fn Sites.new(sample_every: SampleInterval) -> Sites { Sites { sample_every } }

// Adds the site if it's new.
pub fn Sites.id_of(edit self, name: Str) -> SiteId fails Problem {
  if @ids.get(name) is some(known) { return known }
  id = u32.of(@states.size) else fail :full
  @states.push(SiteState { name, queue: SiteQueue.new(@sample_every, seed: id) })
  @ids[name] = id
  id
}

pub fn Sites.push(edit self, id: SiteId, slot: Slot, came_of_age: Size) {
  edit site = @states[id]
  site.queue.push(slot, came_of_age)
  if not site.is_in_line {
    site.is_in_line = true
    site.clock = max(site.clock, @now)  // A site can't save up turns by being idle.
    @line.push(Turn { start: site.clock, site: id }, is_earlier)
  }
}

pub fn Sites.retain(edit self, is_waiting: fn(Slot) -> Bool) {
  for edit site in @states { site.queue.retain(is_waiting) }
}

// Returns the next string to examine, unless the work or the budget runs out first.
pub fn Sites.next(edit self, edit budget: Size) -> Slot? {
  while budget > 0 {
    turn = @current else try @line.pop(is_earlier)
    @current = turn
    @now = turn.start
    edit site = @states[turn.site]
    if not site.queue.has_work() {
      site.is_in_line = false
      @current = none
    } else if site.clock - turn.start >= turn_length {
      @line.push(Turn { start: site.clock, site: turn.site }, is_earlier)
      @current = none
    } else {
      budget_before = budget
      slot = site.queue.next(edit budget)
      site.clock += budget_before - budget
      site.work += budget_before - budget
      if slot is not none { return slot }
    }
  }

  none
}

// Takes in what was found for the string that `next` last returned, and how many bytes that read.
pub fn Sites.learn(edit self, is_duplicate: Bool, bytes_read: Size) {
  edit site = @current_site()
  site.queue.learn(is_duplicate)
  site.examined += 1
  if is_duplicate { site.duplicates += 1 }
  site.clock += if is_duplicate { bytes_read } else { bytes_read * fruitless_work_price }
}

// The string that `next` last returned was edited or freed part way, so its work found nothing.
pub fn Sites.give_up(edit self, bytes_read: Size) {
  @current_site().clock += bytes_read * fruitless_work_price
}

// Counts bytes that were read for the string that `next` last returned, even if it's never
// finished.
pub fn Sites.count_work(edit self, bytes_read: Size) { @current_site().work += bytes_read }

fn Sites.current_site(self) -> edit SiteState {
  turn = @current else panic("a turn doesn't end before the next call of `next`")
  @states[turn.site]
}
