// The allocation sites, and whose turn it is to spend the budget.
//
// Each site has a clock that its work moves forward, and the site that's furthest behind goes next.
// Work that finds nothing moves the clock 16 times as far, so a budget that's too small for
// everyone goes mostly where duplicates are turning up, and yet no site is shut out.

part queue_cleaning

import ./id_sets { Group, SpareSet }
import ./problem { Problem }
import ./roster { Roster }
import ./site_queue { SampleInterval, SiteQueue }
import ./slots { Slot }
import ./withdrawn { Withdrawn }

const fruitless_work_price = 16

// How far a site's clock moves before another site gets a turn.
const turn_length = 16_384

pub type SiteId = u32

pub type SiteState {
  pub readonly name: Text,
  pub readonly queue: SiteQueue,
  pub readonly examined: Size = 0,
  pub readonly duplicates: Size = 0,
  pub readonly work: Size = 0,
  clock: Int = 0,
  is_in_line: Bool = false,  // Whether it has the turn, or is waiting for one.
}

type Turn { start: Int, site: SiteId }

fn is_earlier(a: Turn, b: Turn) -> Bool { (a.start, a.site) < (b.start, b.site) }

pub type Sites {
  sample_every: SampleInterval,
  pub readonly states: List<SiteState> = [],
  ids: Map<Text, SiteId> = Map(),
  line: Heap<Turn> = Heap(),
  current: Turn? = none,
  now: Int = 0,  // When the latest turn started.

  // The rest is for cleaning the queues.
  withdrawn: Withdrawn = Withdrawn.new(),
  left_by_purge: Size = 0,       // The sites in line and their fresh strings, after the last purge.
  to_shrink: List<SiteId> = [],  // The sites whose queues have become worth shrinking.
  spare: SpareSet = SpareSet.new(),
}

pub fn Sites.new(sample_every: SampleInterval) -> Sites { Sites { sample_every } }

// Adds the site if it's new.
pub fn Sites.id_of(edit self, name: Str) -> SiteId fails Problem {
  if @ids.get(name) is some(known) { return known }
  id = u32.of(@states.size) else fail :full
  @states.push(SiteState { name, queue: SiteQueue.new(@sample_every, id) })
  @ids[name] = id
  id
}

// The string goes before all those that are waiting at its site.
pub inline fn Sites.push(edit self, id: SiteId, slot: Slot) {
  @states[id].queue.push(slot, edit @withdrawn)
  if not @states[id].is_in_line { @join_line(id) }
}

fn Sites.join_line(edit self, id: SiteId) {
  edit site = @states[id]
  site.is_in_line = true
  site.clock = max(site.clock, @now)  // A site can't save up turns by being idle.
  @line.push(Turn { start: site.clock, site: id }, is_earlier)
}

// Returns the next string to examine, unless the work or the budget runs out first.
pub fn Sites.next(edit self, edit budget: Size, roster: Roster) -> Slot? {
  claim budget + Int(result is not none) <= old budget

  while budget > 0 and @find_turn(roster) {
    id = @current_turn().site
    edit site = @states[id]
    budget_before = budget
    slot = site.queue.next(edit budget, @withdrawn, roster)
    site.clock += budget_before - budget
    site.work += budget_before - budget
    if slot is not none {
      @count_departures(id, 1)
      return slot
    }
  }

  none
}

// Gives the turn to a site that has work and time left, or returns false if no site has work.
pub inline fn Sites.find_turn(edit self, roster: Roster) -> Bool {
  loop {
    turn = @current else @line.pop(is_earlier) else return false
    @current = turn
    @now = turn.start
    edit site = @states[turn.site]
    if not site.queue.has_work(@withdrawn, roster) {
      site.is_in_line = false
    } else if site.clock - turn.start >= turn_length {
      @line.push(Turn { start: site.clock, site: turn.site }, is_earlier)
    } else {
      return true
    }

    @current = none
  }
}

// The strings that `next` would return while they're duplicates, until their work uses up the time.
pub type Run { pub readonly site: SiteId, slots: [Slot], pub readonly time_left: Int }

// Returns the string that has this many before it.
pub inline fn Run.get(self, index: Size) -> Slot? { @slots.get(@slots.size - 1 - index) }

pub inline fn Sites.current_run(self) -> Run {
  turn = @current_turn()
  site = @states[turn.site]
  Run {
    site: turn.site,
    slots: site.queue.upcoming(@withdrawn),
    time_left: turn.start + turn_length - site.clock,
  }
}

// Has the effect of `next`, `count_work` and `learn` for that many duplicates at the run's start.
pub inline fn Sites.take_duplicates(edit self, count: Size, work: Size) {
  if count == 0 { return }
  id = @current_turn().site
  @count_departures(id, count)
  edit site = @states[id]

  // allow(slow-guard): it looks at a few entries at most, once for each batch of duplicates.
  site.queue.take_duplicates(count, @withdrawn)
  site.examined += count
  site.duplicates += count
  site.work += work
  site.clock += work
}

// Takes in what was found for the string that `next` last returned, and how many bytes that read.
pub fn Sites.learn(edit self, is_duplicate: Bool, bytes_read: Size) {
  edit site = @current_site()
  site.queue.learn(is_duplicate)
  site.examined += 1
  if is_duplicate {
    site.duplicates += 1
    site.clock -= bytes_read * (fruitless_work_price - 1)
  }
}

// Counts bytes that were read for the string that `next` last returned. It may be edited or freed
// before it's finished, so they're priced as fruitless until `learn` hears otherwise.
pub fn Sites.count_work(edit self, bytes_read: Size) {
  edit site = @current_site()
  site.work += bytes_read
  site.clock += bytes_read * fruitless_work_price
}

fn Sites.current_site(self) -> edit SiteState { @states[@current_turn().site] }

fn Sites.current_turn(self) -> Turn {
  @current else panic("a turn doesn't end before the next call of `find_turn`")
}
