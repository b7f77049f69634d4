// Ages the strings that survive, queues those that are old enough, and points equal ones at one
// body.

import bitset { BitSet }

import dedup { Options }
import ./bodies { Bodies, BodyId }
import ./matcher { Matcher }
import ./objects { Objects, Slot, StringHeader }
import ./sites { Sites }

// A string that's being examined, and how many bytes have been read for it so far.
type Job { slot: Slot, bytes_read: Size = 0 }

pub type Sharing {
  pub readonly options: Options,
  pub matcher: Matcher,
  pub sites: Sites,
  young: BitSet = BitSet.new(),
  collections: Size = 0,

  // The strings that are old enough, and haven't been examined. The sites' queues may also hold
  // strings that have since been edited or freed, but they lose those before any more are added.
  waiting: BitSet = BitSet.new(),
  has_stale_entries: Bool = false,

  paused: Job? = none,
}

pub fn Sharing.new(options: Options) -> Sharing {
  Sharing {
    options,
    matcher: Matcher.new(options.table_capacity),
    sites: Sites.new(options.sample_every),
  }
}

// Call this when a string has been made or edited.
pub fn Sharing.note_written(edit self, slot: Slot) {
  @stop_waiting(slot)
  @young.add(slot)
}

pub fn Sharing.note_freed(edit self, slot: Slot) {
  @stop_waiting(slot)
  @young.remove(slot)
}

// Call this when an edit has removed a part.
pub fn Sharing.note_removed(edit self, slot: Slot) {
  was_waiting = @waiting.has(slot)
  @note_freed(slot)
  if was_waiting { @sites.retain(other => other != slot) }
}

pub fn Sharing.is_waiting(self, slot: Slot) -> Bool { @waiting.has(slot) }

fn Sharing.stop_waiting(edit self, slot: Slot) {
  if not @waiting.remove(slot) { return }
  @has_stale_entries = true
  if @paused is some(job) and job.slot == slot {
    @sites.give_up(job.bytes_read)
    @paused = none
    @matcher.abandon()
  }
}

// Call this once in each collection, after the sweep.
pub fn Sharing.age_survivors(edit self, edit objects: Objects, edit bodies: Bodies) {
  if replace(edit @has_stale_entries, false) { @sites.retain(slot => @waiting.has(slot)) }

  @collections += 1
  var still_young = BitSet.new()
  for position in @young.iter() {
    slot = u32(position)
    edit header = objects.header(slot)
    header.age += 1
    if header.age < @options.min_age {
      still_young.add(slot)
    } else if bodies.size_of(header.body) > 0 and not @matcher.lists(header.body) {
      // An empty string has no bytes to save, and nor has a copy whose body is listed.
      bodies.seal(header.body)
      @waiting.add(slot)
      @sites.push(header.site, slot, came_of_age: @collections)
    }
  }

  @young = still_young
}

// Examines waiting strings until there are no more, or the budget is 0.
pub fn Sharing.examine(edit self, edit objects: Objects, edit bodies: Bodies, edit budget: Size) {
  while budget > 0 {
    var job = @paused.take() else @next_job(edit objects, edit bodies, edit budget) else return
    edit header = objects.header(job.slot)
    if header.age < @options.min_age { panic("a waiting string is old enough") }

    budget_before = budget
    outcome = @matcher.search(bodies, header.body, edit budget)
    job.bytes_read += budget_before - budget
    @sites.count_work(budget_before - budget)
    match outcome {
      :paused => {
        @paused = job
        return
      }
      :equal(body) => {
        bodies.note_twin(header.body, body)
        join(edit header, edit bodies, body)
      }
      :unique => {}
    }

    @waiting.remove(job.slot)
    @sites.learn(outcome is :equal(_), job.bytes_read)
  }
}

fn join(edit header: StringHeader, edit bodies: Bodies, body: BodyId) {
  rank = bodies.add_user(body)
  bodies.remove_user(header.body, header.rank)
  header = StringHeader { ..header, body, rank }
}

fn Sharing.next_job(
  edit self,
  edit objects: Objects,
  edit bodies: Bodies,
  edit budget: Size,
) -> Job? {
  while @sites.next(edit budget) is some(slot) {
    if not @waiting.has(slot) { continue }
    edit header = objects.header(slot)
    if not @matcher.lists(header.body) {
      twin = bodies.twin_of(header.body) else return Job { slot }
      join(edit header, edit bodies, twin)
    }

    @waiting.remove(slot)
  }

  none
}
