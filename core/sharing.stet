// Ages the strings that survive, queues those that are old enough, and points equal ones at one
// body.

import ./bodies { Bodies }
import ./matcher { Matcher }
import ./objects { Objects }
import ./options { Options }
import ./sites { SiteId, Sites }
import ./slots { Group, Slot, SlotLog, SlotSet }

// A string that's being examined, and how many bytes have been read for it so far.
type Job { slot: Slot, bytes_read: Size = 0 }

// The strings that were written between two collections, and are still as they were then.
type Cohort { collections_before: Size, groups: List<Group> }

pub type Sharing {
  pub readonly options: Options,
  pub matcher: Matcher,
  pub sites: Sites,
  collections: Size = 0,
  written: SlotLog = SlotLog.new(),  // The strings made or edited since the last collection.
  cohorts: List<Cohort> = [],        // The other young strings, oldest first.

  // The strings in the sites' queues. One that's edited stays there until the next collection, and
  // is skipped if its turn comes first.
  queued: SlotSet = SlotSet.new(),
  queued_count: Size = 0,
  stale_count: Size = 0,  // The queues have at most this many stale entries.

  paused: Job? = none,
}

pub fn Sharing.new(options: Options) -> Sharing {
  Sharing {
    options,
    matcher: Matcher.new(options.table_capacity),
    sites: Sites.new(options.sample_every),
  }
}

// Call this when a string has been made or edited.
pub inline fn Sharing.note_written(edit self, slot: Slot) {
  @written.add(slot)
  if @paused?.slot == slot { @abandon() }
}

fn Sharing.abandon(edit self) {
  @paused = none
  @matcher.abandon()
}

// Says whether a string is old enough, and hasn't been examined.
pub fn Sharing.is_waiting(self, slot: Slot) -> Bool {
  (@queued.has(slot) and not @written.has(slot)) or @paused?.slot == slot
}

// Call this once in each collection, with the slots that it freed, in ascending order.
pub fn Sharing.age_survivors(edit self, freed: [Group], objects: Objects, edit bodies: Bodies) {
  if @paused is some(job) and not objects.is_string(job.slot) { @abandon() }

  written = @written.drain()
  @withdraw(written)
  @cohorts.push(Cohort { collections_before: @collections, groups: written })
  @withdraw(freed)
  @cohorts.retain(cohort => not cohort.groups.is_empty())

  @collections += 1
  if @cohorts.first() is some(oldest)
      and @collections - oldest.collections_before >= @options.min_age {
    @enqueue(@cohorts.remove(0).groups, objects, edit bodies)
  }
}

// Takes slots out of the cohorts and the queues.
fn Sharing.withdraw(edit self, groups: [Group]) {
  if groups.is_empty() { return }
  for edit cohort in @cohorts { slots.subtract(edit cohort.groups, groups) }

  count = groups.sum(group => Int(@queued.remove_group(group).count_ones()))
  if count > 0 {
    @queued_count -= count
    @stale_count += count
    @sites.retain_fresh(slot => @queued.has(slot))
  }
}

fn Sharing.enqueue(edit self, groups: [Group], objects: Objects, edit bodies: Bodies) {
  if @stale_count > @queued_count {
    @sites.drop_stale((slot, site) => is_queued_at(@queued, objects, bodies, slot, site))
    @stale_count = 0
  }

  for group in groups {
    group.each(slot => {
      place = objects.place(slot)
      if place is :own(body) { bodies.trim(body) }
      if bodies.size_of(place) > 0 {  // An empty string has no bytes to save.
        @queued.add(slot)
        @queued_count += 1
        @sites.push(objects.site(slot, bodies.chunks), slot)
      }
    })
  }
}

fn is_queued_at(
  queued: SlotSet,
  objects: Objects,
  bodies: Bodies,
  slot: Slot,
  site: SiteId,
) -> Bool {
  queued.has(slot) and objects.site(slot, bodies.chunks) == site
}

// Examines waiting strings until there are no more, or the budget is 0.
pub fn Sharing.examine(edit self, edit objects: Objects, edit bodies: Bodies, edit budget: Size) {
  claim budget <= old budget

  while budget > 0 {
    var job = @paused.take() else @next_job(objects, bodies, edit budget) else return
    if @sites.upcoming(16) is some(later) { objects.prefetch(later) }
    if @sites.upcoming(4) is some(soon) { bodies.prefetch(objects.place(soon)) }
    place = objects.place(job.slot)
    site = objects.site(job.slot, bodies.chunks)

    budget_before = budget
    outcome = @matcher.search(bodies, bodies.bytes(place), edit budget)
    job.bytes_read += budget_before - budget
    @sites.count_work(budget_before - budget)
    match outcome {
      :paused => {
        @paused = job
        return
      }
      :equal(body) => objects.set_place(job.slot, bodies.join(place, body), site)
      :unique(hash) => if bodies.has_room() {
        body = bodies.seal(place, hash)
        objects.set_place(job.slot, :own(body), site)
        @matcher.list(hash, body)
      }
    }

    @sites.learn(outcome is :equal(_), job.bytes_read)
  }
}

fn Sharing.next_job(edit self, objects: Objects, bodies: Bodies, edit budget: Size) -> Job? {
  claim budget <= old budget

  loop {
    slot = try @sites.next(
      edit budget,
      (slot, site) => is_queued_at(@queued, objects, bodies, slot, site),
    )
    if not @queued.remove(slot) { panic("only a string that has come of age is examined") }
    @queued_count -= 1
    if not @written.has(slot) { return Job { slot } }
  }
}
