// Ages the strings that survive, queues those that are old enough, and points equal ones at one
// body.

part guessing, sharing_rules

import ./ages { Ages }
import ./bodies {
  Bodies, BodyId, Place, all_are_kept, has_joined, no_body, others_are_kept, uses_body,
}
import ./chunks { Chunks, Piece }
import ./guesses
import ./matcher { Matcher }
import ./objects { Changes, Objects }
import ./options { Options }
import ./reading { Unread }
import ./sites { Run, SiteId, Sites }
import ./slots { Group, Slot, SlotLog, SlotSet }

// A string that's being examined, and how many bytes have been read for it so far.
type Job { slot: Slot, bytes_read: Size = 0 }

// The objects that were made or edited between two collections, and not edited or freed since.
type Cohort { collections_before: Size, groups: List<Group> }
  claim slots.is_ascending(@groups)

pub type Sharing {
  pub readonly options: Options,
  pub readonly matcher: Matcher,
  pub sites: Sites,
  pub readonly ages: Ages,
  edited: SlotLog = SlotLog.new(),  // The strings edited or removed since the last collection.
  cohorts: List<Cohort> = [],       // The young strings that have survived one, oldest first.

  // The strings in the sites' queues. One that's edited stays there until the next collection, and
  // is skipped if its turn comes first.
  queued: SlotSet = SlotSet.new(),

  paused: Job? = none,

  // Bodies that the table has forgotten, oldest first. An id here may have died or been reused.
  forgotten: List<BodyId> = [],
}
  // The table and its guesses are always the size that was chosen.
  claim @matcher.capacity() == @options.table_capacity
  claim @ages.min_age == @options.min_age
  claim every method { @options == old @options }

pub fn Sharing.new(options: Options) -> Sharing {
  claim result.options == options

  Sharing {
    options,
    matcher: Matcher.new(options.table_capacity),
    sites: Sites.new(options.sample_every),
    ages: Ages.new(options.min_age),
  }
}

pub inline fn Sharing.note_made(edit self, slot: Slot) { @ages.restart(slot) }

// These two only matter to proofs. Call the first before a body's copies are made, and then the
// second for each, in place of `note_made`.
pub inline fn Sharing.note_shared(edit self, original: Slot, body: BodyId) {
  @ages.pass_to_body(original, body)
}

pub inline fn Sharing.note_copied(edit self, original: Slot, copied: Slot) {
  claim @has_only_dated(old self, copied) and identical(@matcher, old @matcher)
  claim @ages.written_at(copied) == (old @ages).written_at(original)

  @ages.pass_to_copy(original, copied)
}

pub inline fn Sharing.note_edited(edit self, slot: Slot) {
  @ages.restart(slot)
  @edited.add(slot)
  if @paused?.slot == slot { @abandon() }
}

// Call this when an edit removes a part. Its slot may be reused before the next collection, so it
// has to leave its queue now. It leaves its cohort then, as an edited string does.
pub fn Sharing.note_removed(edit self, slot: Slot, objects: Objects, chunks: Chunks) {
  claim every other: Slot {
    @queued.has(other) == ((old @queued).has(other) and other != slot)
      and @edited.has(other) == ((old @edited).has(other) or other == slot)
      and @ages.age_of(other) == if other == slot { 0 } else { (old @ages).age_of(other) }
  }

  claim @matcher.bytes_read() == (old @matcher).bytes_read()
  claim @has_dropped_search(old self, slot)

  @note_edited(slot)
  @leave_queues(Group.of(slot), objects, chunks)
}

fn Sharing.abandon(edit self) {
  @paused = none
  @matcher.abandon()
}

// Says whether a string is old enough, and hasn't been examined.
pub fn Sharing.is_waiting(self, slot: Slot) -> Bool {
  (@queued.has(slot) and not @edited.has(slot)) or @paused?.slot == slot
}

// Call this once in each collection, after the sweep.
pub fn Sharing.age_survivors(edit self, changes: Changes, objects: Objects, edit bodies: Bodies) {
  proved require bodies.serves(objects.places()), @can_resume_if_alive(objects, bodies)
  proved require @keeps_young_out_after(objects, bodies, changes.made, changes.freed)
  proved require slots.is_ascending(changes.freed), every slot: Slot { not objects.is_new(slot) }
  claim @can_resume(objects, bodies) and has_only_shared(objects, bodies, objects, old bodies)
  claim @keeps_young_out(objects, bodies)
  claim every slot: Slot {
    @ages.age_of(slot) == (old @ages).age_of(slot) + 1 and not @edited.has(slot)
  }

  spec before = bodies
  @matcher.forget_dead(edit bodies)
  proof all_are_kept(before, bodies, objects.places())
  if @paused is some(job) and not objects.is_string(job.slot) { @abandon() }

  spec edited = @edited
  for done, group in changes.made {
    invariant every slot: Slot {
      @edited.has(slot) == (edited.has(slot) or slots.any_has(changes.made[..done], slot))
    }

    @edited.add_group(group)
  }

  written = @edited.drain()
  @withdraw(written, objects, bodies.chunks)
  @cohorts.push(Cohort { collections_before: @ages.collections, groups: written })
  @withdraw(changes.freed, objects, bodies.chunks)
  @cohorts.retain(cohort => not cohort.groups.is_empty())

  prove every slot: Slot { not @is_misfiled(slot) }

  @ages.count_collection()
  if @cohorts.first() is some(oldest)
      and @ages.collections - oldest.collections_before >= @options.min_age {
    @enqueue(@cohorts.remove(0).groups, objects, edit bodies)
  }
}

// Takes slots out of the cohorts and the queues.
fn Sharing.withdraw(edit self, groups: [Group], objects: Objects, chunks: Chunks) {
  proved require slots.is_ascending(groups)
  claim every slot: Slot {
    if @is_misfiled(slot) {
      (old self).is_misfiled(slot) and not slots.any_has(groups, slot)
    }
  }

  claim every slot: Slot {
    @queued.has(slot) == ((old @queued).has(slot) and not slots.any_has(groups, slot))
  }

  if groups.is_empty() { return }
  spec before = self
  for done, edit cohort in @cohorts {
    invariant every i in 0..done {
      @cohorts[i].collections_before == before.cohorts[i].collections_before and every slot: Slot {
        if slots.any_has(@cohorts[i].groups, slot) {
          slots.any_has(before.cohorts[i].groups, slot) and not slots.any_has(groups, slot)
        }
      }
    }

    slots.subtract(edit cohort.groups, groups)
  }

  for group in groups { @leave_queues(group, objects, chunks) }
  @sites.purge_if_due()
}

inline fn Sharing.leave_queues(edit self, group: Group, objects: Objects, chunks: Chunks) {
  bits = @queued.remove_group(group)
  @sites.withdraw(Group { ..group, bits }, slot => objects.last_site(slot, chunks))
}

fn Sharing.enqueue(edit self, groups: [Group], objects: Objects, edit bodies: Bodies) {
  claim identical(bodies, old bodies)
  claim every slot: Slot {
    if @queued.has(slot) and not (old @queued).has(slot) {
      slots.any_has(groups, slot) and objects.string_at(slot) is not none
    }
  }

  // The last that's pushed goes first, so these are examined in the order of their slots.
  for group in reverse groups {
    var bits: u64 = 0
    group.each_in_reverse(slot => {
      invariant every added: Slot {
        if added / 64 == group.index and slots.has_bit(bits, added) {
          objects.string_at(added) is not none
        }
      }

      if objects.piece(slot) is some(piece) {
        @sites.push(bodies.chunks.site_of(piece), slot)
      } else {
        if not objects.is_string(slot) { return }
        body = objects.place(slot).body() else panic("a string that isn't packed has a body")
        if @matcher.lists(bodies, body) { return }  // It shares a body that has been examined.
        if not bodies.is_copied(body) { bodies.trim(body) }  // Copying has trimmed the others.
        if bodies.size_of(:own(body)) == 0 { return }  // An empty string has no bytes to save.
        @sites.push(objects.site(slot, bodies.chunks), slot)
      }

      bits |= slots.bit_of(slot)
    })

    @queued.add_group(Group { ..group, bits: group.bits & bits })
  }
}

fn is_queued_at(
  queued: SlotSet,
  objects: Objects,
  bodies: Bodies,
  slot: Slot,
  site: SiteId,
) -> Bool {
  queued.has(slot) and objects.site(slot, bodies.chunks) == site
}

// Examines waiting strings until there are no more, or the budget is 0.
pub fn Sharing.examine(edit self, edit objects: Objects, edit bodies: Bodies, edit budget: Size) {
  proved require bodies.serves(objects.places()), bodies.is_settled(), @can_resume(objects, bodies)
  proved require @keeps_young_out(objects, bodies)
  claim budget <= old budget and @keeps_young_out(objects, bodies)
  claim @matcher.bytes_read() - (old @matcher).bytes_read() <= old budget - budget
  claim has_only_shared(objects, bodies, old objects, old bodies) and @can_resume(objects, bodies)

  spec (start, start_bodies) = (objects, bodies)
  var ahead = Lookahead {}
  while budget > 0 {
    invariant has_only_shared(objects, bodies, start, start_bodies) and @can_resume(objects, bodies)
    invariant ahead.is_true(@queued, objects) and @keeps_young_out(objects, bodies)
    invariant @matcher.bytes_read() + ahead.savings + budget
      <= (old @matcher).bytes_read() + old budget

    if @paused is none {
      if not @sites.find_turn((slot, site) => is_queued_at(@queued, objects, bodies, slot, site)) {
        break
      }

      if @join_run(edit ahead, edit objects, edit bodies, edit budget) { continue }
    }

    @examine_next(edit ahead, edit objects, edit bodies, edit budget)
    if @forgotten.size >= 2 * @repack_batch_size() { @repack_batch(edit objects, edit bodies) }
  }

  @sites.shrink_if_due((slot, site) => is_queued_at(@queued, objects, bodies, slot, site))
}

fn Sharing.examine_next(
  edit self,
  edit ahead: Lookahead,
  edit objects: Objects,
  edit bodies: Bodies,
  edit budget: Size,
) {
  proved require bodies.serves(objects.places()), bodies.is_settled(), @can_resume(objects, bodies)
  proved require ahead.is_true(@queued, objects), @paused is none or ahead.end == 0
  proved require @keeps_young_out(objects, bodies)
  claim budget <= old budget and (@paused is none or budget == 0)
  claim has_only_shared(objects, bodies, old objects, old bodies) and @can_resume(objects, bodies)
  claim ahead.is_true(@queued, objects) and @keeps_young_out(objects, bodies)
  claim @matcher.bytes_read() + ahead.savings + budget
    <= (old @matcher).bytes_read() + old ahead.savings + old budget

  var job = @paused.take() else {
    next = @next_job(edit ahead, objects, bodies, edit budget) else return
    if @reuse_search(next.slot, edit objects, edit bodies) { return }
    next
  }

  place = objects.place(job.slot)
  site = objects.site(job.slot, bodies.chunks)
  bytes = @ages.bytes_to_compare(objects, bodies, job.slot, place)
  budget_before = budget
  outcome = @matcher.search(bodies, bytes, edit budget)
  job.bytes_read += budget_before - budget
  @sites.count_work(budget_before - budget)
  match outcome {
    :paused => {
      @paused = job
      return
    }
    :equal(body) => {
      if ahead.key_of_miss(job.slot) is some(key) { @matcher.remember(key, body) }
      if place.body() is some(left) { bodies.note_twin(left, body) }
      join(edit objects, edit bodies, job.slot, place, body, site)
    }
    :unique(hash) => if bodies.has_room() {
      body = if place.body() is some(copied) and bodies.is_copied(copied) {
        seal_copied(objects, edit bodies, job.slot, copied, hash)
        copied
      } else {
        seal(edit objects, edit bodies, job.slot, place, hash, site)
      }

      if @matcher.list(hash, body) is some(forgotten) { @forgotten.push(forgotten) }
      if ahead.key_of_miss(job.slot) is some(key) { @matcher.remember(key, body) }
    }
  }

  @sites.learn(outcome is :equal(_), job.bytes_read)
}

// A body that copies share is only examined for one of its strings, and the rest go by what was
// found. Returns false if this string needs a search of its own.
inline fn Sharing.reuse_search(
  self,
  slot: Slot,
  edit objects: Objects,
  edit bodies: Bodies,
) -> Bool {
  proved require bodies.serves(objects.places())
  claim has_only_shared(objects, bodies, old objects, old bodies)
  claim (identical(objects, old objects) and identical(bodies, old bodies))
    or (result and has_followed(slot, objects, bodies, old objects, old bodies))

  place = objects.place(slot)
  body = place.body() else return false
  if not bodies.is_copied(body) { return false }
  twin = bodies.twin_of(body) else return @matcher.lists(bodies, body)
  join(edit objects, edit bodies, slot, place, twin, objects.site(slot, bodies.chunks))
  true
}

// The sites' queues are outside the proofs, so each string that comes from one is checked.
inline fn check_queued(queued: SlotSet, slot: Slot) {
  if not queued.has(slot) { panic("only a string that has come of age is examined") }
}

// Points a string at a body in place of its own bytes.
inline fn join(
  edit objects: Objects,
  edit bodies: Bodies,
  slot: Slot,
  place: Place,
  body: BodyId,
  site: SiteId,
) {
  proved require bodies.serves(objects.places()), objects.string_at(slot) == place
  claim has_joined(objects.string_at(slot), body)
  claim objects.places() == (old objects).places().with_item_at(slot, objects.string_at(slot))
  claim has_only_shared(objects, bodies, old objects, old bodies)
  claim seals_only(slot, objects, bodies, old objects, old bodies)

  // A string only ever joins a body whose bytes are identical to its own.
  proved require bodies.is_shareable(body) and bodies.contents(:own(body)) == bodies.contents(place)

  spec before = bodies
  joined = bodies.join(place, body)
  proof others_are_kept(before, bodies, objects.places(), slot, joined)
  objects.set_place(slot, joined, site)
}

// Gives a string a body that others may join.
inline fn seal(
  edit objects: Objects,
  edit bodies: Bodies,
  slot: Slot,
  place: Place,
  hash: u64,
  site: SiteId,
) -> BodyId {
  proved require bodies.serves(objects.places()), objects.string_at(slot) == place
  proved require bodies.copied_body(place) is none
  claim objects.places() == (old objects).places().with_item_at(slot, :own(result))
  claim has_only_shared(objects, bodies, old objects, old bodies)
  claim seals_only(slot, objects, bodies, old objects, old bodies)

  spec before = bodies
  body = bodies.seal(place, hash, slot)
  proof others_are_kept(before, bodies, objects.places(), slot, :own(body))
  objects.set_place(slot, :own(body), site)
  body
}

// Lets others join a body that copies may share already.
fn seal_copied(objects: Objects, edit bodies: Bodies, slot: Slot, body: BodyId, hash: u64) {
  proved require bodies.serves(objects.places()), uses_body(objects.string_at(slot), body)
  claim has_only_shared(objects, bodies, objects, old bodies)
  claim every other: Slot {
    if uses_body(objects.string_at(other), body) {
      objects.is_sealed_at(bodies, other)
    } else {
      objects.has_same_string(bodies, objects, old bodies, other)
    }
  }

  bodies.seal_copied(body, hash, slot, string => objects.has_body(string, body))
}

fn Sharing.repack_batch_size(self) -> Size { @options.table_capacity / 8 }

// Nothing can join a body that the table has forgotten, so unless it's shared, its string goes back
// to a chunk. Those that were forgotten last wait for the next batch, since a string that refilled
// its gap at once could keep a chunk of duplicates that was about to be emptied.
fn Sharing.repack_batch(edit self, edit objects: Objects, edit bodies: Bodies) {
  proved require bodies.serves(objects.places())
  claim has_only_shared(objects, bodies, old objects, old bodies)
    and bodies.seals_nothing(old bodies)
  claim seals_no_string(objects, bodies, old objects, old bodies)
  claim moves_only_sealed(objects, old objects, old bodies)

  batch = @forgotten[..@repack_batch_size()]
  for body in batch { bodies.prefetch_body(body) }
  for body in batch {
    slot = bodies.lone_string(body) else continue
    objects.prefetch(slot)
    @matcher.prefetch(bodies, body)
  }

  for body in batch {
    if bodies.hash_of(body) is not none and not @matcher.lists(bodies, body) {
      repack(edit objects, edit bodies, body)
    }
  }

  @forgotten.remove_range(0, @repack_batch_size())
}

// Call this in each collection. A string whose copies have gone only needs its body while the table
// lists it.
pub fn Sharing.repack_deserted(self, edit objects: Objects, edit bodies: Bodies) {
  proved require bodies.serves(objects.places())
  claim has_only_shared(objects, bodies, old objects, old bodies)
    and bodies.seals_nothing(old bodies)
  claim seals_no_string(objects, bodies, old objects, old bodies)

  for group in bodies.take_deserted() {
    group.each(body => if not @matcher.lists(bodies, body) {
      repack(edit objects, edit bodies, body)
    })
  }
}

fn repack(edit objects: Objects, edit bodies: Bodies, body: BodyId) {
  proved require bodies.serves(objects.places())
  claim has_only_shared(objects, bodies, old objects, old bodies)
    and bodies.seals_nothing(old bodies)
  claim seals_no_string(objects, bodies, old objects, old bodies)
  claim if (old bodies).is_shareable(body) { moves_only_sealed(objects, old objects, old bodies) }

  spec before = bodies
  if bodies.lone_string(body) is some(slot) and objects.has_body(slot, body) {
    site = objects.site(slot, bodies.chunks)
    place = bodies.repack(objects.place(slot), site)
    proof others_are_kept(before, bodies, objects.places(), slot, place)
    objects.set_place(slot, place, site)
  } else {
    bodies.forget_origin(body)
  }
}

// Returns none if the string that it takes has been edited, or the work or the budget runs out.
inline fn Sharing.next_job(
  edit self,
  edit ahead: Lookahead,
  objects: Objects,
  bodies: Bodies,
  edit budget: Size,
) -> Job? {
  claim if result is some(job) { (old @queued).has(job.slot) and not @edited.has(job.slot) }
  claim budget <= old budget and ahead.savings + budget <= old ahead.savings + old budget
  claim every slot: Slot {
    if @queued.has(slot) { (old @queued).has(slot) and result?.slot != slot }
  }

  slot = try @sites.next(
    edit budget,
    (queued, site) => is_queued_at(@queued, objects, bodies, queued, site),
  )
  check_queued(@queued, slot)
  @queued.remove(slot)
  ahead.savings += 1
  if @edited.has(slot) { none } else { Job { slot } }
}
