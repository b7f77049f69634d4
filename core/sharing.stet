// Points equal strings at one body. This file has the state, and hears of each string that's made,
// edited or removed. Its parts follow a string from there:
//
// - cohorts.stet ages it.
// - queueing.stet queues it once it's old enough.
// - examining.stet looks for its twin, and guessing.stet is a quicker way to do that.
// - repacking.stet puts it back in a chunk, if nothing else comes to share its body.

part cohorts, examining, guessing, queueing, repacking, sharing_rules

import ./ages { Ages }
import ./bodies {
  Bodies, BodyId, Place, all_are_kept, has_joined, no_body, others_are_kept, uses_body,
}
import ./chunks { Chunks, Piece }
import ./guesses
import ./id_sets { Group, IdLog, IdSet }
import ./matcher { Matcher, Outcome }
import ./objects { Changes, Objects }
import ./options { Options }
import ./reading { Unread }
import ./roster { Roster }
import ./sites { Run, SiteId, Sites }
import ./slots { Slot }

pub type Sharing {
  pub readonly options: Options,
  pub readonly matcher: Matcher,
  pub sites: Sites,
  pub readonly ages: Ages,
  edited: IdLog = IdLog.new(),  // The strings edited or removed since the last collection.
  cohorts: List<Cohort> = [],   // The young strings that have survived one, oldest first.

  // The strings in the sites' queues. One that's edited stays there until the next collection, and
  // is skipped if its turn comes first.
  queued: IdSet = IdSet.new(),

  paused: Job? = none,

  // Bodies that the table has forgotten, oldest first. An id here may have died or been reused.
  forgotten: List<BodyId> = [],
}
  // The table and its guesses are always the size that was chosen.
  claim @matcher.capacity() == @options.table_capacity
  claim @ages.min_age == @options.min_age
  claim every method { @options == old @options }

pub fn Sharing.new(options: Options) -> Sharing {
  claim result.options == options

  Sharing {
    options,
    matcher: Matcher.new(options.table_capacity),
    sites: Sites.new(options.sample_every),
    ages: Ages.new(options.min_age),
  }
}

pub inline fn Sharing.note_made(edit self, slot: Slot) { @ages.restart(slot) }

// These two only matter to proofs. Call the first before a body's copies are made, and then the
// second for each, in place of `note_made`.
pub inline fn Sharing.note_shared(edit self, original: Slot, body: BodyId) {
  @ages.pass_to_body(original, body)
}

pub inline fn Sharing.note_copied(edit self, original: Slot, copied: Slot) {
  claim @has_only_dated(old self, copied) and identical(@matcher, old @matcher)
  claim @ages.written_at(copied) == (old @ages).written_at(original)

  @ages.pass_to_copy(original, copied)
}

pub inline fn Sharing.note_edited(edit self, slot: Slot) {
  @ages.restart(slot)
  @edited.add(slot)
  if @paused?.slot == slot { @abandon() }
}

// Call this when an edit removes a part. Its slot may be reused before the next collection, so it
// has to leave its queue now. It leaves its cohort then, as an edited string does.
pub fn Sharing.note_removed(edit self, slot: Slot, objects: Objects, chunks: Chunks) {
  claim every other: Slot {
    @queued.has(other) == ((old @queued).has(other) and other != slot)
      and @edited.has(other) == ((old @edited).has(other) or other == slot)
      and @ages.age_of(other) == if other == slot { 0 } else { (old @ages).age_of(other) }
  }

  claim @matcher.bytes_read() == (old @matcher).bytes_read()
  claim @has_dropped_search(old self, slot)

  @note_edited(slot)
  @leave_queues(Group.of(slot), objects, chunks)
}

fn Sharing.abandon(edit self) {
  @paused = none
  @matcher.abandon()
}

// Says whether a string is old enough, and hasn't been examined.
pub fn Sharing.is_waiting(self, slot: Slot) -> Bool {
  (@queued.has(slot) and not @edited.has(slot)) or @paused?.slot == slot
}
