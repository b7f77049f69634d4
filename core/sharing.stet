// Ages the strings that survive, queues those that are old enough, and points equal ones at one
// body.

import bitset { BitSet }

import ./bodies { Bodies }
import ./matcher { Matcher }
import ./objects { Objects, Slot }
import ./options { Options }

pub type Sharing {
  pub readonly options: Options,
  pub matcher: Matcher,
  young: BitSet = BitSet.new(),

  // The strings that are old enough, and haven't been examined. The queue may also hold strings
  // that have since been edited or freed, but it loses those before any more are added.
  waiting: BitSet = BitSet.new(),
  queue: Deque<Slot> = Deque(),
  has_stale_entries: Bool = false,

  // The string whose search was paused when the budget ran out.
  paused: Slot? = none,
}

pub fn Sharing.new(options: Options) -> Sharing {
  Sharing { options, matcher: Matcher.new(options.table_capacity) }
}

// Call this when a string has been made or edited.
pub fn Sharing.note_written(edit self, slot: Slot) {
  @stop_waiting(slot)
  @young.add(slot)
}

pub fn Sharing.note_freed(edit self, slot: Slot) {
  @stop_waiting(slot)
  @young.remove(slot)
}

fn Sharing.stop_waiting(edit self, slot: Slot) {
  if not @waiting.remove(slot) { return }
  @has_stale_entries = true
  if @paused == slot {
    @paused = none
    @matcher.abandon()
  }
}

// Call this once in each collection, after the sweep.
pub fn Sharing.age_survivors(edit self, edit objects: Objects, edit bodies: Bodies) {
  if replace(edit @has_stale_entries, false) { @queue.retain(slot => @waiting.has(slot)) }

  var still_young = BitSet.new()
  for position in @young.iter() {
    slot = u32(position)
    edit header = objects.header(slot)
    header.age += 1
    if header.age < @options.min_age {
      still_young.add(slot)
    } else if bodies.size_of(header.body) > 0 {  // An empty string has no bytes to save.
      bodies.seal(header.body)
      @waiting.add(slot)
      @queue.push_back(slot)
    }
  }

  @young = still_young
}

// Examines waiting strings until there are no more, or the budget is 0.
pub fn Sharing.examine(edit self, edit objects: Objects, edit bodies: Bodies, edit budget: Size) {
  claim budget <= old budget

  while budget > 0 {
    slot = @paused.take() else @next_waiting(edit budget) else return
    edit header = objects.header(slot)
    if header.age < @options.min_age { panic("a waiting string is old enough") }

    match @matcher.search(bodies, header.body, edit budget) {
      :paused => {
        @paused = slot
        return
      }
      :equal(body) => {
        bodies.add_user(body)
        bodies.remove_user(header.body)
        header.body = body
      }
      :unique => {}
    }

    @waiting.remove(slot)
  }
}

fn Sharing.next_waiting(edit self, edit budget: Size) -> Slot? {
  claim budget <= old budget

  while budget > 0 {
    slot = try @queue.pop_front()
    budget -= 1
    if @waiting.has(slot) { return slot }
  }

  none
}
