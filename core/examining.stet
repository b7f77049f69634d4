// Looks for each waiting string's twin. The string joins that body, or else has its own listed.

part of sharing

// A string that's being examined, and how many bytes have been read for it so far.
type Job { slot: Slot, bytes_read: Size = 0 }

// Examines waiting strings until there are no more, or the budget is 0.
pub fn Sharing.examine(edit self, edit objects: Objects, edit bodies: Bodies, edit budget: Size) {
  proved require bodies.serves(objects.places()), bodies.is_settled(), @can_resume(objects, bodies)
  proved require @keeps_young_out(objects, bodies)
  claim budget <= old budget and @keeps_young_out(objects, bodies)
  claim @matcher.bytes_read() - (old @matcher).bytes_read() <= old budget - budget
  claim has_only_shared(objects, bodies, old objects, old bodies) and @can_resume(objects, bodies)

  spec (start, start_bodies) = (objects, bodies)
  var ahead = Lookahead {}
  while budget > 0 {
    invariant has_only_shared(objects, bodies, start, start_bodies) and @can_resume(objects, bodies)
    invariant ahead.is_true(@queued, objects) and @keeps_young_out(objects, bodies)
    invariant @matcher.bytes_read() + ahead.savings + budget
      <= (old @matcher).bytes_read() + old budget

    if @paused is none {
      if not @sites.find_turn(Roster(@queued, objects, bodies)) { break }
      if @join_run(edit ahead, edit objects, edit bodies, edit budget) { continue }
    }

    @examine_next(edit ahead, edit objects, edit bodies, edit budget)
    if @is_repack_due() { @repack_batch(edit objects, edit bodies) }
  }

  @sites.shrink_if_due(Roster(@queued, objects, bodies))
}

fn Sharing.examine_next(
  edit self,
  edit ahead: Lookahead,
  edit objects: Objects,
  edit bodies: Bodies,
  edit budget: Size,
) {
  proved require bodies.serves(objects.places()), bodies.is_settled(), @can_resume(objects, bodies)
  proved require ahead.is_true(@queued, objects), @paused is none or ahead.end == 0
  proved require @keeps_young_out(objects, bodies)
  claim budget <= old budget and (@paused is none or budget == 0)
  claim has_only_shared(objects, bodies, old objects, old bodies) and @can_resume(objects, bodies)
  claim ahead.is_true(@queued, objects) and @keeps_young_out(objects, bodies)
  claim @matcher.bytes_read() + ahead.savings + budget
    <= (old @matcher).bytes_read() + old ahead.savings + old budget

  var job = @next_job(edit ahead, edit objects, edit bodies, edit budget) else return
  outcome = @search(edit job, objects, bodies, edit budget)
  body: BodyId? = match outcome {
    :paused => {
      @paused = job
      return
    }
    :equal(twin) => {
      join_twin(edit objects, edit bodies, job.slot, twin)
      twin
    }
    :unique(hash) => @list(edit objects, edit bodies, job.slot, hash)
  }

  if body is some(found) { ahead.correct(job.slot, found, edit @matcher) }
  @sites.learn(outcome is :equal(_), job.bytes_read)
}

// Returns the paused job, or else starts one for the next string, unless that needs no search.
inline fn Sharing.next_job(
  edit self,
  edit ahead: Lookahead,
  edit objects: Objects,
  edit bodies: Bodies,
  edit budget: Size,
) -> Job? {
  proved require bodies.serves(objects.places())

  if @paused.take() is some(job) { return job }
  slot = try @dequeue(edit ahead, objects, bodies, edit budget)
  if @reuse_search(slot, edit objects, edit bodies) { none } else { Job { slot } }
}

// Takes a job's search as far as the budget allows, and counts the work.
inline fn Sharing.search(
  edit self,
  edit job: Job,
  objects: Objects,
  bodies: Bodies,
  edit budget: Size,
) -> Outcome {
  proved require @ages.is_old(job.slot)

  bytes = @ages.bytes_to_compare(objects, bodies, job.slot, objects.place(job.slot))
  budget_before = budget
  outcome = @matcher.search(bodies, bytes, edit budget)
  job.bytes_read += budget_before - budget
  @sites.count_work(budget_before - budget)
  outcome
}

// A body that copies share is only examined for one of its strings, and the rest go by what was
// found. Returns false if this string needs a search of its own.
inline fn Sharing.reuse_search(
  self,
  slot: Slot,
  edit objects: Objects,
  edit bodies: Bodies,
) -> Bool {
  proved require bodies.serves(objects.places())
  claim has_only_shared(objects, bodies, old objects, old bodies)
  claim (identical(objects, old objects) and identical(bodies, old bodies))
    or (result and has_followed(slot, objects, bodies, old objects, old bodies))

  place = objects.place(slot)
  body = place.body() else return false
  if not bodies.is_copied(body) { return false }
  twin = bodies.twin_of(body) else return @matcher.lists(bodies, body)
  join(edit objects, edit bodies, slot, place, twin, objects.site(slot, bodies.chunks))
  true
}

// Moves a string to the twin that its search found, and leaves word for any copies to follow.
inline fn join_twin(edit objects: Objects, edit bodies: Bodies, slot: Slot, twin: BodyId) {
  proved require bodies.serves(objects.places()), bodies.is_shareable(twin)
  proved require objects.text_at(bodies, slot) == bodies.contents(:own(twin))

  (place, site) = (objects.place(slot), objects.site(slot, bodies.chunks))
  if place.body() is some(left) { bodies.note_twin(left, twin) }
  join(edit objects, edit bodies, slot, place, twin, site)
}

// Points a string at a body in place of its own bytes.
inline fn join(
  edit objects: Objects,
  edit bodies: Bodies,
  slot: Slot,
  place: Place,
  body: BodyId,
  site: SiteId,
) {
  proved require bodies.serves(objects.places()), objects.string_at(slot) == place
  claim has_joined(objects.string_at(slot), body)
  claim objects.places() == (old objects).places().with_item_at(slot, objects.string_at(slot))
  claim has_only_shared(objects, bodies, old objects, old bodies)
  claim seals_only(slot, objects, bodies, old objects, old bodies)

  // A string only ever joins a body whose bytes are identical to its own.
  proved require bodies.is_shareable(body) and bodies.contents(:own(body)) == bodies.contents(place)

  spec before = bodies
  joined = bodies.join(place, body)
  proof others_are_kept(before, bodies, objects.places(), slot, joined)
  objects.set_place(slot, joined, site)
}

// Puts a string that has no twin in the table, and returns its body. Returns none if the store is
// full.
inline fn Sharing.list(
  edit self,
  edit objects: Objects,
  edit bodies: Bodies,
  slot: Slot,
  hash: u64,
) -> BodyId? {
  proved require bodies.serves(objects.places())

  if not bodies.has_room() { return none }
  body = seal(edit objects, edit bodies, slot, hash)
  if @matcher.list(hash, body) is some(forgotten) { @forgotten.push(forgotten) }
  body
}

// Gives a string a body that others may join.
inline fn seal(edit objects: Objects, edit bodies: Bodies, slot: Slot, hash: u64) -> BodyId {
  proved require bodies.serves(objects.places())

  place = objects.place(slot)
  if place.body() is some(body) and bodies.is_copied(body) {
    seal_copied(objects, edit bodies, slot, body, hash)
    return body
  }

  seal_private(edit objects, edit bodies, slot, place, hash, objects.site(slot, bodies.chunks))
}

// The string has its bytes to itself, and may have to leave a chunk.
inline fn seal_private(
  edit objects: Objects,
  edit bodies: Bodies,
  slot: Slot,
  place: Place,
  hash: u64,
  site: SiteId,
) -> BodyId {
  proved require bodies.serves(objects.places()), objects.string_at(slot) == place
  proved require bodies.copied_body(place) is none
  claim objects.places() == (old objects).places().with_item_at(slot, :own(result))
  claim has_only_shared(objects, bodies, old objects, old bodies)
  claim seals_only(slot, objects, bodies, old objects, old bodies)

  spec before = bodies
  body = bodies.seal(place, hash, slot)
  proof others_are_kept(before, bodies, objects.places(), slot, :own(body))
  objects.set_place(slot, :own(body), site)
  body
}

// Copies may share the body already, so the string stays where it is.
fn seal_copied(objects: Objects, edit bodies: Bodies, slot: Slot, body: BodyId, hash: u64) {
  proved require bodies.serves(objects.places()), uses_body(objects.string_at(slot), body)
  claim has_only_shared(objects, bodies, objects, old bodies)
  claim every other: Slot {
    if uses_body(objects.string_at(other), body) {
      objects.is_sealed_at(bodies, other)
    } else {
      objects.has_same_string(bodies, objects, old bodies, other)
    }
  }

  bodies.seal_copied(body, hash, slot, string => objects.has_body(string, body))
}
