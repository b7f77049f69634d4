// The fast way to examine strings, for a run of duplicates whose bodies can be guessed. It counts
// the same work as `examine_next` would, and has the same effects.

part of sharing

const batch_size = 32

// How far ahead in a site's queue the objects, and the bytes of long strings, are fetched.
const object_distance = 48
const bytes_distance = 8
const long_size = 192

// A short string's key costs about what a good guess saves, so it leaves this much for long ones.
const long_string_reserve = 4096

type Guess { slot: Slot, piece: Piece, key: guesses.Key, body: BodyId }

const no_guess = Guess {
  slot: 0,
  piece: Piece { chunk: 0, start: 0, size: 0 },
  key: 0,
  body: no_body,
}

// The guesses for the next few strings in a site's queue. They're made together, so that their
// waits for memory overlap. They last for one call of `examine`.
type Lookahead {
  guesses: [Guess; batch_size] = [no_guess; batch_size],
  next: Size = 0,
  end: Size = 0,

  // Work that has been counted, but for which no byte was read. That's 1 for each string that's
  // taken from a queue, and the hashing that a good guess saves. Guessing is paid for from this, so
  // the bytes that are really read never pass the work that's counted.
  savings: Size = 0,
}

// A string that's still queued is where its guess says that it is.
spec fn Lookahead.is_true(self, queued: IdSet, objects: Objects) -> Bool {
  @end <= batch_size and every i in 0..@end {
    if queued.has(@guesses[i].slot) { @guesses[i].is_true(objects) }
  }
}

spec fn Guess.is_true(self, objects: Objects) -> Bool {
  objects.string_at(@slot) == :packed(@piece)
}

inline fn Guess.bytes(self, ages: Ages, objects: Objects, bodies: Bodies) -> Unread {
  proved require @is_true(objects) and ages.is_old(@slot)

  ages.bytes_to_compare(objects, bodies, @slot, :packed(@piece))
}

// Makes guesses for as many of the run's first strings as it can pay for. It stops at one that
// isn't packed, which includes any that has been edited since it was queued.
fn Lookahead.fill(
  edit self,
  run: Run,
  edit matcher: Matcher,
  queued: IdSet,
  ages: Ages,
  objects: Objects,
  bodies: Bodies,
) {
  proved require every slot: Slot {
    if queued.has(slot) and objects.string_at(slot) is some(:packed(_)) { ages.is_old(slot) }
  }

  claim matcher.bytes_read() + @savings == (old matcher).bytes_read() + old @savings
  claim matcher.capacity() == (old matcher).capacity()
    and matcher.is_idle() == (old matcher).is_idle()
  claim @end <= batch_size and every i in 0..@end { @guesses[i].is_true(objects) }

  var count: Size = 0, time = 0, unpromised = @savings
  while count < batch_size and time < run.time_left {
    invariant count <= batch_size and every i in 0..count {
      @guesses[i].is_true(objects) and ages.is_old(@guesses[i].slot)
    }

    if run.get(count + object_distance) is some(later) { objects.prefetch(later) }
    slot = run.get(count) else break
    piece = objects.piece(slot) else break
    size = Int(piece.size)
    key_size = min(size, guesses.key_size)
    reserve = long_string_reserve * Int(size < 2 * guesses.key_size)
    if size < guesses.min_size or unpromised < key_size + size + reserve { break }

    check_queued(queued, slot)
    bodies.chunks.prefetch_ends(piece)
    @guesses[count].slot = slot
    @guesses[count].piece = piece
    unpromised -= key_size + size
    time += 2 * size
    count += 1
  }

  (@next, @end) = (0, count)
  edit batch = @guesses[..count]
  for edit guess in batch {
    invariant matcher.bytes_read() + @savings == (old matcher).bytes_read() + old @savings

    @savings -= min(guess.piece.size, guesses.key_size)
    guess.key = matcher.key_of(guess.bytes(ages, objects, bodies))
    matcher.guesses.prefetch(guess.key)
  }

  for edit guess in batch {
    guess.body = matcher.guesses.get(guess.key)
    bodies.prefetch_body(guess.body)
  }

  for guess in batch { matcher.prefetch(bodies, guess.body) }
}

// If a string's guess was the last to be tried, it missed. Has the next one like it guess `body`.
inline fn Lookahead.correct(self, slot: Slot, body: BodyId, edit matcher: Matcher) {
  guess = @guesses.get(@next - 1) else return
  if guess.slot == slot { matcher.remember(guess.key, body) }
}

// Returns false if the next string has to be examined in the ordinary way.
fn Sharing.join_run(
  edit self,
  edit ahead: Lookahead,
  edit objects: Objects,
  edit bodies: Bodies,
  edit budget: Size,
) -> Bool {
  proved require bodies.serves(objects.places()), ahead.is_true(@queued, objects)
  proved require @keeps_young_out(objects, bodies)
  claim @keeps_young_out(objects, bodies)
  claim @matcher.bytes_read() + ahead.savings + budget
    <= (old @matcher).bytes_read() + old ahead.savings + old budget
  claim budget <= old budget and @matcher.is_idle() == (old @matcher).is_idle()
  claim has_only_shared(objects, bodies, old objects, old bodies)
    and ahead.is_true(@queued, objects)

  run = @sites.current_run()
  first = run.get(0) else return false
  if ahead.next == ahead.end or ahead.guesses[ahead.next].slot != first {
    ahead.fill(run, edit @matcher, @queued, @ages, objects, bodies)
    if ahead.end == 0 { return false }
  }

  spec (start, start_bodies) = (objects, bodies)
  var count: Size = 0, work: Size = 0, has_missed = false
  for guess in ahead.guesses[ahead.next..ahead.end] {
    invariant has_only_shared(objects, bodies, start, start_bodies)
      and ahead.is_true(@queued, objects)

    invariant @keeps_young_out(objects, bodies)

    // Each byte that's read, even for a wrong guess, comes out of the savings or the counted work.
    invariant @matcher.bytes_read() + ahead.savings
      <= (old @matcher).bytes_read() + old ahead.savings + work

    if work >= run.time_left { break }
    size = Int(guess.piece.size)
    cost = 1 + 2 * size
    if size > long_size
        and run.get(count + bytes_distance) is some(soon)
        and objects.piece(soon) is some(piece) {
      bodies.chunks.prefetch_all(piece)
    }

    has_missed = true
    if guess.body == no_body or work + cost > budget { break }
    ahead.savings -= size
    check_queued(@queued, guess.slot)
    if not @matcher.confirm(bodies, guess.bytes(@ages, objects, bodies), guess.body) { break }

    has_missed = false
    @queued.remove(guess.slot)
    join(edit objects, edit bodies, guess.slot, :packed(guess.piece), guess.body, run.site)
    ahead.savings += cost
    work += cost
    count += 1
  }

  ahead.next += count + Int(has_missed)
  @sites.take_duplicates(count, work)
  budget -= work
  not has_missed
}
