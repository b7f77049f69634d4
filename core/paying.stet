// Which of a body's strings pays for it in the report. The rest save its size.
//
// A body's strings come in waves, and the one that pays is in the oldest, which starts as just its
// first string. Strings only join the next wave, so the payer doesn't change until it leaves. When
// a wave has all gone, the next takes over. There are never more than two, so it's enough to know
// whether a wave is odd or even.
//
// Each string's Place has its wave, and each Body has its `paying_wave`. Only this file compares or
// changes them.

part of bodies

// A body's first wave is even.
pub type Wave = even | odd

fn Wave.next(self) -> Wave {
  if self is :even { :odd } else { :even }
}

inline fn Place.wave(self) -> Wave {
  if self is :joined(_, wave) { wave } else { :even }
}

inline fn Body.joining_wave(self) -> Wave { @paying_wave.next() }

// How many more strings than one each body's paying wave has. Few have any, so this is kept out of
// Body, and stops at the last body that needs it.
type Payers { extra: List<u32> = [] }

// Call this once the string no longer counts among the body's users.
inline fn Payers.note_removed(edit self, edit body: Body, removal: Removal) {
  if removal.wave != body.paying_wave or body.users == 0 { return }
  if edit @extra.get(removal.id) is some(extra) and extra > 0 {
    extra -= 1
  } else {
    body.paying_wave = body.paying_wave.next()
    if body.users > 1 { @set_extra(removal.id, body.users - 1) }
  }
}

fn Payers.set_extra(edit self, id: BodyId, count: u32) {
  @extra.grow_to(Int(id) + 1, 0)
  @extra[id] = count
}

// Chooses the payers for one report.
pub type Bill { paid_for: BitSet }

pub fn Bill.new() -> Bill { Bill { paid_for: BitSet.new() } }

// Call this once for each string, and it returns true for those that pay. A body's owner does, or
// if that has gone, the first string of its paying wave to be charged.
pub inline fn Bill.charge(edit self, bodies: Bodies, place: Place) -> Bool {
  :joined(id, wave) = place else return true
  wave == bodies.bodies[id].paying_wave and @paid_for.add(id)
}
