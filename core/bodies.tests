test "an edit to a shared body leaves the other user's bytes alone" {
  var bodies = Bodies.new()
  shared_id = bodies.seal(bodies.add(0, "Dear Ann"), hash: 0, string: 0)
  users = [Place.own(shared_id), bodies.join(bodies.add(0, "Dear Ann"), shared_id)]
  editor = each(0, 1)
  edited = bodies.splice(users[editor], 5, 8, "Bo")
  expect bodies.text(edited) == "Dear Bo" and bodies.text(users[1 - editor]) == "Dear Ann"
}

test "appending to two strings in turn takes room in proportion to their size" {
  var bodies = Bodies.new()
  var places = [bodies.add(0, ""), bodies.add(0, "")]
  for size in 0..2000 {
    for edit place in places { place = bodies.splice(place, size, size, "x") }
  }

  expect bodies.live_bytes() == 4000 and bodies.arena_size() <= 5 * 4000
}

test "a repacked string refills its own gap, unless its chunk has been freed since" {
  var bodies = Bodies.new()
  (place, neighbor) = (bodies.add(0, "Dear Ann"), bodies.add(0, "Dear Bo"))
  id = bodies.seal(place, hash: 0, string: 7)
  is_chunk_freed = each(false, true)
  if is_chunk_freed { bodies.remove(neighbor) }
  newcomer = bodies.add(0, "Dear Kim")  // This may be just where the gap was.
  expect bodies.lone_string(id) == 7

  repacked = bodies.repack(:own(id), 0)
  expect (repacked == place) != is_chunk_freed and repacked is :packed(_) and not bodies.is_live(id)
  expect bodies.text(repacked) == "Dear Ann" and bodies.text(newcomer) == "Dear Kim"
  expect bodies.arena_size() == bodies.live_bytes()
}

type Step = add(Bool, Text) | share(u8) | drop(u8) | splice(u8, u8, u8, Text) | compact
type User { place: Place, text: Text }

test "each user reads what it would from a text of its own" (steps: List<Step>) {
  var bodies = Bodies.new(), users = List<User>()
  for step in steps {
    match step {
      :add(site, text) => users.push(User { place: bodies.add(u32(Int(site)), text), text })
      :share(pick) => if not users.is_empty() {
        edit user = users[Int(pick) % users.size]
        if user.place is not :joined(_, _) {
          user.place = :own(bodies.seal(user.place, hash: 0, string: 0))
        }

        :own(id) | :joined(id, _) = user.place else panic("it has been sealed")
        users.push(User { place: bodies.join(bodies.add(0, user.text), id), text: user.text })
      }
      :drop(pick) => if not users.is_empty() {
        bodies.remove(users.remove(Int(pick) % users.size).place)
      }
      :splice(pick, first, length, text) => if not users.is_empty() {
        edit user = users[Int(pick) % users.size]
        start = user.text.first_bytes(Int(first) % (user.text.size + 1)).size
        end = user.text.first_bytes(start + length).size
        user.place = bodies.splice(user.place, start, end, text)
        user.text.replace_range(start, end, text)
      }
      :compact => {
        bodies.reuse_dead(
          (id, _) => expect not users.any(user => user.place.is_same_memory(:own(id)))
        )
        is_sparse = bodies.chunks.close_sparse()
        for edit user in users {
          if user.place is :packed(piece) and is_sparse[piece.chunk] {
            user.place = bodies.move(piece)
          }
        }

        expect bodies.arena_size() - bodies.live_bytes() <= bodies.arena_size() / 16
        expect not bodies.is_worth_compacting(0)
      }
    }

    expect users.all(user => bodies.text(user.place) == user.text)
    var live_bytes = 0
    for index, user in users {
      is_shared = users[..index].any(earlier => earlier.place.is_same_memory(user.place))
      if not is_shared { live_bytes += user.text.size }
    }

    expect bodies.live_bytes() == live_bytes
  }
}
