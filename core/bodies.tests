test "an edit to a shared body leaves the other user's bytes alone" {
  var bodies = Bodies.new()
  shared_id = bodies.add("Dear Ann")
  bodies.seal(shared_id)
  bodies.add_user(shared_id)
  edited = bodies.splice(shared_id, 5, 8, "Bo")
  expect bodies.bytes(edited) == "Dear Bo".bytes and bodies.bytes(shared_id) == "Dear Ann".bytes
}

test "appending to two strings in turn takes room in proportion to their size" {
  var bodies = Bodies.new()
  var ids = [bodies.add(""), bodies.add("")]
  for size in 0..2000 {
    for edit id in ids { id = bodies.splice(id, size, size, "x") }
  }

  expect bodies.live_bytes == 4000 and bodies.arena_size() <= 5 * 4000
}

type Step = add(List<u8>) | share(u8) | drop(u8) | splice(u8, u8, u8, List<u8>) | compact
type User { id: BodyId, bytes: List<u8> }

test "each user reads what it would from a list of its own" (steps: List<Step>) {
  var bodies = Bodies.new(), users = List<User>()
  for step in steps {
    match step {
      :add(bytes) => users.push(User { id: bodies.add(bytes), bytes })
      :share(pick) => if not users.is_empty() {
        user = users[Int(pick) % users.size]
        bodies.seal(user.id)
        bodies.add_user(user.id)
        users.push(user)
      }
      :drop(pick) => if not users.is_empty() {
        bodies.remove_user(users.remove(Int(pick) % users.size).id)
      }
      :splice(pick, first, length, bytes) => if not users.is_empty() {
        edit user = users[Int(pick) % users.size]
        start = Int(first) % (user.bytes.size + 1)
        end = min(start + length, user.bytes.size)
        user.id = bodies.splice(user.id, start, end, bytes)
        user.bytes.replace_range(start, end, bytes)
      }
      :compact => {
        new_ids = bodies.compact()
        for edit user in users { user.id = new_ids[user.id] }
        expect bodies.arena_size() == bodies.live_bytes and not bodies.is_worth_compacting()
      }
    }

    expect users.all(user => bodies.bytes(user.id) == user.bytes)
    sizes = Map.of(users, user => (user.id, user.bytes.size))
    expect bodies.live_count == sizes.size and bodies.live_bytes == sizes.values().sum()
  }
}
