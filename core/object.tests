test "a place reads back as it was set, and leaves the holds alone" (
  place: Place,
  site: u32,
  holds: u8,
) {
  var object = Object.new()
  for _ in 0..holds % (max_holds + 1) { object.add_hold() }
  object.set_place(place, site)
  expect object.place() == place
    and object.has_max_holds() == (holds % (max_holds + 1) == max_holds)

  for _ in 0..holds % (max_holds + 1) { object.drop_hold() }
  expect object.place() == place and not object.is_held()
}
