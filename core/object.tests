test "a place reads back as it was set, and no hold is lost" (place: Place, site: u32, holds: u8) {
  var object = Object.new(), batches = 0
  for _ in 0..holds { batches += Int(object.add_hold()) }
  object.set_place(place, site)
  for left in reverse 0..Int(holds) {
    expect object.place() == place and object.is_held() and not object.is_part()
    object.drop_hold(() => replace(edit batches, max(batches - 1, 0)) > 0)
    expect object.holds() + batches * hold_batch == left
  }

  expect object.place() == place and not object.is_held()
}
