test "someone who never reads is cut off, and the others miss nothing" {
  var room = new()
  room.join("ann")
  room.join("bob")
  for _ in 0..2_000 {
    room.join("cy")
    room.leave("cy")
    output = room.take_output("ann")
    expect output.text.ends_with("cy left.\n") and not output.is_last
  }

  output = room.take_output("bob")
  expect output.is_last and output.text.ends_with("\nYou fell too far behind. Goodbye.\n")
  expect output.text.size < max_outbox_size + 100
}
