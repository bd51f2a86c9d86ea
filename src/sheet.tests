test "jerseys are in the order of their numbers, whatever zeros lead" (drawn: List<(u8, u8)>) {
  members = drawn.map(((number, width)) => {
    jersey = Int(number).zero_pad(width % 4)
    Member { player: Player.named(jersey), jersey, name: jersey }
  })

  // Of 0 and 00, the shorter is first.
  expect in_jersey_order(members)
    .map(member => (member.jersey.to_int() else panic("it's a number"), member.jersey.size))
    .is_sorted()
}
