fn neighbors_of(room: Room, peg: Peg) -> List<Peg> {
  group.all_pegs.filter(other => room.are_neighbors(peg, other))
}

test "a coat hangs beside the next on its rail, and those that overlap it above and below" {
  room = Room(["o o o o", " o o o o", "o o o o"])
  expect neighbors_of(room, 0) == [1, 4]
  expect neighbors_of(room, 5) == [1, 2, 4, 6, 9, 10]
  expect neighbors_of(room, 7) == [3, 6, 11]
}

test "word doesn't cross a gap in a rail" {
  room = Room([" o o o o", "o o   o o", " o o o o"])
  expect neighbors_of(room, 5) == [0, 1, 4, 8, 9]
  expect room.reach(4, group.of([4, 5, 6, 7])) == group.of([4, 5])
  expect room.reach(4, group.of([1, 2, 4, 5, 6, 7])) == group.of([1, 2, 4, 5, 6, 7])
}
