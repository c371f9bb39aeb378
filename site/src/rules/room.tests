test "a coat hangs beside the next on its rail, and those that overlap it above and below" {
  room = Room(["o o o o", " o o o o", "o o o o"])
  expect room.neighbors_of(0) == [1, 4]
  expect room.neighbors_of(5) == [1, 2, 4, 6, 9, 10]
  expect room.neighbors_of(7) == [3, 6, 11]
}

test "word doesn't cross a gap in a rail" {
  room = Room([" o o o o", "o o   o o", " o o o o"])
  expect room.neighbors_of(5) == [0, 1, 4, 8, 9]
  expect room.reach(4, group.of([4, 5, 6, 7])) == group.of([4, 5])
  expect room.reach(4, group.of([1, 2, 4, 5, 6, 7])) == group.of([1, 2, 4, 5, 6, 7])
}
