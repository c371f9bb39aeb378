import ./helpers { after_pins, arvenia, borduk, calmora, drevia, hesper, lirrin }
import ./rack { Side }

test "a tap holds a coat, unless it's the one that's held or a neighbor of that" {
  position = after_pins([])
  expect of_tap(position, lirrin, none) == :hold
  expect of_tap(position, drevia, lirrin) == :hold
  expect of_tap(position, hesper, lirrin) == Intent.attempt(:swap(lirrin, hesper))
}

test "a second tap pins an undecided coat, tries to poach the other side's, and lets go of yours" {
  position = after_pins([calmora, borduk, arvenia], favor: each(Side.gold, Side.rose))
  expect of_tap(position, lirrin, lirrin) == Intent.attempt(:pin(lirrin))
  expect of_tap(position, calmora, calmora) == Intent.attempt(:poach(calmora))
  expect of_tap(position, borduk, borduk) == :let_go
}

test "in a classic game, a second tap lets go of a coat of either ribbon" {
  peg = each(calmora, borduk)
  expect of_tap(after_pins([calmora, borduk, arvenia], favor: none), peg, peg) == :let_go
}

test "a tap on the coat that a hint says to swap only holds it" {
  expect of_tap(after_pins([]), lirrin, lirrin, hint: Move.swap(lirrin, hesper)) == :hold
}
