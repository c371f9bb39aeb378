import ./helpers { play, rack_of }

const votes: List<u8> = [30, 20, 1, 9, 5, 5, 5, 5, 5, 5, 5, 5]

fn start(ribbons: Text, moves_left: Size = 10) -> Position {
  Position(rack_of(votes, ribbons), :gold, moves_left)
}

test "an empty hall has a dozen pins and 23 swaps" {
  expect start(".... .... ....").moves().size == 35
}

test "a ribbon can't be pinned over another, and only neighbors swap" {
  position = start("GR.. .... ....")
  expect position.refusal(:pin(0)) == :already_pinned
  expect position.refusal(:pin(1)) == :already_pinned
  expect position.refusal(:swap(0, 2)) == :not_neighbors
  expect position.refusal(:swap(3, 4)) == :not_neighbors
  expect position.refusal(:swap(3, 3)) == :not_neighbors
}

test "a swap can't be reversed at once, from either end, but can a move later" {
  swapped = play(start(".... .... ...."), :swap(1, 5))
  expect swapped.refusal(:swap(1, 5)) == :reverses_swap
  expect swapped.refusal(:swap(5, 1)) == :reverses_swap
  expect swapped.allows(:swap(5, 6))
  expect play(swapped, :pin(0)).allows(:swap(1, 5))
}

test "a swap that joins up the other side's majority wins it for them" {
  blunder = play(start("RR.R .... ...."), :swap(2, 3))
  expect blunder.outcome == :won(:rose)
  expect blunder.refusal(:pin(8)) == :game_over
}

test "the bell ends the game, though the very last move can still win it" {
  position = start("GG.. .... ....", moves_left: 1)
  expect play(position, :pin(11)).outcome == :deadlock
  expect play(position, :pin(2)).outcome == :won(:gold)
}

test "a threat is a majority that the other side has time to complete" {
  expect start("RR.. .... ....").is_under_threat()
  expect not start("RR.. .... ....", moves_left: 1).is_under_threat()
  expect not start("GG.. .... ....").is_under_threat()
}
