import ./helpers {
  after_pins, arvenia, borduk, borduk_in_peril, calmora, drevia, elsmark, fenwald, galdor,
  hall_neighbors, hesper, ixmoor, kestany, lopsided_votes, midgame, play, rack_of,
}

fn start(ribbons: Text, moves_left: Size = 10) -> Position {
  Position(rack_of(lopsided_votes, ribbons), :gold, moves_left)
}

test "an empty hall has a dozen pins and 23 swaps" {
  expect start(".... .... ....").moves().size == 35
}

test "a ribbon can't be pinned over another, and only neighbors swap" {
  position = start("GR.. .... ....")
  expect position.refusal(:pin(0)) == :already_pinned
  expect position.refusal(:pin(1)) == :already_pinned
  expect position.refusal(:swap(0, 2)) == :not_neighbors
  expect position.refusal(:swap(3, 4)) == :not_neighbors
  expect position.refusal(:swap(3, 3)) == :not_neighbors
}

test "a swap can't be reversed at once, from either end, but can a move later" {
  swapped = play(start(".... .... ...."), :swap(1, 5))
  expect swapped.refusal(:swap(1, 5)) == :reverses_swap
  expect swapped.refusal(:swap(5, 1)) == :reverses_swap
  expect swapped.allows(:swap(5, 6))
  expect play(swapped, :pin(0)).allows(:swap(1, 5))
}

test "a swap that joins up the other side's majority wins it for them" {
  blunder = play(start("RR.R .... ...."), :swap(2, 3))
  expect blunder.outcome == :won(:rose)
  expect blunder.refusal(:pin(8)) == :game_over
}

test "the bell ends the game, though the very last move can still win it" {
  position = start("GG.. .... ....", moves_left: 1)
  expect play(position, :pin(11)).outcome == :deadlock
  expect play(position, :pin(2)).outcome == :won(:gold)
}

test "a threat is a majority that the other side has time to complete" {
  expect start("RR.. .... ....").is_under_threat()
  expect not start("RR.. .... ....", moves_left: 1).is_under_threat()
  expect not start("GG.. .... ....").is_under_threat()
}

test "a poach turns a ribbon, passes the favor and uses a move" {
  before = after_pins([calmora, borduk, arvenia])
  expect before.contest(calmora) == Contest { pressure: 609, leverage: 421 }
  now = play(before, :poach(calmora))
  expect now.rack.wearing(:rose) == group.of([borduk, calmora])
  expect now.favor == :gold and now.turn == :gold and now.moves_left == 26
}

test "a poach needs the favor, and a coat of the other ribbon" {
  expect after_pins([borduk, calmora]).refusal(:poach(calmora)) == :no_favor
  expect after_pins([calmora, borduk, arvenia], favor: none).refusal(:poach(calmora)) == :no_favor
  position = after_pins([arvenia, borduk, fenwald, calmora, ixmoor])
  expect position.refusal(:poach(each(calmora, hesper))) == :not_theirs
}

test "a far-off swap changes the pressure, which has to be strictly greater" {
  tied = play(after_pins([calmora, drevia]), :swap(kestany, fenwald))
  expect tied.contest(calmora) == Contest { pressure: 414, leverage: 414 }
  expect tied.refusal(:poach(calmora)) == Refusal.too_little_pressure(calmora)
  tipped = play(after_pins([calmora, drevia]), :swap(arvenia, kestany))
  expect tipped.contest(calmora) == Contest { pressure: 426, leverage: 412 }
  expect tipped.allows(:poach(calmora))
}

test "neighbors add up their pressure, and a coat's friends are no defense" {
  before = after_pins([borduk, elsmark, arvenia, hesper, calmora])
  expect before.open_to_poach() == group.of([borduk])
  expect before.contest(borduk) == Contest { pressure: 922, leverage: 609 }
  now = play(before, :poach(borduk))
  expect now.contest(hesper) == Contest { pressure: 421, leverage: 399 }
  expect now.allows(:poach(hesper))
}

test "a poached coat can't be poached again, wherever it's swapped to" {
  var position = after_pins([calmora, borduk, arvenia])
  for move in [
    Move.poach(calmora),
    :pin(drevia),
    :pin(fenwald),
    :pin(hesper),
    :swap(calmora, drevia),
  ] {
    position = play(position, move)
  }

  // Calmora now hangs on Drevia's peg.
  expect position.contest(drevia) == Contest { pressure: 798, leverage: 432 }
  expect position.refusal(:poach(drevia)) == :already_poached
  expect position.contest(borduk) == Contest { pressure: 798, leverage: 606 }
  expect position.open_to_poach() == group.of([borduk])
}

test "a poach that joins exactly half the votes doesn't win" {
  now = play(
    after_pins([borduk, calmora, arvenia, drevia, galdor, hesper, fenwald]),
    :poach(borduk),
  )
  expect now.rack.votes(now.rack.bloc(:rose)) == 50 and now.outcome == :open
}

test "a poach can threaten a majority and complete it, even as the last move" {
  warned = after_pins(borduk_in_peril, moves_left: each(10, 30))
  expect warned.is_under_threat()
  before = play(warned, :pin(ixmoor))
  expect before.moves().filter(move => before.wins_by(move)) == [Move.poach(borduk)]
}

test "the poaches that are allowed, listed and shown agree with a plain reading of the rule" (
  seed: u32,
  favor: Side,
) {
  position = midgame(:hotel, seed, favor: favor)
  coats = position.rack.coats
  holder = if coats.count(coat => coat.is_poached) % 2 == 0 { favor } else { favor.other() }
  expect position.favor == holder
  tips = leverage.in_cloakroom(position.rack)
  (shown, listed) = (position.open_to_poach(), position.moves())
  for peg in all_pegs {
    pressure = hall_neighbors[peg].filter(it => coats[it].ribbon == holder).sum(it => tips[it])
    is_open =
      coats[peg].ribbon == holder.other() and not coats[peg].is_poached and pressure > tips[peg]
    expect has(shown, peg) == is_open
    expect position.allows(:poach(peg)) == (is_open and position.turn == holder)
    expect listed.has(:poach(peg)) == (is_open and position.turn == holder)
  }
}
