import ./helpers { lopsided_votes, plainly_wins, rack_of, random_rack }

fn winner_of(ribbons: Text) -> Side? { rack_of(lopsided_votes, ribbons).winner() }

test "exactly half the votes isn't enough, and one more is" {
  expect winner_of("GG.. .... ....") is none
  expect winner_of("GGG. .... ....") == :gold
  expect winner_of("GGRR RRRR RRRR") is none
}

test "a majority in two pieces doesn't win" {
  expect winner_of("RR.R .... ....") is none
  expect winner_of("RRGR .... ....") is none
  expect winner_of("RRRR .... ....") == :rose
}

test "a side's bloc is the one with the most votes, and not the most coats" {
  rack = rack_of(lopsided_votes, "G... .... .GGG")
  expect rack.bloc(:gold) == group.of([0])
  expect rack.bloc(:rose) == group.of([])
}

test "the winner agrees with a plain search" (seed: u32) {
  rack = random_rack(seed)
  for side in Side.all { expect (rack.winner() == side) == plainly_wins(rack, side) }
}
