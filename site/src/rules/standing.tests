import ./helpers { rack_of }

test "a delegation with a majority of its own comes first, with all the leverage" {
  standings = rank_delegations(rack_of([4, 4, 4, 56, 4, 4, 4, 4, 4, 4, 4, 4]))
  expect standings[0].coat.delegation == :drevia
  expect standings[0].vote_share == 56.0 and standings[0].leverage_share == 100.0
  expect standings[1].vote_share == 4.0 and standings[1].leverage_share == 0.0
}

test "the kingmaker may be needed only as a bridge, and a passenger never is one" {
  votes: List<u8> = [30, 2, 30, 1, 5, 5, 5, 5, 5, 4, 4, 4]
  expect kingmaker(rack_of(votes, "GGGG .... ...."), :gold) == 1
}
