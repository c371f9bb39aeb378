import ./summit { Summit, moves_until_bell }

test "a game records just the moves that were allowed, and the sides take turns" (
  summit: Summit,
  tries: List<Move>,
) {
  var game = Game(Position(summit.deal(1), :gold, moves_until_bell))
  var made = List<Move>()
  for move in tries {
    if game.play(move) is none { made.push(move) }
  }

  expect game.moves() == made
  expect (game.now().turn == :gold) == (made.size % 2 == 0)
}
