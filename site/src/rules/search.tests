import ./helpers { midgame, play }
import ./summit { Summit }

// Minimax that tries every move, in no special order.
fn plain_outlook(position: Position, prices: Prices, foresight: Int) -> Int {
  if position.outcome == :deadlock { return 0 }
  if position.outcome is :won(side) {
    return (if side == position.turn { 1 } else { -1 }) * (100_000 + position.moves_left)
  }

  if foresight == 0 { return estimate(position, prices) }
  scores = position.moves().map(move => -plain_outlook(play(position, move), prices, foresight - 1))
  scores.max() else panic("an open game has a move")
}

test "pruning never costs the search its best move" {
  set_time_limit(120s)
  position = midgame(
    Summit.all[each(0..Summit.all.size)],
    u32(each(0..5)),
    favor: each(none, some(Side.rose)),
  )
  foresight = each(1, 2, 3)
  prices = price_delegations(position.rack)
  chosen = best_move(position, foresight) else panic("an open game has a move")
  expect -plain_outlook(play(position, chosen), prices, foresight - 1)
    == plain_outlook(position, prices, foresight)
}
