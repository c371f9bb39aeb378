import random
import ./rules/board { Board }
import ./rules/group { all_pegs }
import ./rules/helpers { pairs_by_hand }
import ./rules/position { Move }
import ./rules/standing { rank_delegations }
import ./rules/summit { Summit }

// A game with the favor after an odd number of pins, so that it's the holder's turn.
fn pinned_at_random(summit: Summit, seed: u32) -> Board {
  var pegs = copy all_pegs, dice = random.new(seed)
  dice.shuffle(edit pegs)
  sitting = Sitting { scene: :summit(summit, seed), rival: none, has_favor: true }
  Board(sitting, moves: pegs[..5 + 2 * dice.below(4)].map(peg => Move.pin(peg)))
}

test "the holder is told the sum of the printed figures, and what a second tap then does" (
  summit: Summit,
  seed: u32,
) {
  set_time_limit(120s)
  start = pinned_at_random(summit, seed)
  now = start.game.now()
  standings = rank_delegations(now.rack)
  pairs = pairs_by_hand(summit).split(' ').list()
  for target in standings {
    if start.is_over() or target.coat.ribbon != :gold { continue }
    leaning = standings.filter(
      it => it.coat.ribbon == :rose
        and pairs.has("{min(it.peg, target.peg)}-{max(it.peg, target.peg)}")
    )
    pressure = leaning.sum(it => it.figure)
    said = options_for(now, target.peg)
    expect said.starts_with("Pressure {pressure}% against leverage {target.figure}%.")

    var board = copy start
    _ = board.tap(target.peg)
    is_poached = board.tap(target.peg)
    expect said.contains("again to poach it") == is_poached
    expect said.contains("too little") == not is_poached
    expect said.contains("exact counts") == ((pressure > target.figure) != is_poached)
    if board.refusal is some(refusal) {
      expect said.starts_with(excuse(now, refusal).cut_text(" A poach needs").0)
    }
  }
}
