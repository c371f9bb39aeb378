import ./delegation { Delegation }
import ./helpers { play }
import ./rival { Rival }

// Tries every line of play up to the bell.
fn gold_can_force(position: Position) -> Bool {
  if position.outcome != :open { return position.outcome == :won(:gold) }
  match position.turn {
    :gold => position.moves().any(move => gold_can_force(play(position, move)))
    :rose => position.moves().all(move => gold_can_force(play(position, move)))
  }
}

test "a puzzle has every delegation, and just one solution, which a hint finds" {
  set_time_limit(120s)
  start = Puzzle.all[each(0..Puzzle.all.size)].start()
  expect Delegation.all.all(wanted => start.rack.coats.any(coat => coat.delegation == wanted))
  solutions = start.moves().filter(move => gold_can_force(play(start, move)))
  expect solutions.size == 1 and rival.advise(start) == solutions[0]
  expect not gold_can_force(Position(start.rack, :gold, max(start.moves_left - 2, 0)))
}

test "the baroness refutes every wrong first move" {
  set_time_limit(120s)
  start = Puzzle.all[each(0..Puzzle.all.size)].start()
  for move in start.moves() {
    tried = play(start, move)
    replied = if Rival.baroness.choose(tried) is some(reply) { play(tried, reply) } else { tried }
    expect gold_can_force(replied) == gold_can_force(tried)
  }
}
