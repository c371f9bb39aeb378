import ./delegation { Delegation }
import ./helpers { play }
import ./position { Move }
import ./pressure { Contest }
import ./rival { Rival }

// Tries every line of play up to the bell.
fn gold_can_force(position: Position) -> Bool {
  if position.outcome != :open { return position.outcome == :won(:gold) }
  match position.turn {
    :gold => position.moves().any(move => gold_can_force(play(position, move)))
    :rose => position.moves().all(move => gold_can_force(play(position, move)))
  }
}

test "a puzzle has every delegation, and just one solution, which a hint finds" {
  set_time_limit(120s)
  start = Puzzle.all[each(0..Puzzle.all.size)].start()
  expect Delegation.all.all(wanted => start.rack.coats.any(coat => coat.delegation == wanted))
  solutions = start.moves().filter(move => gold_can_force(play(start, move)))
  expect solutions.size == 1 and rival.advise(start) == solutions[0]
  expect not gold_can_force(
    Position(start.rack, :gold, max(start.moves_left - 2, 0), favor: start.favor)
  )
}

test "the baroness refutes every wrong first move" {
  set_time_limit(120s)
  start = Puzzle.all[each(0..Puzzle.all.size)].start()
  for move in start.moves() {
    tried = play(start, move)
    replied = if Rival.baroness.choose(tried) is some(reply) { play(tried, reply) } else { tried }
    expect gold_can_force(replied) == gold_can_force(tried)
  }
}

fn winning_moves(position: Position) -> List<Move> {
  position.moves().filter(move => position.wins_by(move))
}

test "only the last two puzzles have the favor" {
  expect Puzzle.all.filter(puzzle => puzzle.start().favor is not none)
    == [Puzzle.turncoat, :long_arm]
}

test "The Turncoat needs a poach" {
  expect winning_moves(Puzzle.turncoat.start()) == [Move.poach(11)]
}

// The figures were worked out by a separate program.
test "The Long Arm needs a poach, whatever the reply, which a far-off swap makes possible" {
  (start, target) = (Puzzle.long_arm.start(), 7)
  expect not start.rack.room.are_neighbors(target, 5)
    and not start.rack.room.are_neighbors(target, 9)
  swapped = play(start, :swap(5, 9))
  expect start.contest(target) == Contest { pressure: 416, leverage: 418 }
  expect Position(swapped.rack, :gold, 1).contest(target)
    == Contest { pressure: 428, leverage: 366 }
  for reply in swapped.moves() {
    last = play(swapped, reply)
    expect winning_moves(last) is [:poach(peg)] and last.rack.coats[peg] == start.rack.coats[target]
  }
}
