import ./game { Game }
import ./helpers { midgame, play, rack_of }
import ./position { Outcome }
import ./rack { Side }
import ./summit { Summit, moves_until_bell }

const votes: List<u8> = [30, 20, 1, 9, 5, 5, 5, 5, 5, 5, 5, 5]

fn rose_to_move(ribbons: Text) -> Position { Position(rack_of(votes, ribbons), :rose, 20) }

fn duel(summit: Summit, seed: u32, gold: Rival, rose: Rival) -> Outcome {
  var game = Game(Position(summit.deal(seed), :gold, moves_until_bell))
  loop {
    rival = if game.now().turn == :gold { gold } else { rose }
    move = rival.choose(game.now()) else return game.now().outcome
    _ = game.play(move)
  }
}

test "every rival completes a majority with a single vote, when bigger coats are free" {
  rival = each(Rival.intern, :attache, :baroness)
  expect rival.choose(rose_to_move("RR.. GG.. ....")) == Move.pin(2)
}

test "every rival completes a majority by a swap" {
  rival = each(Rival.intern, :attache, :baroness)
  expect rival.choose(rose_to_move("RRGR GG.. ....")) == Move.swap(2, 3)
}

test "among equal votes, every rival picks a target by its leverage" {
  rival = each(Rival.intern, :attache, :baroness)
  position = Position(rack_of([5; 12]), :rose, 20)
  tips = leverage.in_cloakroom(position.rack)
  expect rival.choose(position) is some(:pin(peg)) and tips[peg] == tips.max()
}

test "the attaché and the baroness block a majority that they can see coming" {
  rival = each(Rival.attache, :baroness)
  var game = Game(rose_to_move("GG.. RR.. ...."))
  move = rival.choose(game.now()) else panic("there are moves to make")
  expect game.play(move) is none
  expect game.now().winning_move() is none
}

test "a rival always has a move until the game is over" (summit: Summit, seed: u32) {
  set_time_limit(120s)
  expect duel(summit, seed, :attache, :intern) != :open
}

test "every rival makes the last move, though it can't win" {
  rival = each(Rival.intern, :attache, :baroness)
  position = Position(rack_of(votes, each("GG.. RR.. ....", "GGRR RRRR RRRR")), :rose, 1)
  expect position.winning_move() is none
  expect rival.choose(position) is some(move) and position.allows(move)
}

test "every rival moves when every move loses, however far off the bell is" {
  rival = each(Rival.intern, :attache, :baroness)
  position = Position(rack_of(votes, "GG.. .... ...."), :rose, each(2, 30, 1_000_000))
  expect rival.choose(position) is some(move) and position.allows(move)
}

// Tries every line of play that's this many moves long.
fn can_force_win(position: Position, side: Side, moves: Int) -> Bool {
  if position.outcome != :open or moves == 0 { return position.outcome == :won(side) }
  if position.turn == side {
    position.moves().any(move => can_force_win(play(position, move), side, moves - 1))
  } else {
    position.moves().all(move => can_force_win(play(position, move), side, moves - 1))
  }
}

// The lobby says that the attaché sees your next move, and the baroness two of yours.
test "as far ahead as a rival is said to see, it takes any sure win and avoids any loss that it can" {
  set_time_limit(120s)
  (rival, moves) = each((Rival.attache, 2), (Rival.baroness, 4))
  var close_calls = 0
  for seed in 0..400 {
    before = midgame(Summit.all[seed % Summit.all.size], u32(seed))
    chosen = rival.choose(before) else panic("an open game has a move")
    for side in Side.all {
      expect can_force_win(play(before, chosen), side, moves - 1)
        == can_force_win(before, side, moves)
    }

    other = before.turn.other()
    hasty = search.best_move(before, moves - 1) else panic("an open game has a move")
    if can_force_win(play(before, hasty), other, moves - 1) != can_force_win(before, other, moves) {
      close_calls += 1
    }
  }

  // Some of these positions have to be lost by a rival who sees one move less.
  expect close_calls > 0
}

// Opening is such an advantage that one game shows little, so each deal is played both ways round.
test "each rival wins a match against the one below" {
  set_time_limit(120s)
  (better, worse) = each((Rival.attache, Rival.intern), (Rival.baroness, Rival.attache))
  var lead = 0
  for seed in 0..6 {
    lead += gold_margin(duel(:lodge, u32(seed), better, worse))
    lead -= gold_margin(duel(:lodge, u32(seed), worse, better))
  }

  expect lead > 0
}

table gold_margin(outcome: Outcome) -> Int {
  :won(:gold) => 1
  :won(:rose) => -1
  else        => 0
}
