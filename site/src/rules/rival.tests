import ./game { Game }
import ./helpers {
  after_pins, borduk, borduk_in_peril, ixmoor, lopsided_votes, midgame, play, rack_of,
}
import ./position { Outcome }
import ./rack { Side }
import ./summit { Summit, moves_until_bell }

fn rose_to_move(ribbons: Text) -> Position { Position(rack_of(lopsided_votes, ribbons), :rose, 20) }

fn duel(summit: Summit, seed: u32, gold: Rival, rose: Rival, favor: Side? = none) -> Outcome {
  play_out(summit, seed, gold, rose, favor).now().outcome
}

fn play_out(summit: Summit, seed: u32, gold: Rival, rose: Rival, favor: Side?) -> Game {
  var game = Game(Position(summit.deal(seed), :gold, moves_until_bell, favor: favor))
  loop {
    rival = if game.now().turn == :gold { gold } else { rose }
    move = rival.choose(game.now()) else return game
    _ = game.play(move)
  }
}

test "every rival completes a majority with a single vote, when bigger coats are free" {
  rival = each(Rival.intern, :attache, :baroness)
  expect rival.choose(rose_to_move("RR.. GG.. ....")) == Move.pin(2)
}

test "every rival completes a majority by a swap" {
  rival = each(Rival.intern, :attache, :baroness)
  expect rival.choose(rose_to_move("RRGR GG.. ....")) == Move.swap(2, 3)
}

test "among equal votes, every rival picks a target by its leverage" {
  rival = each(Rival.intern, :attache, :baroness)
  position = Position(rack_of([5; 12]), :rose, 20)
  tips = leverage.in_cloakroom(position.rack)
  expect rival.choose(position) is some(:pin(peg)) and tips[peg] == tips.max()
}

test "the attaché and the baroness block a majority that they can see coming" {
  rival = each(Rival.attache, :baroness)
  var game = Game(rose_to_move("GG.. RR.. ...."))
  move = rival.choose(game.now()) else panic("there are moves to make")
  expect game.play(move) is none
  expect game.now().winning_move() is none
}

test "a rival always has a move until the game is over" (summit: Summit, seed: u32, favor: Side?) {
  set_time_limit(120s)
  expect duel(summit, seed, :attache, :intern, favor: favor) != :open
}

test "every rival makes the last move, though it can't win" {
  rival = each(Rival.intern, :attache, :baroness)
  position = Position(rack_of(lopsided_votes, each("GG.. RR.. ....", "GGRR RRRR RRRR")), :rose, 1)
  expect position.winning_move() is none
  expect rival.choose(position) is some(move) and position.allows(move)
}

test "every rival moves when every move loses, however far off the bell is" {
  rival = each(Rival.intern, :attache, :baroness)
  position = Position(rack_of(lopsided_votes, "GG.. .... ...."), :rose, each(2, 30, 1_000_000))
  expect rival.choose(position) is some(move) and position.allows(move)
}

// Tries every line of play that's this many moves long.
fn can_force_win(position: Position, side: Side, moves: Int) -> Bool {
  if position.outcome != :open or moves == 0 { return position.outcome == :won(side) }
  if position.turn == side {
    position.moves().any(move => can_force_win(play(position, move), side, moves - 1))
  } else {
    position.moves().all(move => can_force_win(play(position, move), side, moves - 1))
  }
}

// The lobby says that the attaché sees your next move, and the baroness two of yours.
test "as far ahead as a rival is said to see, it takes any sure win and avoids any loss that it can" {
  set_time_limit(480s)
  (rival, moves) = each((Rival.attache, 2), (Rival.baroness, 4))
  favor = each(none, some(Side.rose))
  var close_calls = 0
  for seed in 0..400 {
    before = midgame(Summit.all[seed % Summit.all.size], u32(seed), favor: favor)
    chosen = rival.choose(before) else panic("an open game has a move")
    for side in Side.all {
      expect can_force_win(play(before, chosen), side, moves - 1)
        == can_force_win(before, side, moves)
    }

    other = before.turn.other()
    hasty = search.best_move(before, moves - 1) else panic("an open game has a move")
    if can_force_win(play(before, hasty), other, moves - 1) != can_force_win(before, other, moves) {
      close_calls += 1
    }
  }

  // Some of these positions have to be lost by a rival who sees one move less.
  expect close_calls > 0
}

// Opening is such an advantage that one game shows little, so each deal is played both ways round.
test "each rival wins a match against the one below" {
  set_time_limit(120s)
  (better, worse) = each((Rival.attache, Rival.intern), (Rival.baroness, Rival.attache))
  favor = each(none, some(Side.rose))
  var lead = 0
  for seed in 0..6 {
    lead += gold_margin(duel(:lodge, u32(seed), better, worse, favor: favor))
    lead -= gold_margin(duel(:lodge, u32(seed), worse, better, favor: favor))
  }

  expect lead > 0
}

table gold_margin(outcome: Outcome) -> Int {
  :won(:gold) => 1
  :won(:rose) => -1
  else        => 0
}

test "every rival and a hint complete a majority that only a poach can, even at the bell" {
  position = after_pins(borduk_in_peril + [ixmoor], moves_left: each(10, 14, 30))
  for rival in Rival.all { expect rival.choose(position) == Move.poach(borduk) }
  expect advise(position) == Move.poach(borduk)
}

test "the attaché, the baroness and a hint guard against a winning poach" {
  warned = after_pins(borduk_in_peril)
  for choice in [Rival.attache.choose(warned), Rival.baroness.choose(warned), advise(warned)] {
    expect choice is some(move) and play(warned, move).winning_move() is none
  }
}

test "with the favor, either of two equal rivals wins a fair share" {
  set_time_limit(120s)
  outcomes = List.filled_by(
    40,
    seed => duel(Summit.all[seed % 4], u32(seed), :attache, :attache, favor: :rose),
  )
  for side in Side.all {
    expect outcomes.count(outcome => outcome == :won(side)) >= 10
  }
}

// These games were recorded before there was a favor.
test "in a classic game, the rivals make the moves that they always did" {
  set_time_limit(120s)
  expect classic_moves(:hotel, :attache, :baroness)
    == "0 3 7 11 2 6 1 8 9 8-9 3-7 2-6 2-3 6-7 4 2-3 6-7 6-11 2-3 4-9 5 10 2-6"
  expect classic_moves(:opera, :intern, :attache)
    == "3 7 0 11 1 1-5 1 3-7 2 2-3 6 6-11 9 10 4 8 6-7 0-1 1-2"
  expect classic_moves(:lodge, :baroness, :baroness) == "3 0 7 11 2 8 4 4-8 1 2-6 9 5 10"
  expect classic_moves(:ferry, :intern, :baroness)
    == "1 0 2 3 5 8 6 11 9 7 10 4 1-2 0-1 2-5 1-2 0-1 5-8"
}

fn classic_moves(summit: Summit, gold: Rival, rose: Rival) -> Text {
  written = play_out(summit, 288, gold, rose, none).moves().map(move => match move {
    :pin(peg) => "{peg}"
    :swap(a, b) => "{a}-{b}"
    :poach(peg) => "x{peg}"
  })

  written.join(" ")
}
