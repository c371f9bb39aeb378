// One moment of a game, and the moves that lead on from it.
import ./group { Group, Peg, all_pegs, has, only, peg_count, union }
import ./leverage
import ./pressure { Contest, PrintedContest, summed_leverage, weigh, weigh_as_printed }
import ./rack { Coat, Rack, Side, delegations_differ }

pub type Move = pin(Peg) | swap(Peg, Peg) | poach(Peg)
pub type Outcome = open | won(Side) | deadlock

pub type Refusal =
  | game_over
  | already_pinned
  | not_neighbors
  | reverses_swap
  | no_favor
  | not_theirs
  | already_poached
  | too_little_pressure(Peg)

pub fn Move.touches(self, peg: Peg) -> Bool {
  match self {
    :pin(target) | :poach(target) => peg == target
    :swap(a, b) => peg == a or peg == b
  }
}

// The bell rings when there are no moves left. Without it, two fixers could swap coats for ever.
// `favor` is the side that may poach, and is none in a classic game.
pub type Position {
  pub readonly rack: Rack,
  pub readonly turn: Side,
  pub readonly moves_left: Size,
  pub readonly favor: Side?,
  pub readonly last_move: Move?,
  pub readonly outcome: Outcome,
}
  claim every side: Side { (@outcome == :won(side)) == @rack.is_won_by(side) }
  claim if @outcome is not :won(_) { (@outcome == :deadlock) == (@moves_left == 0) }
  // No deal, puzzle or move gives a delegation two coats, so each of the dozen has just one.
  claim delegations_differ(@rack.coats)

pub fn Position.new(
  take rack: Rack,
  turn: Side,
  moves_left: Size,
  favor: Side? = none,
  last_move: Move? = none,
) -> Position {
  proved require delegations_differ(rack.coats)

  outcome: Outcome = match rack.winner() {
    some(side) => :won(side)
    none if moves_left == 0 => :deadlock
    none => :open
  }

  Position { rack, turn, moves_left, favor, last_move, outcome }
}

// Why this move can't be made, or none if it can.
pub fn Position.refusal(self, move: Move) -> Refusal? {
  if @outcome != :open { return :game_over }
  match move {
    :pin(peg) if @rack.coats[peg].ribbon is not none => :already_pinned
    :swap(a, b) if not @rack.room.are_neighbors(a, b) => :not_neighbors
    :swap(a, b) if @last_move == Move.swap(a, b) or @last_move == Move.swap(b, a) => :reverses_swap
    :poach(_) if @favor != @turn => :no_favor
    :poach(peg) if @rack.coats[peg].ribbon != @turn.other() => :not_theirs
    :poach(peg) if @rack.coats[peg].is_poached => :already_poached
    :poach(peg) if not @contest(peg).gives_way() => :too_little_pressure(peg)
    else => none
  }
}

// How this coat stands up to the side whose turn it is.
pub fn Position.contest(self, peg: Peg) -> Contest {
  claim result.pressure == @pressure_on(peg, @turn) and result.leverage == @leverage_of(peg)

  weigh(@rack, leverage.in_cloakroom(@rack), @turn, peg)
}

pub fn Position.printed_contest(self, peg: Peg) -> PrintedContest {
  spec printed = leverage.figures(leverage.in_cloakroom(@rack))
  claim result.pressure_percent == summed_leverage(@rack, printed, @turn, peg)
  claim result.leverage_percent == printed[peg]

  weigh_as_printed(@rack, @turn, peg)
}

pub spec fn Position.leverage_of(self, peg: Peg) -> Int { leverage.in_cloakroom(@rack)[peg] }

spec fn Position.pressure_on(self, target: Peg, poacher: Side) -> Int {
  summed_leverage(@rack, leverage.in_cloakroom(@rack), poacher, target)
}

// All that a poach needs, apart from its being the poacher's turn.
spec fn Position.could_poach(self, poacher: Side, peg: Peg) -> Bool {
  @outcome == :open
    and @favor == poacher
    and @rack.coats[peg].ribbon == poacher.other()
    and not @rack.coats[peg].is_poached
    and @pressure_on(peg, poacher) > @leverage_of(peg)
}

// The coats that the favor's holder could poach as they hang now, whoever's turn it is.
pub fn Position.open_to_poach(self) -> Group {
  claim terminates
  claim never panics
  claim every peg: Peg {
    has(result, peg) == (@favor is some(holder) and @could_poach(holder, peg))
  }

  holder = @favor else return 0
  if @outcome != :open { return 0 }
  tips = leverage.in_cloakroom(@rack)
  var found: Group = 0
  for peg, coat in @rack.coats {
    invariant every other: Peg {
      has(found, other) == (other < peg and @could_poach(holder, other))
    }

    if coat.ribbon != holder.other() or coat.is_poached { continue }
    if weigh(@rack, tips, holder, peg).gives_way() { found = union(found, only(peg)) }
  }

  found
}

spec fn Position.has_just_swapped(self, a: Peg, b: Peg) -> Bool {
  @last_move is some(:swap(c, d)) and min(a, b) == min(c, d) and max(a, b) == max(c, d)
}

pub fn Position.allows(self, move: Move) -> Bool {
  // It refuses all that the rules forbid, and nothing else.
  claim if move is :pin(peg) {
    result == (@outcome == :open and @rack.coats[peg].ribbon is none)
  }

  claim if move is :swap(a, b) {
    result == (@outcome == :open and @rack.room.are_neighbors(a, b) and not @has_just_swapped(a, b))
  }

  claim if move is :poach(peg) { result == @could_poach(@turn, peg) }

  @refusal(move) is none
}

// Every move is made here, so these claims bind both players and the opponent's search.
pub fn Position.after(self, move: Move) -> Position {
  proved require @allows(move)
  claim @outcome == :open and result.turn != @turn and result.rack.room == @rack.room
  claim result.moves_left == @moves_left - 1 and result.last_move == move
  claim if move is :pin(peg) {
    @rack.coats[peg].ribbon is none
      and result.rack.coats[peg] == Coat { ..@rack.coats[peg], ribbon: @turn }
      and every other: Peg {
        other == peg or result.rack.coats[other] == @rack.coats[other]
      }
  }

  claim if move is :swap(a, b) {
    @rack.room.are_neighbors(a, b)
      and result.rack.coats[a] == @rack.coats[b]
      and result.rack.coats[b] == @rack.coats[a]
      and every other: Peg {
        other == a or other == b or result.rack.coats[other] == @rack.coats[other]
      }
  }

  claim if move is :poach(peg) {
    result.rack.coats[peg] == Coat { ..@rack.coats[peg], ribbon: @turn, is_poached: true }
      and every other: Peg {
        other == peg or result.rack.coats[other] == @rack.coats[other]
      }
  }

  claim if move is :poach(_) {
    @favor == @turn and result.favor == result.turn
  } else {
    result.favor == @favor
  }

  var rack = @rack, favor = @favor
  match move {
    :pin(peg) => rack.coats[peg].ribbon = @turn
    :swap(a, b) => rack.coats.swap(min(a, b), max(a, b))
    :poach(peg) => {
      rack.coats[peg].ribbon = @turn
      rack.coats[peg].is_poached = true
      favor = @turn.other()
    }
  }

  Position(rack, @turn.other(), @moves_left - 1, favor: favor, last_move: move)
}

// Nobody may immediately reverse a swap. Whatever the reply is, neither coat is back where it was.
pub proof fn no_reply_undoes_a_swap(start: Position, a: Peg, b: Peg, reply: Move) {
  require start.allows(:swap(a, b)) and start.after(:swap(a, b)).allows(reply)

  spec before = start.rack.coats
  spec now = start.after(:swap(a, b)).after(reply).rack.coats
  claim now[a].delegation != before[a].delegation and now[b].delegation != before[b].delegation
}

// Nobody loses a coat but to a poach by the favor's holder, and nobody ever loses a poached one.
pub proof fn ribbons_stay_on(start: Position, move: Move, from: Peg, to: Peg) {
  require start.allows(move)

  spec before = start.rack.coats[from]
  spec now = start.after(move).rack.coats[to]
  claim if now.delegation == before.delegation and before.ribbon is not none and now != before {
    move == :poach(from) and start.favor == now.ribbon and not before.is_poached and now.is_poached
  }
}

// Lists the poaches, the pins and then the swaps. Each swap is listed once, with its lower peg
// first.
pub fn Position.moves(self) -> List<Move> {
  claim every move in result { @allows(move) }
  claim every peg: Peg {
    if @allows(:pin(peg)) { result.has(:pin(peg)) }
  }

  claim every peg: Peg {
    if @could_poach(@turn, peg) { result.has(:poach(peg)) }
  }

  claim every a: Peg {
    every b: Peg {
      if a < b and @allows(:swap(a, b)) { result.has(:swap(a, b)) }
    }
  }

  var pins = List<Move>()
  for peg in 0..peg_count {
    if @allows(:pin(peg)) { pins.push(:pin(peg)) }
  }

  @poaches() + pins + @swaps()
}

fn Position.swaps(self) -> List<Move> {
  claim every move in result { @allows(move) }
  claim every a: Peg {
    every b: Peg {
      if a < b and @allows(:swap(a, b)) { result.has(:swap(a, b)) }
    }
  }

  var found = List<Move>()
  for done, (a, b) in @rack.room.pairs {
    invariant every move in found { @allows(move) }
    invariant every (c, d) in @rack.room.pairs[..done] {
      if @allows(:swap(c, d)) { found.has(:swap(c, d)) }
    }

    if @allows(:swap(a, b)) { found.push(:swap(a, b)) }
  }

  found
}

fn Position.poaches(self) -> List<Move> {
  claim every move in result { @allows(move) }
  claim every peg: Peg {
    if @could_poach(@turn, peg) { result.has(:poach(peg)) }
  }

  if @favor != @turn { return [] }
  targets = @open_to_poach()
  all_pegs.filter(peg => has(targets, peg)).map(peg => Move.poach(peg))
}

// Until the game is over there's always a move, since the bar can't cover two different pairs.
pub proof fn nobody_is_stuck(position: Position) {
  claim position.moves().is_empty() == (position.outcome != :open)

  spec first = position.rack.room.pairs[0]
  spec second = position.rack.room.pairs[1]
  prove first != second
  prove first.0 < first.1 and position.rack.room.are_neighbors(first.0, first.1)
  prove second.0 < second.1 and position.rack.room.are_neighbors(second.0, second.1)
  prove if position.outcome == :open {
    position.allows(:swap(first.0, first.1)) or position.allows(:swap(second.0, second.1))
  }
}

// A move that completes a majority for the side whose turn it is.
pub fn Position.winning_move(self) -> Move? {
  claim if result is some(move) { @wins_by(move) }
  claim every move: Move {
    if @wins_by(move) { result is not none }
  }

  // A swap is listed only one way round, which is enough because the other way does the same.
  prove every a: Peg {
    every b: Peg { @wins_by(:swap(a, b)) == @wins_by(:swap(b, a)) }
  }

  listed = @moves()
  prove every a: Peg {
    every b: Peg {
      if @wins_by(:swap(a, b)) { listed.has(:swap(a, b)) or listed.has(:swap(b, a)) }
    }
  }

  prove every peg: Peg {
    if @wins_by(:pin(peg)) { listed.has(:pin(peg)) }
  }

  prove every peg: Peg {
    if @wins_by(:poach(peg)) { listed.has(:poach(peg)) }
  }

  prove every move: Move {
    if @wins_by(move) {
      listed.has(move)
        or (move is :swap(a, b) and listed.has(:swap(b, a)) and @wins_by(:swap(b, a)))
    }
  } by {
    cases move
  }

  listed.first_where(move => @wins_by(move))
}

pub fn Position.wins_by(self, move: Move) -> Bool {
  claim result == (@allows(move) and @after(move).rack.is_won_by(@turn))
  claim if result and move is :poach(peg) { @could_poach(@turn, peg) }

  @allows(move) and @after(move).outcome == :won(@turn)
}

// Whether the other side could complete a majority at once, if it were their turn.
pub fn Position.is_under_threat(self) -> Bool {
  @outcome == :open
    and Position(@rack, @turn.other(), @moves_left - 1, favor: @favor).winning_move() is not none
}
