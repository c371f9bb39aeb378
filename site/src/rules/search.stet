// Looks a few moves ahead for a good one, by minimax with alpha-beta pruning.
import ./group { Peg, everyone, group_count, peg_count, without }
import ./leverage
import ./position { Move, Position, nobody_is_stuck }
import ./rack { Rack, Side }

// Scores are in tenths of a vote.
const points_per_pinned_vote = 30
const points_per_joined_vote = 10
const points_per_reachable_vote = 5
const points_for_all_leverage = 800
const points_for_having_the_votes = 400
const points_for_the_favor = 1_000  // Without this, a rival would spend it on any small coat.
const points_for_winning = 100_000
const most_points_for_haste = 1_000
const beyond_any_score = 2 * points_for_winning

// These ranges show that no sum in the search can overflow.
type Score = Int where -beyond_any_score <= it <= beyond_any_score
type Price = Int where 0 <= it <= 255 * points_per_pinned_vote + points_for_all_leverage
type Prices = List<Price> where it.size == peg_count

pub fn best_move(position: Position, foresight: Size) -> Move? {
  claim (result is none) == (position.outcome != :open)
  claim if result is some(move) { position.allows(move) }

  prices = price_delegations(position.rack)
  var best: Move? = none, best_score: Score = -beyond_any_score, answer: Move? = none
  for move in promising_first(position, prices) {
    score = -outlook(
      position.after(move),
      prices,
      foresight - 1,
      -beyond_any_score,
      -best_score,
      edit answer,
    )
    if best is none or score > best_score { (best, best_score) = (move, score) }
  }

  best
}

// What a ribbon is worth on each delegation, for its votes and its share of the leverage.
fn price_delegations(rack: Rack) -> Prices {
  tips = leverage.in_cloakroom(rack)
  var prices: List<Price> = List.filled(peg_count, 0)
  for peg, coat in rack.coats {
    prices[Int(coat.delegation)] =
      Int(coat.votes) * points_per_pinned_vote + points_for_leverage(tips, peg)
  }

  prices
}

fn points_for_leverage(tips: [Int], peg: Peg) -> Int {
  proved require tips.size == peg_count and every count in tips { 0 <= count <= group_count }
  claim 0 <= result <= points_for_all_leverage

  tips[peg] * points_for_all_leverage / max(tips.sum(), 1)
}

// Trying the likeliest moves first lets the search skip more of the others.
fn promising_first(position: Position, prices: Prices) -> List<Move> {
  claim result.is_empty() == (position.outcome != :open)
  claim every move in result { position.allows(move) }

  proof nobody_is_stuck(position)
  position.moves().sorted_by(move => match move {
    :pin(peg) => -prices[Int(position.rack.coats[peg].delegation)]
    :poach(peg) => -2 * prices[Int(position.rack.coats[peg].delegation)]
    :swap(_, _) => 0
  })
}

// How good a position is for the side whose turn it is. Only a score between `floor` and `ceiling`
// could change the choice of move, so one outside them needn't be exact. `retort` is the move that
// last refuted one of the other side's tries. It usually refutes the next too, so it goes first.
fn outlook(
  position: Position,
  prices: Prices,
  foresight: Int,
  floor: Score,
  ceiling: Score,
  edit retort: Move?,
) -> Score {
  match position.outcome {
    :deadlock => return 0
    :won(side) => {
      // Counting the moves left makes a win better the sooner it comes, and a loss the later.
      score = points_for_winning + min(position.moves_left, most_points_for_haste)
      return if side == position.turn { score } else { -score }
    }
    :open if foresight <= 0 => return estimate(position, prices)
    :open => {}
  }

  var best = floor, answer: Move? = none
  first = retort
  if first is some(move) and position.allows(move) {
    best =
      max(best, -outlook(position.after(move), prices, foresight - 1, -ceiling, -best, edit answer))
    if best >= ceiling { return ceiling }
  }

  for move in promising_first(position, prices) {
    if move == first { continue }
    score = -outlook(position.after(move), prices, foresight - 1, -ceiling, -best, edit answer)
    if score > best { (best, retort) = (score, move) }
    if best >= ceiling { return ceiling }
  }

  best
}

fn estimate(position: Position, prices: Prices) -> Score {
  rack = position.rack
  side = position.turn
  favor = match position.favor {
    some(holder) => if holder == side { points_for_the_favor } else { -points_for_the_favor }
    none => 0
  }

  side_score(rack, side, prices)
    - side_score(rack, side.other(), prices)
    + forecast(rack, side)
    + favor
}

// Who would have the votes to win if the sides took turns to pin the biggest coat that's left.
fn forecast(rack: Rack, first: Side) -> Int {
  undecided =
    rack.coats.filter_map(coat => if coat.ribbon is none { Int(coat.votes) } else { none })
  var votes = rack.votes(rack.wearing(first))
  for turn, gained in undecided.sorted_by(it => -it) {
    if turn % 2 == 0 { votes += gained }
  }

  if votes >= rack.quota() { return points_for_having_the_votes }
  if rack.votes(everyone) - votes >= rack.quota() { -points_for_having_the_votes } else { 0 }
}

fn side_score(rack: Rack, side: Side, prices: Prices) -> Int {
  pinned =
    rack.coats.sum(coat => if coat.ribbon == side { prices[Int(coat.delegation)] } else { 0 })
  joined = rack.votes(rack.bloc(side))
  reachable = rack.votes(rack.strongest(without(everyone, rack.wearing(side.other()))))
  pinned + joined * points_per_joined_vote + reachable * points_per_reachable_vote
}
