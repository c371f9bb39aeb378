// What the page says about a game in progress.
import ./rules/group { Peg, everyone }
import ./rules/intent
import ./rules/position { Move, Position, Refusal }
import ./rules/rack { Coat, Rack, Side }
import ./rules/rival { Rival }
import ./rules/sitting { Sitting }
import ./rules/standing { Standing, kingmaker }

pub table rival_name(rival: Rival) -> Str {
  :intern   => "The Intern"
  :attache  => "The Attaché"
  :baroness => "The Baroness"
}

pub fn fixer_name(sitting: Sitting, side: Side) -> Text {
  rival = sitting.rival else return side.title
  if side == :gold { "You" } else { rival_name(rival) }
}

pub fn votes(count: Int) -> Text { count.with_noun("vote", "votes") }

pub fn name_at(rack: Rack, peg: Peg) -> Text { rack.coats[peg].delegation.title }

// What a screen reader says for a peg's button. `mark` and `offer` are the words that show there.
pub fn spoken_name(rack: Rack, entry: Standing, mark: Str?, offer: Str?) -> Text {
  coat = entry.coat
  weight = "{votes(coat.votes)}, leverage {entry.figure}%"
  marked = if mark is some(label) { ", {label}" } else { "" }
  offered = if offer is some(label) { " {label}." } else { "" }
  "{coat.delegation.title}, {weight}, {coat.loyalty()}{marked}. {neighbors(rack, entry.peg)}{offered}"
}

fn neighbors(rack: Rack, peg: Peg) -> Text {
  var names = rack.room.neighbors_of(peg).map(other => name_at(rack, other))
  last = names.pop() else return "No neighbors."
  if names.is_empty() { "Neighbor: {last}." } else { "Neighbors: {names.join(", ")} and {last}." }
}

pub fn headline(sitting: Sitting, position: Position) -> Text {
  match position.outcome {
    :won(side) => "{fixer_name(sitting, side)} carried the vote."
    :deadlock => "Deadlock."
    :open if sitting.rival is none => "{position.turn.title} to move."
    :open if position.turn == :gold => "Your move."
    :open => "{fixer_name(sitting, :rose)} is counting heads…"
  }
}

// A puzzle states its challenge instead.
pub fn warning(sitting: Sitting, position: Position) -> Text? {
  if sitting.scene is :puzzle(_) or not position.is_under_threat() { return none }
  "Careful: the other side is one move from a majority."
}

// What the person whose move it is most needs to know, if there's no warning.
pub fn guidance(sitting: Sitting, position: Position) -> Text {
  rack = position.rack
  if sitting.scene is :puzzle(_) { return challenge(position.moves_left.ceil_div(2)) }
  can_poach = position.moves().any(move => move is :poach(_))
  if 2 * rack.votes(rack.wearing(position.turn.other())) >= rack.votes(everyone) {
    limit = if position.favor is none { "now" } else { "by pins alone" }
    plan = if can_poach { "Poach, or keep" } else { "Keep" }
    return "You can't reach {rack.quota()} {limit}. {plan} their coats apart until the bell."
  }

  if rack.is_majority(rack.wearing(position.turn)) {
    return "You have the votes. Now join them up."
  }

  if can_poach {
    "Pick a coat, to pin, swap or poach it."
  } else {
    "Pick a coat, to pin it or swap it."
  }
}

pub fn challenge(turns: Int) -> Text {
  if turns == 1 { "Win with a single move." } else { "Win in {turns} moves of your own." }
}

// What the next tap could do, while the coat on this peg is held.
pub fn options_for(position: Position, peg: Peg) -> Text {
  // Whatever the figures say, it offers just the poaches that a second tap would make.
  claim result.ends_with("poach it, or a neighbor to swap.") == position.allows(:poach(peg))

  name = name_at(position.rack, peg)
  pin_or_swap = "Tap {name} again to pin it, or a neighbor to swap."
  only_swap = "Tap a neighbor to swap it with {name}."

  // Neither of these ends as the offer of a poach does, whatever the coat is called.
  prove not pin_or_swap.ends_with("poach it, or a neighbor to swap.")
  prove not only_swap.ends_with("swap.")

  match intent.of_tap(position, peg, peg) {
    :attempt(:pin(_)) => pin_or_swap
    :attempt(:poach(_)) if position.favor == position.turn => {
      options = if position.allows(:poach(peg)) {
        "Tap {name} again to poach it, or a neighbor to swap."
      } else if position.rack.coats[peg].is_poached {
        "It can't be poached twice. {only_swap}"
      } else {
        "That's too little to poach. {only_swap}"
      }

      "{describe_pressure(position, peg)} {options}"
    }
    else => only_swap
  }
}

pub fn advice(rack: Rack, move: Move) -> Text {
  match move {
    :pin(peg) => "The attendant whispers: pin {name_at(rack, peg)}."
    :swap(a, b) => "The attendant whispers: swap {name_at(rack, a)} with {name_at(rack, b)}."
    :poach(peg) => "The attendant whispers: poach {name_at(rack, peg)}."
  }
}

pub fn excuse(position: Position, refusal: Refusal) -> Text {
  match refusal {
    :game_over => "The vote has been taken."
    :already_pinned => "That coat already wears a ribbon."
    :not_neighbors => "Only coats that hang side by side can be swapped."
    :reverses_swap => "Those two were just swapped, and can't go straight back."
    :no_favor => "You can't poach while the other side holds the favor."
    :not_theirs => "Only a coat that wears the other ribbon can be poached."
    :already_poached => "That coat has been poached, and can never be poached again."
    :too_little_pressure(peg) =>
      "{describe_pressure(position, peg)} A poach needs more pressure than leverage."
  }
}

// The exact counts decide a poach, so they're added wherever the rounded figures would mislead.
fn describe_pressure(position: Position, peg: Peg) -> Text {
  (printed, exact) = (position.printed_contest(peg), position.contest(peg))
  rounded = "Pressure {printed.pressure_percent}% against leverage {printed.leverage_percent}%."
  if printed.seems_to_give_way() == exact.gives_way() or position.rack.coats[peg].is_poached {
    return rounded
  }

  "{rounded} The exact counts decide: "
    + "{exact.pressure.with_commas()} against {exact.leverage.with_commas()}."
}

// The line in the minutes for the move that led to this position.
pub fn minute(sitting: Sitting, position: Position) -> Text {
  who = fixer_name(sitting, position.turn.other())
  match position.last_move {
    some(:pin(peg)) => "{who} pinned {name_at(position.rack, peg)}."
    some(:swap(a, b)) =>
      "{who} swapped {name_at(position.rack, b)} and {name_at(position.rack, a)}."
    some(:poach(peg)) => "{who} poached {name_at(position.rack, peg)}, and handed over the favor."
    none => "The delegates hung up their coats."
  }
}

// How a finished game was decided.
pub fn verdict(position: Position) -> Text {
  rack = position.rack
  :won(side) = position.outcome else return "The bell rang before anyone joined up a majority."
  count = "{rack.votes(rack.bloc(side))} votes in one bloc"
  peg = kingmaker(rack, side) else return "{count}."
  "{count}, and it all hung on {name_at(rack, peg)}'s {votes(rack.coats[peg].votes)}."
}

// Names the delegations whose leverage is furthest above and below their votes.
pub fn finding(standings: [Standing]) -> Text {
  most = standings.max_by(it => it.punch()) else return ""
  least = standings.min_by(it => it.punch()) else return ""
  "{comparison(most)} {comparison(least)}"
}

fn comparison(entry: Standing) -> Text {
  share = if entry.tips == 0 { "none" } else { "{entry.leverage_share.to_fixed(1)}%" }
  "{entry.coat.delegation.title} had {entry.vote_share.to_fixed(0)}% of the votes and {share} of the leverage."
}
