// Who the rivals are, and what they say for themselves.
import ./rules/leverage
import ./rules/position { Outcome, Position }
import ./rules/rival { Rival }
import ./words { name_at }

pub table reputation(rival: Rival) -> Str {
  :intern   => "Pins whoever has the most leverage, and hopes."
  :attache  => "Weighs votes and leverage, and sees your next move."
  :baroness => "Sees two of your moves ahead. Has outlived nine treaties."
}

table set_speech(rival: Rival, outcome: Outcome) -> Str {
  :intern   | :open       => "It's my first summit. I've brought a spreadsheet!"
  :intern   | :won(:rose) => "Wait, I won? Somebody tell my supervisor."
  :intern   | :won(:gold) => "That wasn't in the spreadsheet."
  :intern   | :deadlock   => "Does this mean that we all come back tomorrow?"
  :attache  | :open       => "Amateurs count votes. I count who can't be done without."
  :attache  | :won(:rose) => "The communiqué will call it a frank exchange of coats."
  :attache  | :won(:gold) => "My government notes this result with regret."
  :attache  | :deadlock   => "Nothing was decided. In my trade, that's a triumph."
  :baroness | :open       => "Do take your time, darling. It makes so little difference."
  :baroness | :won(:rose) => "There. Now be a dear and fetch my fur."
  :baroness | :won(:gold) => "How vulgar. You must come and work for me."
  :baroness | :deadlock   => "Is that the bell? And you were doing so nicely."
}

// `so_far` is the game up to the position that's shown. A rival explains their latest move by the
// leverage as it was then.
pub fn remark(rival: Rival, so_far: [Position]) -> Text {
  outcome = so_far.last()?.outcome else :open
  if outcome != :open { return set_speech(rival, outcome) }
  moved = so_far.last_where(position => position.turn == :gold) else return set_speech(rival, :open)
  rack = moved.rack
  match moved.last_move {
    some(:pin(peg)) => {
      tips = leverage.in_cloakroom(rack)[peg].with_noun("coalition", "coalitions")
      "{name_at(rack, peg)} is mine. It has {words.votes(rack.coats[peg].votes)}, and could tip {tips}."
    }
    some(:swap(a, b)) =>
      "Oh dear. {name_at(rack, a)} and {name_at(rack, b)} seem to have changed places."
    some(:poach(peg)) => "{name_at(rack, peg)} has seen reason. I suppose that I owe you a favor."
    none => set_speech(rival, :open)
  }
}
