// Each delegation's votes beside its leverage, for the table and the chart.
import ./group { Group, Peg, all_pegs, everyone, has, only, peg_count, without }
import ./leverage
import ./rack { Coat, Rack, Side }

// The shares are percents, each of which adds up to 100 over the dozen. `figure` is the share of
// the leverage as the board prints it, which is rounded.
pub data Standing {
  peg: Peg,
  coat: Coat,
  tips: Int,
  figure: Int,
  vote_share: F64,
  leverage_share: F64,
  paper_share: F64,
}

// They're listed from the most votes to the fewest.
pub fn rank_delegations(rack: Rack) -> List<Standing> {
  // The table, the gauges and the chart all read these, so each count has to stay with its coat.
  claim result.size == peg_count and result.all_distinct(entry => entry.peg)
  claim every entry in result {
    entry.coat == rack.coats[entry.peg] and entry.tips == leverage.in_cloakroom(rack)[entry.peg]
  }

  claim every entry in result {
    entry.figure == leverage.figures(leverage.in_cloakroom(rack))[entry.peg]
      and leverage.is_rounded_share(entry.figure, entry.tips, leverage.in_cloakroom(rack).sum())
  }

  claim every rank in 1..result.size { result[rank - 1].coat.votes >= result[rank].coat.votes }

  tips = leverage.in_cloakroom(rack)
  figures = leverage.figures(tips)
  paper_tips = leverage.on_paper(rack)
  found = all_pegs.map(peg => Standing {
    peg,
    coat: rack.coats[peg],
    tips: tips[peg],
    figure: figures[peg],
    vote_share: percent(rack.coats[peg].votes, rack.votes(everyone)),
    leverage_share: percent(tips[peg], tips.sum()),
    paper_share: percent(paper_tips[peg], paper_tips.sum()),
  })

  found.sorted_by(it => (-Int(it.coat.votes), Int(it.coat.delegation)))
}

pub fn percent(part: Int, whole: Int) -> F64 { 100.0 * F64(part) / F64(whole) }

// How many times its share of the votes a delegation's share of the leverage is.
pub fn Standing.punch(self) -> F64 { @leverage_share / @vote_share }

spec fn is_needed(rack: Rack, bloc: Group, peg: Peg) -> Bool {
  has(bloc, peg) and not leverage.carries(rack, without(bloc, only(peg)))
}

// The smallest delegation that a winning side couldn't have done without.
pub fn kingmaker(rack: Rack, side: Side) -> Peg? {
  claim if result is some(peg) { is_needed(rack, rack.bloc(side), peg) }
  claim every other: Peg {
    if is_needed(rack, rack.bloc(side), other) {
      result is some(peg) and rack.coats[peg].votes <= rack.coats[other].votes
    }
  }

  bloc = rack.bloc(side)
  needed = all_pegs.filter(
    peg => has(bloc, peg) and not rack.is_majority(rack.strongest(without(bloc, only(peg))))
  )
  needed.min_by(peg => rack.coats[peg].votes)
}
