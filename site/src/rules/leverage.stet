// How often each delegation could tip a coalition. Nothing is sampled: every coalition is tried.
import ./family { Family }
import ./group { Group, Peg, everyone, group_count, is_within, only, peg_count, union }
import ./rack { Rack, votes_add_up }

// The other eleven delegations can form this many coalitions.
pub const coalitions_of_others = group_count / 2

// Whether a coalition would win if it all wore one ribbon, with the coats hanging as they do now.
pub fn carries(rack: Rack, coalition: Group) -> Bool {
  claim result == any bloc: Group {
    is_within(bloc, coalition)
      and rack.room.is_connected(bloc)
      and 2 * rack.votes(bloc) > rack.votes(everyone)
  }

  rack.is_majority(rack.strongest(coalition))
}

// A coat tips a coalition that loses without it and wins with it.
spec fn times_tipped(peg: Peg, wins: fn(Group) -> Bool) -> Int {
  range_list(0, group_count)
    .count(n => not wins(group.numbered(n)) and wins(union(group.numbered(n), only(peg))))
}

// For each peg, the number of coalitions that its coat tips.
pub fn in_cloakroom(rack: Rack) -> List<Int> {
  claim terminates
  claim never panics
  claim result.size == peg_count
  claim every peg: Peg {
    result[peg] == times_tipped(peg, coalition => carries(rack, coalition))
  }

  winners = majorities(rack).common(rack.connected_groups).supersets()
  prove every coalition: Group { winners.has(coalition) == carries(rack, coalition) }
  count_tips(winners)
}

// Whether the true percent is at most half a point below the figure, and under half a point above.
pub spec fn is_rounded_share(figure: Int, part: Int, whole: Int) -> Bool {
  (2 * figure - 1) * whole <= 200 * part < (2 * figure + 1) * whole
}

// The figures on the board: each count's share of them all, in whole percents.
pub fn figures(tips: [Int]) -> List<Int> {
  proved require every count in tips { count >= 0 }
  claim result.size == tips.size
  claim every at, figure in result { is_rounded_share(figure, tips[at], tips.sum()) }
  claim every figure in result { 0 <= figure <= 100 }

  whole = tips.sum()
  tips.map(part => (200 * part + whole) / (2 * whole))
}

// The same count if everyone could talk to everyone, which is Banzhaf's measure of voting power.
pub fn on_paper(rack: Rack) -> List<Int> {
  claim result.size == peg_count
  claim every peg: Peg {
    result[peg] == times_tipped(peg, coalition => rack.is_majority(coalition))
  }

  count_tips(majorities(rack))
}

// The groups that hold a majority, whether or not they're connected.
fn majorities(rack: Rack) -> Family {
  claim every pegs: Group { result.has(pegs) == rack.is_majority(pegs) }

  // A group's votes are those on its first six pegs and those on its last six.
  low = List.filled_by(64, n => u16(rack.votes(u16(n))))
  high = List.filled_by(64, n => u16(rack.votes(u16(n) << 6)))
  quota = rack.quota()
  prove every pegs: Group {
    rack.votes(pegs) == rack.votes(pegs & 63) + rack.votes((pegs >> 6) << 6)
  } by {
    votes_add_up(rack, peg_count, pegs & 63, (pegs >> 6) << 6, pegs)
  }

  family.matching(pegs => low[pegs & 63] + high[pegs >> 6] >= quota)
}

fn count_tips(winners: Family) -> List<Int> {
  claim result.size == peg_count
  claim every peg: Peg { result[peg] == winners.tipped_before(group_count, peg) }

  List.filled_by(peg_count, peg => winners.count_tipped_by(peg))
}
