// How often each delegation could tip a coalition. Nothing is sampled: every coalition is tried.
import ./group { Group, Peg, everyone, group_count, is_within, only, peg_count, union }
import ./rack { Rack }

// The other eleven delegations can form this many coalitions.
pub const coalitions_of_others = group_count / 2

// Whether a coalition would win if it all wore one ribbon, with the coats hanging as they do now.
pub fn carries(rack: Rack, coalition: Group) -> Bool {
  claim result == any bloc: Group {
    is_within(bloc, coalition)
      and rack.room.is_connected(bloc)
      and 2 * rack.votes(bloc) > rack.votes(everyone)
  }

  rack.is_majority(rack.strongest(coalition))
}

// A coat tips a coalition that loses without it and wins with it.
spec fn times_tipped(peg: Peg, wins: fn(Group) -> Bool) -> Int {
  range_list(0, group_count)
    .count(n => not wins(group.numbered(n)) and wins(union(group.numbered(n), only(peg))))
}

// For each peg, the number of coalitions that its coat tips.
pub fn in_cloakroom(rack: Rack) -> List<Int> {
  claim result.size == peg_count
  claim every peg: Peg {
    result[peg] == times_tipped(peg, coalition => carries(rack, coalition))
  }

  count_tips(coalition => carries(rack, coalition))
}

// The same count if everyone could talk to everyone, which is Banzhaf's measure of voting power.
pub fn on_paper(rack: Rack) -> List<Int> {
  claim result.size == peg_count
  claim every peg: Peg {
    result[peg] == times_tipped(peg, coalition => rack.is_majority(coalition))
  }

  count_tips(coalition => rack.is_majority(coalition))
}

fn count_tips(wins: fn(Group) -> Bool) -> List<Int> {
  claim result.size == peg_count
  claim every peg: Peg { result[peg] == times_tipped(peg, wins) }

  // Each coalition is judged once, and looked up many times.
  verdicts = List.filled_by(group_count, n => wins(group.numbered(n)))
  var counts = List<Int>()
  for peg in 0..peg_count {
    invariant counts.size == peg
    invariant every done: Peg {
      if done < peg { counts[done] == times_tipped(done, wins) }
    }

    var count = 0
    for number in 0..group_count {
      invariant count == range_list(0, number)
        .count(n => not wins(group.numbered(n)) and wins(union(group.numbered(n), only(peg))))

      coalition = group.numbered(number)
      if not verdicts[coalition] and verdicts[union(coalition, only(peg))] { count += 1 }
    }

    counts.push(count)
  }

  counts
}
