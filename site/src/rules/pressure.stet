// How hard one side's coats lean on a neighbor, which decides whether it can be poached.
import ./group { Peg, all_pegs, group_count, peg_count }
import ./leverage
import ./rack { Rack, Side }

// The pressure on a coat, and the leverage with which it resists, in exact counts of coalitions.
// This is what decides a poach.
pub data Contest { pressure: Int, leverage: Int }

pub fn Contest.gives_way(self) -> Bool { @pressure > @leverage }

// The same contest in the board's figures. They're rounded, so they never decide a poach.
pub data PrintedContest { pressure_percent: Int, leverage_percent: Int }

pub fn PrintedContest.seems_to_give_way(self) -> Bool { @pressure_percent > @leverage_percent }

// Pressure is the summed leverage of the poacher's coats on neighboring pegs. `amounts` has each
// peg's leverage in any one unit, and the sum is in that unit too.
pub spec fn summed_leverage(rack: Rack, amounts: [Int], poacher: Side, target: Peg) -> Int {
  opaque

  require amounts.size == peg_count

  all_pegs.sum(
    peg => if rack.room.are_neighbors(target, peg) and rack.coats[peg].ribbon == poacher {
      amounts[peg]
    } else {
      0
    }
  )
}

// `tips` has each peg's exact leverage, so that one count can serve for all the coats.
pub fn weigh(rack: Rack, tips: [Int], poacher: Side, target: Peg) -> Contest {
  proved require tips.size == peg_count and every count in tips { 0 <= count <= group_count }
  claim result.pressure == summed_leverage(rack, tips, poacher, target)
  claim result.leverage == tips[target]

  Contest { pressure: sum_leaning(rack, tips, poacher, target), leverage: tips[target] }
}

pub fn weigh_as_printed(rack: Rack, poacher: Side, target: Peg) -> PrintedContest {
  spec printed = leverage.figures(leverage.in_cloakroom(rack))
  claim result.pressure_percent == summed_leverage(rack, printed, poacher, target)
  claim result.leverage_percent == printed[target]

  figures = leverage.figures(leverage.in_cloakroom(rack))
  PrintedContest {
    pressure_percent: sum_leaning(rack, figures, poacher, target),
    leverage_percent: figures[target],
  }
}

fn sum_leaning(rack: Rack, amounts: [Int], poacher: Side, target: Peg) -> Int {
  proved require amounts.size == peg_count
    and every amount in amounts { 0 <= amount <= group_count }
  claim result == summed_leverage(rack, amounts, poacher, target)

  all_pegs.sum(peg => {
    is_leaning = rack.coats[peg].ribbon == poacher and rack.room.are_neighbors(target, peg)
    if is_leaning { amounts[peg] } else { 0 }
  })
}
