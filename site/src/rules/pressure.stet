// How hard one side's coats lean on a neighbor, which decides whether it can be poached.
import ./group { Peg, all_pegs, group_count, peg_count }
import ./rack { Rack, Side }

// The pressure on a coat, and the leverage with which it resists.
pub data Contest { pressure: Int, leverage: Int }

pub fn Contest.gives_way(self) -> Bool { @pressure > @leverage }

// Pressure is the summed leverage of the poacher's coats on neighboring pegs.
pub spec fn summed_leverage(rack: Rack, tips: [Int], poacher: Side, target: Peg) -> Int {
  opaque

  require tips.size == peg_count

  all_pegs.sum(
    peg => if rack.room.are_neighbors(target, peg) and rack.coats[peg].ribbon == poacher {
      tips[peg]
    } else {
      0
    }
  )
}

// `tips` has each peg's leverage, or its figure, so that one count can serve for all the coats.
pub fn weigh(rack: Rack, tips: [Int], poacher: Side, target: Peg) -> Contest {
  proved require tips.size == peg_count and every count in tips { 0 <= count <= group_count }
  claim result.pressure == summed_leverage(rack, tips, poacher, target)
  claim result.leverage == tips[target]

  pressure = all_pegs.sum(peg => {
    is_leaning = rack.coats[peg].ribbon == poacher and rack.room.are_neighbors(target, peg)
    if is_leaning { tips[peg] } else { 0 }
  })

  Contest { pressure, leverage: tips[target] }
}
