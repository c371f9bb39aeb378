// Where things go in the picture of a room, in the units of its SVG.
import ../rules/group { Peg }
import ../rules/room { Room }

pub const width = 840.0
pub const height = 630.0
pub const cell_width = 160.0
pub const cell_height = 196.0
const top_margin = 26.0

pub data PlanPoint { x: F64, y: F64 }

pub fn rail_top(rail: Int) -> F64 { top_margin + F64(rail) * cell_height }

// The middle of a peg's cell. A narrow room is centered on the wall.
pub fn center(room: Room, peg: Peg) -> PlanPoint {
  last_column = room.spots.map(spot => spot.column).max() else 0
  spot = room.spots[peg]
  PlanPoint {
    x: width / 2.0 + (F64(spot.column) - F64(last_column) / 2.0) * cell_width / 2.0,
    y: rail_top(spot.rail) + cell_height / 2.0,
  }
}

pub fn PlanPoint.percent_across(self) -> F64 { 100.0 * @x / width }

pub fn PlanPoint.percent_down(self) -> F64 { 100.0 * @y / height }
