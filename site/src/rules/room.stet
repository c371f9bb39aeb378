// Where a cloakroom's pegs are, and what it means for a group of them to be connected.
import ./family { Family }
import ./group { Group, Peg, common, has, is_within, only, overlaps, peg_count, union }

// The rails are staggered like bricks, so a column is half as wide as a coat.
pub data Spot { rail: u8, column: u8 }

// A coat's neighbors are the next along its rail, and those that overlap it on the rails above and
// below.
pub fn Spot.is_beside(self, other: Spot) -> Bool {
  rails = (Int(@rail) - other.rail).abs()
  columns = (Int(@column) - other.column).abs()
  (rails == 0 and columns == 2) or (rails == 1 and columns == 1)
}

pub type Room {
  pub readonly spots: List<Spot>,
  pub readonly pairs: List<(Peg, Peg)>,
  neighbors: List<Group>,
}
  claim @spots.size == peg_count and @neighbors.size == peg_count
  claim every a: Peg {
    every b: Peg { has(@neighbors[a], b) == @spots[a].is_beside(@spots[b]) }
  }
  // The board draws a line for each pair, so they're all the neighbors, once each, and no others.
  claim every a: Peg {
    every b: Peg {
      @pairs.has((a, b)) == (a < b and @spots[a].is_beside(@spots[b]))
    }
  }
  claim @pairs.all_distinct(pair => pair)
  // Only one swap is ever barred, so a second pair leaves a move even when every coat is pinned.
  claim @pairs.size >= 2

// The plan has a line for each rail, with an "o" for each peg. Pegs are numbered in reading order.
pub fn Room.new(plan: [Text]) -> Room {
  var spots = List<Spot>()
  for rail, line in plan {
    for column, mark in line.bytes {
      if mark == 'o' { spots.push(Spot { rail: u8(rail), column: u8(column) }) }
    }
  }

  if spots.size != peg_count { panic("a plan needs a dozen pegs") }
  pairs = neighboring_pairs(spots)
  if pairs.size < 2 { panic("a plan needs two pairs of neighbors") }
  Room { spots, pairs, neighbors: spots.map(spot => pegs_beside(spot, spots)) }
}

fn neighboring_pairs(spots: [Spot]) -> List<(Peg, Peg)> {
  require spots.size == peg_count
  claim every a: Peg {
    every b: Peg {
      result.has((a, b)) == (a < b and spots[a].is_beside(spots[b]))
    }
  }

  claim result.all_distinct(pair => pair)

  var pairs = List<(Peg, Peg)>()
  for index in 0..peg_count * peg_count {
    invariant every a: Peg {
      every b: Peg {
        pairs.has((a, b)) == (a * peg_count + b < index and a < b and spots[a].is_beside(spots[b]))
      }
    }

    (low, high) = (index / peg_count, index % peg_count)
    if low < high and spots[low].is_beside(spots[high]) { pairs.push((low, high)) }
  }

  pairs
}

fn pegs_beside(spot: Spot, spots: [Spot]) -> Group {
  require spots.size == peg_count
  claim every peg: Peg { has(result, peg) == spot.is_beside(spots[peg]) }

  group.matching(peg => spot.is_beside(spots[peg]))
}

pub fn Room.are_neighbors(self, a: Peg, b: Peg) -> Bool {
  claim result == @spots[a].is_beside(@spots[b])
  claim result == @spots[b].is_beside(@spots[a])

  has(@neighbors[a], b)
}

// Pegs are numbered in reading order, so these go rail by rail, and from left to right.
pub fn Room.neighbors_of(self, peg: Peg) -> List<Peg> {
  // A screen reader names just the coats that the board's lines join.
  claim every other: Peg {
    result.has(other) == (@pairs.has((peg, other)) or @pairs.has((other, peg)))
  }

  claim every i in 1..result.size { result[i - 1] < result[i] }

  group.all_pegs.filter(other => @are_neighbors(peg, other))
}

// However a connected group is cut in two, a pair of neighbors lies across the cut.
pub spec fn Room.is_connected(self, pegs: Group) -> Bool {
  every part: Group {
    if cuts(part, pegs) { @is_bridged(part, pegs) }
  }
}

spec fn cuts(part: Group, pegs: Group) -> Bool {
  overlaps(pegs, part) and not is_within(pegs, part)
}

spec fn Room.is_bridged(self, part: Group, pegs: Group) -> Bool {
  any a: Peg {
    any b: Peg {
      has(pegs, a) and has(pegs, b) and has(part, a) and not has(part, b) and @are_neighbors(a, b)
    }
  }
}

// These pegs and all their neighbors.
fn Room.around(self, pegs: Group) -> Group {
  claim every b: Peg {
    has(result, b) == (has(pegs, b) or any a: Peg { has(pegs, a) and @are_neighbors(a, b) })
  }

  var found = pegs
  for peg in 0..peg_count {
    invariant every b: Peg {
      has(found, b)
        == (has(pegs, b) or any a: Peg { a < peg and has(pegs, a) and @are_neighbors(a, b) })
    }

    if has(pegs, peg) { found = union(found, @neighbors[peg]) }
  }

  found
}

// All the members that word can reach from `start`, passing only from neighbor to neighbor among
// them.
pub fn Room.reach(self, start: Peg, members: Group) -> Group {
  require has(members, start)
  claim terminates
  claim has(result, start) and is_within(result, members) and @is_connected(result)
  claim every other: Group {
    if overlaps(other, result) and is_within(other, members) and @is_connected(other) {
      is_within(other, result)
    }
  }

  var reached = only(start)
  loop {
    invariant has(reached, start) and is_within(reached, members) and @is_connected(reached)
    decreases group.group_count - Int(reached)

    wider = union(reached, common(@around(reached), members))
    if wider == reached { return reached }
    reached = wider
  }
}

// The family has all of this room's connected groups, and no others.
pub spec fn Room.connects_just(self, groups: Family) -> Bool {
  opaque

  every pegs: Group { groups.has(pegs) == @is_connected(pegs) }
}

pub fn Room.connected_groups(self) -> Family {
  claim @connects_just(result)

  family.matching(pegs => @is_in_one_piece(pegs))
}

fn Room.is_in_one_piece(self, pegs: Group) -> Bool {
  claim result == @is_connected(pegs)

  start = group.all_pegs.first_where(peg => has(pegs, peg)) else return true
  @reach(start, pegs) == pegs
}
