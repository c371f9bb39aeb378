// The coats as they hang, and the rule for a winning bloc.
import ./delegation { Delegation }
import ./family { Family }
import ./group { Group, Peg, everyone, has, is_within, overlaps, peg_count, union }
import ./room { Room }

pub table Side | title: Str {
  gold         | "Gold"
  rose         | "Rose"
}

pub fn Side.other(self) -> Side {
  if self == :gold { :rose } else { :gold }
}

pub data Coat { delegation: Delegation, votes: u8, ribbon: Side? = none, is_poached: Bool = false }

pub fn Coat.loyalty(self) -> Text { @ribbon?.name else "undecided" }

// There's a coat for each peg, in the pegs' order. The connected groups are found just once, since
// no move changes them.
pub type Rack {
  pub readonly room: Frozen<Room>,
  pub readonly connected_groups: Frozen<Family>,
  pub coats: List<Coat>,
} where coats.size == peg_count
  claim @room.connects_just(@connected_groups)

pub fn Rack.new(room: Room, take coats: List<Coat>) -> Rack {
  require coats.size == peg_count

  Rack { room: Frozen.of(room), connected_groups: Frozen.of(room.connected_groups()), coats }
}

pub spec fn delegations_differ(coats: [Coat]) -> Bool {
  coats.all_distinct(coat => coat.delegation)
}

pub fn Rack.votes(self, pegs: Group) -> Int {
  claim result == @votes_before(peg_count, pegs)

  var total = 0
  for peg in 0..peg_count {
    if has(pegs, peg) { total += @coats[peg].votes }
  }

  total
}

spec fn Rack.votes_before(self, end: Int, pegs: Group) -> Int {
  require 0 <= end <= peg_count
  claim 0 <= result <= 255 * end

  if end == 0 { return 0 }
  @votes_before(end - 1, pegs) + if has(pegs, end - 1) { Int(@coats[end - 1].votes) } else { 0 }
}

proof fn part_has_fewer_votes(rack: Rack, end: Int, part: Group, whole: Group) {
  require 0 <= end <= peg_count and is_within(part, whole)

  about rack.votes_before(end, part), rack.votes_before(end, whole)
  claim rack.votes_before(end, part) <= rack.votes_before(end, whole)

  if end > 0 { part_has_fewer_votes(rack, end - 1, part, whole) }
}

pub proof fn votes_add_up(rack: Rack, end: Int, first: Group, second: Group, both: Group) {
  require 0 <= end <= peg_count and (first & second) == 0 and (first | second) == both
  claim rack.votes_before(end, both)
    == rack.votes_before(end, first) + rack.votes_before(end, second)

  if end > 0 { votes_add_up(rack, end - 1, first, second, both) }
}

// The fewest votes that make a majority.
pub fn Rack.quota(self) -> Int { @votes(everyone) / 2 + 1 }

pub fn Rack.is_majority(self, pegs: Group) -> Bool {
  claim result == (2 * @votes(pegs) > @votes(everyone))

  @votes(pegs) >= @quota()
}

pub fn Rack.wearing(self, ribbon: Side?) -> Group {
  claim every peg: Peg { has(result, peg) == (@coats[peg].ribbon == ribbon) }

  group.matching(peg => @coats[peg].ribbon == ribbon)
}

// Of all the connected groups among these members, one with the most votes.
pub fn Rack.strongest(self, members: Group) -> Group {
  claim is_within(result, members) and @room.is_connected(result)
  claim every other: Group {
    if is_within(other, members) and @room.is_connected(other) { @votes(other) <= @votes(result) }
  }

  var best: Group = 0, best_votes = 0, seen: Group = 0
  for peg in 0..peg_count {
    invariant is_within(best, members) and @room.is_connected(best) and best_votes == @votes(best)
    invariant every done: Peg {
      if done < peg and has(members, done) { has(seen, done) }
    }

    invariant every other: Group {
      if overlaps(other, seen) and is_within(other, members) and @room.is_connected(other) {
        @votes(other) <= best_votes
      }
    }

    if has(seen, peg) or not has(members, peg) { continue }
    reached = @room.reach(peg, members)
    seen = union(seen, reached)
    votes = @votes(reached)
    if votes > best_votes { (best, best_votes) = (reached, votes) }
  }

  best
}

// A side's strongest connected group.
pub fn Rack.bloc(self, side: Side) -> Group { @strongest(@wearing(side)) }

// A winning bloc is connected, wears one ribbon and holds strictly more than half the votes.
pub spec fn Rack.is_winning_bloc(self, side: Side, pegs: Group) -> Bool {
  @room.is_connected(pegs)
    and (every peg: Peg {
      if has(pegs, peg) { @coats[peg].ribbon == side }
    })
    and 2 * @votes(pegs) > @votes(everyone)
}

pub fn Rack.is_won_by(self, side: Side) -> Bool {
  claim if result { @is_winning_bloc(side, @bloc(side)) }
  claim every pegs: Group {
    if @is_winning_bloc(side, pegs) { result }
  }

  @is_majority(@bloc(side))
}

pub fn Rack.winner(self) -> Side? {
  // This says too that the two sides can't both have won.
  claim every side: Side { (result == side) == @is_won_by(side) }

  proof rivals_share_the_votes(self, peg_count, @bloc(:gold), @bloc(:rose))
  if @is_won_by(:gold) { :gold } else if @is_won_by(:rose) { :rose } else { none }
}

proof fn rivals_share_the_votes(rack: Rack, end: Int, first: Group, second: Group) {
  require 0 <= end <= peg_count
  require every peg: Peg { not (has(first, peg) and has(second, peg)) }
  claim rack.votes_before(end, first) + rack.votes_before(end, second)
    <= rack.votes_before(end, everyone)

  if end > 0 { rivals_share_the_votes(rack, end - 1, first, second) }
}
