// Racks and openings to test with, and slow, plain versions of the rules that share no code with
// the real ones.
import random
import ./delegation { Delegation }
import ./group { Peg }
import ./position { Move, Position }
import ./rack { Coat, Rack, Side }
import ./room { Room }
import ./summit { Summit }

// The pegs are numbered like this:
//   0 1 2 3
//    4 5 6 7
//   8 9 10 11
pub const hall: List<Text> = ["o o o o", " o o o o", "o o o o"]

// The first two pegs hold exactly half the votes, and the third holds the one that makes a
// majority.
pub const lopsided_votes: List<u8> = [30, 20, 1, 9, 5, 5, 5, 5, 5, 5, 5, 5]

table ribbon_for(mark: u8) -> Side? {
  'G'  => :gold
  'R'  => :rose
  else => none
}

// `ribbons` has a G, an R or a dot for each peg, and a space between rails.
pub fn rack_of(votes: [u8], ribbons: Str = ".... .... ....") -> Rack {
  marks = ribbons.replace(" ", "")
  coats = List.filled_by(12, peg => Coat {
    delegation: Delegation.all[peg],
    votes: votes[peg],
    ribbon: ribbon_for(marks[peg]),
  })

  Rack(Room(hall), coats)
}

pub fn random_rack(seed: u32) -> Rack {
  var dice = random.new(seed)
  var votes = List<u8>(), ribbons = ""
  for _ in 0..12 {
    votes.push(u8(1 + dice.below(12)))
    ribbons.push("GGRR."[dice.below(5)])
  }

  rack_of(votes, ribbons)
}

pub fn play(position: Position, move: Move) -> Position {
  if not position.allows(move) { panic("the test made a move that isn't allowed") }
  position.after(move)
}

// The pegs that the coats start on in the first visit's deal.
pub const arvenia = 0
pub const galdor = 1
pub const elsmark = 2
pub const borduk = 3
pub const kestany = 4
pub const lirrin = 5
pub const hesper = 6
pub const calmora = 7
pub const fenwald = 8
pub const ixmoor = 9
pub const jorvia = 10
pub const drevia = 11

// After these pins, whoever opened can win by pinning Galdor.
pub const nearly_won: List<Peg> = [arvenia, fenwald, elsmark, ixmoor, borduk, jorvia]

// After these pins it's Gold's turn, and Rose threatens to win by poaching Borduk.
pub const borduk_in_peril: List<Peg> = [
  borduk,
  calmora,
  arvenia,
  drevia,
  galdor,
  hesper,
  fenwald,
  elsmark,
]

pub fn pinning(pegs: [Peg]) -> List<Move> { pegs.map(peg => Move.pin(peg)) }

// The first visit's deal, once the sides have taken turns to pin these pegs.
pub fn after_pins(pegs: [Peg], moves_left: Size = 30, favor: Side? = :rose) -> Position {
  var position = Position(Summit.hotel.deal(288), :gold, moves_left, favor: favor)
  for peg in pegs { position = play(position, :pin(peg)) }
  position
}

// An open position after some random moves, with the bell anywhere from near to far.
pub fn midgame(summit: Summit, seed: u32, favor: Side? = none) -> Position {
  var dice = random.new(seed)
  var position = Position(summit.deal(seed), :gold, 30, favor: favor)
  for _ in 0..6 + dice.below(24) {
    pins = position.moves().filter(move => move is :pin(_))
    moves = if dice.below(3) == 0 and not pins.is_empty() { pins } else { position.moves() }
    next = play(position, moves[dice.below(moves.size)])
    if next.outcome == :open { position = next }
  }

  position
}

pub const hall_neighbors: List<List<Int>> = [
  [1, 4], [0, 2, 4, 5], [1, 3, 5, 6], [2, 6, 7],
  [0, 1, 5, 8, 9], [1, 2, 4, 6, 9, 10], [2, 3, 5, 7, 10, 11], [3, 6, 11],
  [4, 9], [4, 5, 8, 10], [5, 6, 9, 11], [6, 7, 10],
]

// Whether some connected part of these pegs, in the hall, outvotes everybody else.
pub fn plainly_carries(rack: Rack, members: [Int]) -> Bool {
  members.any(start => {
    var reached: List<Int> = [start], next = 0
    while next < reached.size {
      for peg in hall_neighbors[reached[next]] {
        if members.has(peg) and not reached.has(peg) { reached.push(peg) }
      }

      next += 1
    }

    ayes = reached.sum(peg => Int(rack.coats[peg].votes))
    ayes > rack.coats.sum(coat => Int(coat.votes)) - ayes
  })
}

pub fn plainly_wins(rack: Rack, side: Side) -> Bool {
  plainly_carries(
    rack,
    List.filled_by(12, peg => peg).filter(peg => rack.coats[peg].ribbon == side),
  )
}

// Each room's pairs of neighbors, read by hand from these plans and the hall's:
//   opera            lodge            ferry
//    0 1 2 3           0 1 2          0 1 2 3 4
//   4 5   6 7         3 4 5 6            5 6
//    8 9 10 11       7 8 9 10 11      7 8 9 10 11
pub table pairs_by_hand(summit: Summit) -> Str {
  :hotel => "0-1 0-4 1-2 1-4 1-5 2-3 2-5 2-6 3-6 3-7 4-5 4-8 4-9 5-6 5-9 5-10 6-7 6-10 6-11 7-11 8-9 9-10 10-11"
  :opera => "0-1 0-4 0-5 1-2 1-5 2-3 2-6 3-6 3-7 4-5 4-8 5-8 5-9 6-7 6-10 6-11 7-11 8-9 9-10 10-11"
  :lodge => "0-1 0-3 0-4 1-2 1-4 1-5 2-5 2-6 3-4 3-7 3-8 4-5 4-8 4-9 5-6 5-9 5-10 6-10 6-11 7-8 8-9 9-10 10-11"
  :ferry => "0-1 1-2 1-5 2-3 2-5 2-6 3-4 3-6 5-6 5-8 5-9 6-9 6-10 7-8 8-9 9-10 10-11"
}
