// The summits that can be played. Each has 100 votes, so a vote is also a percent.
import random
import ./delegation { Delegation }
import ./rack { Coat, Rack, delegations_differ }
import ./room { Room }

// The two fixers share this many moves before the bell.
pub const moves_until_bell = 30

pub table Summit | title: Str              | blurb: Str {
  hotel          | "The Herring Accords"   | "An open hall at the Grand Hotel, and nobody big enough to bully."
  opera          | "The Opera Compromise"  | "Three giants who need each other, and a mirror in the way."
  lodge          | "The Alpine Standoff"   | "Two superpowers cancel out, so the small fry decide."
  ferry          | "The Night Ferry Talks" | "One great power, and a narrow gangway between two decks."
}

table plan(summit: Summit) -> List<Text> {
  :hotel => ["o o o o", " o o o o", "o o o o"]
  :opera => [" o o o o", "o o   o o", " o o o o"]
  :lodge => ["  o o o", " o o o o", "o o o o o"]
  :ferry => ["o o o o o", "   o o", "o o o o o"]
}

// Each delegation's votes, from Arvenia's down to Lirrin's.
table votes(summit: Summit) -> List<u8> {
  :hotel => [19, 18, 14, 13, 9, 8, 6, 5, 3, 2, 2, 1]
  :opera => [30, 29, 28, 3, 2, 2, 1, 1, 1, 1, 1, 1]
  :lodge => [35, 35, 9, 6, 5, 3, 2, 1, 1, 1, 1, 1]
  :ferry => [34, 10, 9, 8, 8, 7, 6, 6, 5, 4, 2, 1]
}

// The build reads the plans, so a bad one stops the build and not a game.
const rooms: List<Room> = Summit.all.map(summit => Room(plan(summit)))

pub fn Summit.room(self) -> Room { rooms[Int(self)] }

pub fn Summit.coats(self) -> List<Coat> {
  claim result.size == Delegation.all.size and delegations_differ(result)

  shares = votes(self)
  Delegation.all.map(delegation => Coat { delegation, votes: shares[Int(delegation)] })
}

// The delegates hang up their coats in the order that the seed gives.
pub fn Summit.deal(self, seed: u32) -> Rack {
  claim is_permutation(result.coats, @coats()) and delegations_differ(result.coats)

  Rack(@room(), shuffled(@coats(), seed))
}

fn shuffled(take coats: List<Coat>, seed: u32) -> List<Coat> {
  claim is_permutation(result, old coats)
  claim if delegations_differ(old coats) { delegations_differ(result) }

  var dice = random.new(seed)
  dice.shuffle(edit coats)
  coats
}
