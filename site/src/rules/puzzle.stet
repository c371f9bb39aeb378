// Set positions in which Gold can force a win before the bell, by just one first move.
import ./position { Position }
import ./rack { Coat, Rack, Side }
import ./summit { Summit }

// `turns` counts only Gold's moves. Where Gold holds the favor, it's because Rose has poached a
// coat.
pub table Puzzle | title: Str              | summit: Summit | turns: Size | favor: Side? {
  handshake      | "The Missing Handshake" | :hotel         | 1           | none
  musical_chairs | "Musical Chairs"        | :opera         | 1           | none
  two_doors      | "Two Doors"             | :hotel         | 2           | none
  mouse          | "The Mouse That Roared" | :lodge         | 2           | none
  gangway        | "Gangway!"              | :ferry         | 2           | none
  understudy     | "The Understudy"        | :opera         | 2           | none
  retreat        | "A Tactical Retreat"    | :lodge         | 3           | none
  small_change   | "Small Change"          | :hotel         | 3           | none
  turncoat       | "The Turncoat"          | :hotel         | 1           | :gold
  long_arm       | "The Long Arm"          | :lodge         | 2           | :gold
}

// Each peg has its delegation's initial, and then a g, an r or a dot for its ribbon. A star marks a
// coat that has been poached.
table diagram(puzzle: Puzzle) -> Str {
  :handshake      => "G. H. Dg K.   I. L. Fr Er   J. Bg Ag Cr"
  :musical_chairs => "Cg Br Ig H.   E. J. Ag F.   Lr Dr G. K."
  :two_doors      => "Dr Eg C. I.   Fg G. Kr J.   Ar Bg L. H."
  :mouse          => "Br F. Eg   Cg L. Ag Jr   D. K. Ir G. H."
  :gangway        => "Ag Gr I. Eg Dr   Hg K.   Br Fg Lr Jg Cr"
  :understudy     => "Ar Fr I. Jr   D. Eg Hr Bg   Cg Gg Kr Lg"
  :retreat        => "Ar Dr Ig   Bg Gr Fr Cg   Kg Eg Lr Hr Jg"
  :small_change   => "Ag Cr Bg Er   Dr Jr Kg Lr   Hg Fg Ir Gg"
  :turncoat       => "Lr Br* Jg H.   Kg Eg Ag Gg   Dr F. Ir Cr"
  :long_arm       => "Lg H. Dr   Gg Fg Cg Kr   Br Ig Jg Ar* Er"
}

table ribbon_for(mark: u8) -> Side? {
  'g'  => :gold
  'r'  => :rose
  else => none
}

fn Puzzle.read_diagram(self) -> List<Coat> {
  var coats = List<Coat>()
  for word in diagram(self).words() {
    var coat = @summit.coats()[word[0] - 'A']
    coat.ribbon = ribbon_for(word[1])
    coat.is_poached = word.ends_with("*")
    coats.push(coat)
  }

  coats
}

// The build reads the diagrams, so that the prover can see that none repeats a delegation.
const layouts: List<List<Coat>> = Puzzle.all.map(puzzle => puzzle.read_diagram())

pub fn Puzzle.start(self) -> Position {
  coats = layouts[Int(self)]
  Position(Rack(@summit.room(), coats), :gold, 2 * @turns - 1, favor: @favor)
}

pub fn Puzzle.next(self) -> Puzzle? { Puzzle.all.get(Int(self) + 1) }
