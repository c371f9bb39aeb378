// Set positions in which Gold can force a win before the bell, by just one first move.
import ./position { Position }
import ./rack { Coat, Rack, Side }
import ./summit { Summit }

// `turns` counts only Gold's moves.
pub table Puzzle | title: Str              | summit: Summit | turns: Size {
  handshake      | "The Missing Handshake" | :hotel         | 1
  musical_chairs | "Musical Chairs"        | :opera         | 1
  two_doors      | "Two Doors"             | :hotel         | 2
  mouse          | "The Mouse That Roared" | :lodge         | 2
  gangway        | "Gangway!"              | :ferry         | 2
  understudy     | "The Understudy"        | :opera         | 2
  retreat        | "A Tactical Retreat"    | :lodge         | 3
  small_change   | "Small Change"          | :hotel         | 3
}

// Each peg has its delegation's initial, and then a g, an r or a dot for its ribbon.
table diagram(puzzle: Puzzle) -> Str {
  :handshake      => "G. H. Dg K.   I. L. Fr Er   J. Bg Ag Cr"
  :musical_chairs => "Cg Br Ig H.   E. J. Ag F.   Lr Dr G. K."
  :two_doors      => "Dr Eg C. I.   Fg G. Kr J.   Ar Bg L. H."
  :mouse          => "Br F. Eg   Cg L. Ag Jr   D. K. Ir G. H."
  :gangway        => "Ag Gr I. Eg Dr   Hg K.   Br Fg Lr Jg Cr"
  :understudy     => "Ar Fr I. Jr   D. Eg Hr Bg   Cg Gg Kr Lg"
  :retreat        => "Ar Dr Ig   Bg Gr Fr Cg   Kg Eg Lr Hr Jg"
  :small_change   => "Ag Cr Bg Er   Dr Jr Kg Lr   Hg Fg Ir Gg"
}

table ribbon_for(mark: u8) -> Side? {
  'g'  => :gold
  'r'  => :rose
  else => none
}

fn Puzzle.read_diagram(self) -> List<Coat> {
  var coats = List<Coat>()
  for word in diagram(self).words() {
    var coat = @summit.coats()[word[0] - 'A']
    coat.ribbon = ribbon_for(word[1])
    coats.push(coat)
  }

  coats
}

// The build reads the diagrams, so that the prover can see that none repeats a delegation.
const layouts: List<List<Coat>> = Puzzle.all.map(puzzle => puzzle.read_diagram())

pub fn Puzzle.start(self) -> Position {
  coats = layouts[Int(self)]
  Position(Rack { room: Frozen.of(@summit.room()), coats }, :gold, 2 * @turns - 1)
}

pub fn Puzzle.next(self) -> Puzzle? { Puzzle.all.get(Int(self) + 1) }
