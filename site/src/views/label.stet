// The labels that sit on top of coats: what a tap there would do, and who was the kingmaker.
import icons { Icon }
import ../rules/group { Peg }
import ../rules/rack { Side }
import ../session

pub table Offer | label: Str {
  pin           | "Pin"
  poach         | "Poach"
  swap          | "Swap"
  barred        | "Not yet"
}

// What a tap on this peg would do to the coat that's held. A poach that would be refused gets no
// label, since the prompt explains it.
pub fn offer_on(peg: Peg) -> Offer? {
  :attempt(move) = session.intent_of_tap(peg) else return none
  match move {
    :pin(_) => :pin
    :poach(_) => if session.shown.allows(move) { :poach } else { none }
    :swap(_, _) => if session.shown.allows(move) { :swap } else { :barred }
  }
}

fn is_hinted(peg: Peg) -> Bool {
  session.intent_of_tap(peg) is :attempt(move) and session.hint == move
}

pub view OfferLabel(peg: Peg) {
  offer = offer_on(peg) else return

  match offer {
    :pin | :poach => <span class="label offer ribbon-colored side-{session.shown.turn.name}">
      <Icon name={if offer == :pin { icons.award } else { icons.handshake }}/>{offer.label}
    </span>
    :swap => <span class="label offer" class.hinted={is_hinted(peg)}>
      <Icon name={icons.arrow_left_right}/>{offer.label}
    </span>
    :barred => <span class="label offer barred"><Icon name={icons.lock}/>{offer.label}</span>
  }
}

pub view KingmakerLabel(side: Side) {
  <span class="label ribbon-colored side-{side.name}"><Icon name={icons.crown}/>"Kingmaker"</span>
}
