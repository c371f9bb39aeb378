// The drawing of one coat on its hanger.
import ../rules/delegation { Delegation }
import ../rules/rack { Coat }

type Cut = greatcoat | fur | trench | cape | duffel | quilted

table wardrobe(delegation: Delegation) -> (Cut, Literal) {
  :arvenia => (:greatcoat, "#4a6fa5")
  :borduk  => (:fur, "#7d5641")
  :calmora => (:trench, "#b9a582")
  :drevia  => (:cape, "#6c5a9c")
  :elsmark => (:duffel, "#4d8266")
  :fenwald => (:quilted, "#b0623c")
  :galdor  => (:greatcoat, "#7b8189")
  :hesper  => (:fur, "#3f8a94")
  :ixmoor  => (:trench, "#7f8a4d")
  :jorvia  => (:cape, "#c9c6bb")
  :kestany => (:quilted, "#7fa6c9")
  :lirrin  => (:duffel, "#a8483f")
}

// A bigger delegation has a bigger coat, though not in proportion, or the smallest would be lost.
fn scale_for(votes: u8) -> F64 { 0.66 + 0.34 * min(F64(votes) / 20.0, 1.0).sqrt() }

pub view CoatDrawing(coat: Coat) {
  (cut, color) = wardrobe(coat.delegation)

  <svg viewBox="-80 0 160 150" aria-hidden="true" style.color={color}>
    <path class="hook" d="M0 22V15C9 13 8 2 0 2C-4 2 -6 5 -6 8"/>
    <g transform="translate(0 18) scale({scale_for(coat.votes)})">
      <path class="hanger" d="M-26 14L0 2L26 14"/>
      if cut == :cape { <Cape/> } else { <Body/> }
      <Trimmings cut={cut}/>
      if coat.ribbon is some(side) {
        <g class="ribbon side-{side.name}"><Ribbon/></g>
      }
    </g>
  </svg>
}

view Body() {
  <path
    class="sleeve"
    d="M-33 13Q-45 16 -48 32L-56 92L-39 95L-28 40ZM33 13Q45 16 48 32L56 92L39 95L28 40Z"
  />
  <path class="cloth" d="M-11 3L-35 13Q-33 45 -31 64L-41 122Q0 132 41 122L31 64Q33 45 35 13L11 3Z"/>
  <path class="shadow" d="M0 26V127Q22 127 41 122L31 64Q33 45 35 13L11 3Z"/>
  <path class="lining" d="M-11 3Q0 7 11 3L0 28Z"/>
}

view Cape() {
  <path
    class="cloth"
    d="M-11 3Q-36 10 -40 28L-56 116Q-28 132 0 125Q28 132 56 116L40 28Q36 10 11 3Z"
  />
  <path class="shadow" d="M-22 40L-38 123L-28 126ZM22 40L38 123L28 126Z"/>
  <path class="lining" d="M0 26L-11 127L0 125L11 127Z"/>
}

view Trimmings(cut: Cut) {
  match cut {
    :greatcoat => {
      <Lapels/>
      <path class="braid" d="M-38 16L-24 10M38 16L24 10M-53 84L-39 86M53 84L39 86"/>
      <path class="buttons" d="M-11 52h0M11 52h0M-11 68h0M11 68h0M-11 84h0M11 84h0"/>
    }
    :fur => {
      <path
        class="fur"
        d="M-14 6Q-26 22 0 46Q26 22 14 6M-37 120Q0 130 38 120M-52 91L-41 93M52 91L41 93"
      />
      <path class="buttons" d="M0 66h0M0 84h0"/>
    }
    :trench => {
      <Lapels/>
      <path class="sleeve" d="M-32 61H32V70H-32ZM4 68L13 94L20 91L9 66Z"/>
      <path class="braid" d="M-6 60H6V71H-6Z"/>
      <path class="seam" d="M-20 82L-27 98M24 82L29 98"/>
    }
    :cape => {
      <path class="facing" d="M-11 3Q-38 9 -46 48Q-20 60 0 22Q20 60 46 48Q38 9 11 3Q0 12 -11 3Z"/>
      <path class="braid" d="M-9 20Q0 28 9 20"/>
      <path class="buttons" d="M-9 20h0M9 20h0"/>
    }
    :duffel => {
      <path
        class="facing"
        d="M-12 0Q-32 6 -24 20Q-14 31 0 32Q14 31 24 20Q32 6 12 0Q10 16 0 22Q-10 16 -12 0Z"
      />
      <path class="sleeve" d="M-32 90H-14V108H-34ZM32 90H14V108H34Z"/>
      <path class="braid" d="M-9 46H9M-9 62H9M-9 78H9"/>
    }
    :quilted => {
      <path
        class="seam"
        d="M-47 32Q0 42 47 32M-50 50Q0 60 50 50M-52 68Q0 78 52 68M-34 88Q0 96 34 88M-38 105Q0 114 38 105"
      />
      <path class="facing" d="M-15 -1Q0 6 15 -1L17 15Q0 34 -17 15Z"/>
      <path class="buttons" d="M0 30h0"/>
    }
  }
}

view Lapels() {
  <path class="facing" d="M-11 2L-24 17L-16 21L-21 27L0 46V28ZM11 2L24 17L16 21L21 27L0 46V28Z"/>
}

view Ribbon() {
  <path class="sash" d="M-36 13L-21 7L35 78L27 93Z"/>
  <g class="rosette">
    <path class="sash" d="M-24 36L-35 68L-26 65L-21 72L-15 38Z"/>
    <circle class="pleats" cx="-19" cy="27" r="13" pathLength="12"/>
    <circle class="sash" cx="-19" cy="27" r="11"/>
    <circle class="pin" cx="-19" cy="27" r="5"/>
  </g>
}
