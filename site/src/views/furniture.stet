// What fills the gaps between each room's pegs.
import ../rules/summit { Summit }

pub view Furniture(summit: Summit) {
  match summit {
    :hotel => {
      <g transform="translate(68 305)"><Lamp/></g>
      <g transform="translate(772 110)"><Lamp/></g>
      <g transform="translate(772 540)"><Umbrellas/></g>
    }
    :opera => {
      <g transform="translate(420 324)"><Mirror/></g>
      <g transform="translate(58 110)"><Lamp/></g>
      <g transform="translate(782 110)"><Lamp/></g>
    }
    :lodge => {
      <g transform="translate(92 128)"><Peaks/></g>
      <g transform="translate(748 128) scale(-1 1)"><Peaks/></g>
    }
    :ferry => {
      <g transform="translate(130 326)"><Porthole/></g>
      <g transform="translate(710 326) scale(-1 1)"><Porthole/></g>
    }
  }
}

view Lamp() {
  <circle class="glow" r="36"/>
  <path class="brass" d="M0 16V44M-8 24H8"/>
  <path class="shade" d="M-7 20L-26 -12Q0 -32 26 -12L7 20ZM-3 20L-9 -21M3 20L9 -21"/>
}

view Umbrellas() {
  <path
    class="brass"
    d="M-8 0L-16 -56Q-19 -68 -29 -63Q-33 -60 -31 -54M8 0L14 -68Q16 -80 26 -76Q30 -73 29 -67"
  />
  <path class="silk" d="M-25 -32L-3 -36L0 20H-14ZM1 -44L23 -42L14 20H1Z"/>
  <path class="wood" d="M-26 6H26L21 72H-21Z"/>
}

view Mirror() {
  <ellipse class="brass glass" rx="50" ry="74"/>
  <path class="gleam" d="M-26 -6L10 -48M-22 18L26 -36"/>
}

view Peaks() {
  <rect class="sky" x="-48" y="-56" width="96" height="112"/>
  <path class="silk" d="M-48 30L-16 -26L8 16L26 -6L48 26V56H-48Z"/>
  <path class="snow" d="M-16 -26L-4 -5L-12 -9L-18 -1L-27 -7ZM26 -6L35 7L26 4L17 5Z"/>
  <rect class="frame" x="-48" y="-56" width="96" height="112" rx="3"/>
}

view Porthole() {
  <circle class="sky" r="52"/>
  <path class="silk" d="M-50 14Q-37 4 -25 14T0 14T25 14T50 14A52 52 0 0 1 -50 14Z"/>
  <path class="gleam" d="M-20 -26h0M12 -34h0M28 -12h0M-4 -12h0"/>
  <circle class="brass" r="52"/>
  <circle class="brass rivets" r="61" pathLength="12"/>
}
