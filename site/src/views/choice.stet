// The cards that the lobby and the puzzle book offer.
import icons { Icon }
import ../rules/group { all_pegs }
import ../rules/rack { Rack }
import ./floor_plan { center }

// The child is the card's picture.
pub view Choice(title: Str, detail: Str, honor: Text? = none, children: view(), ...button) {
  <button class="choice plain" ...>
    children()
    <span>
      <strong>{title}</strong>
      <small>{detail}</small>
      if honor is some(text) {
        <small class="honor"><Icon name={icons.award}/>{text}</small>
      }
    </span>
  </button>
}

pub view Thumbnail(rack: Rack) {
  <svg class="thumbnail" viewBox="0 0 {floor_plan.width} {floor_plan.height}" aria-hidden="true">
    for peg in all_pegs {
      point = center(rack.room, peg)
      <circle class="side-{rack.coats[peg].loyalty()}" cx={point.x} cy={point.y} r="58"/>
    }
  </svg>
}
