// The badges on coats that could be poached or have been, and the key that explains them.
import icons { Icon }
import ../rules/group { Peg, has }
import ../session

pub table Mark | label: Str {
  open         | "open to a poach"
  poached      | "poached"
}

pub fn mark_on(peg: Peg) -> Mark? {
  if session.shown.rack.coats[peg].is_poached { return :poached }
  if has(session.open_to_poach, peg) { :open } else { none }
}

pub view Badge(mark: Mark) {
  <span class="mark {mark.name}">
    <Icon name={if mark == :open { icons.crosshair } else { icons.lock }}/>
  </span>
}

pub view MarkKey() {
  <p class="mark-key">
    for mark in Mark.all {
      <span><Badge mark={mark}/>{mark.label}</span>
    }
  </p>
}
