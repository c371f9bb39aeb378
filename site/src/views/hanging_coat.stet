// A coat on the board, with its ticket, its mark, its name and its leverage.
import extra/sortable/dragging { Point }
import ../rules/group { has }
import ../rules/standing { Standing, kingmaker, percent }
import ../session
import ./coat { CoatDrawing }
import ./floor_plan { center }
import ./label { KingmakerLabel }
import ./mark { Badge, mark_on }

const at_rest = Point { x: 0.0, y: 0.0 }

// `pull` is how far the coat has been dragged from its peg, in pixels.
pub view HangingCoat(entry: Standing, pull: Point?, ...div) {
  (peg, coat) = (entry.peg, entry.coat)
  rack = session.shown.rack
  winner = rack.winner()
  offset = pull else at_rest
  point = center(rack.room, peg)

  <div
    class="coat"
    class.held={session.held == peg}
    class.outvoted={winner is some(side) and not has(rack.bloc(side), peg)}
    class.just-moved={session.shown.last_move is some(move) and move.touches(peg)}
    class.dragged={pull is not none}
    style.translate="{offset.x}px {offset.y}px"
    aria-hidden="true"
    style.left="{point.percent_across()}%"
    style.top="{point.percent_down()}%"
    ...
  >
    <div class="swing">
      <CoatDrawing coat={coat}/>
      <b class="ticket">"{coat.votes}"</b>
      if mark_on(peg) is some(mark) { <span class="badged"><Badge mark={mark}/></span> }
      if winner is some(side) and kingmaker(rack, side) == peg { <KingmakerLabel side={side}/> }
    </div>
    <span class="name">{coat.delegation.title}</span>
    <span class="leverage">
      <b class="figure">"{entry.figure}%"</b>
      <span class="gauge">
        <span style.width="{percent(entry.tips, session.most_tips).round_to(1)}%"></span>
      </span>
    </span>
  </div>
}
