// The count of votes, as a bar that each side fills from its own end.
import icons { Icon }
import ../rules/group { Group, everyone }
import ../rules/rack { Rack, Side }
import ../rules/standing { percent }
import ../session
import ../words

pub view Tally() {
  rack = session.shown.rack

  <section class="tally" aria-label="The count">
    <Score rack={rack} side={:gold}/>
    <div class="terms">
      <p
        class="bell"
        tabindex="0"
        data-tip="When the moves run out, the bell rings and the summit ends in deadlock."
      >
        <Icon name={icons.bell}/>
        "{Int(session.shown.moves_left).with_noun("move", "moves")} left"
      </p>
      <p class="quota">"{rack.quota()} to win"</p>
    </div>
    <Score rack={rack} side={:rose}/>
    <div class="bar" aria-hidden="true">
      for side in Side.all {
        <span
          class="pinned side-{side.name}"
          style.width="{share(rack, rack.wearing(side))}%"
        ></span>
        <span class="joined side-{side.name}" style.width="{share(rack, rack.bloc(side))}%"></span>
      }
    </div>
  </section>
}

fn share(rack: Rack, pegs: Group) -> F64 { percent(rack.votes(pegs), rack.votes(everyone)) }

view Score(rack: Rack, side: Side) {
  joined = rack.votes(rack.bloc(side))

  <div class="score side-{side.name}">
    <p>
      <strong>{words.fixer_name(session.sitting, side)}</strong>
      if session.shown.favor == side {
        <span class="favor"><Icon name={icons.handshake}/>"Favor in hand"</span>
      }
    </p>
    <p class="count">
      <span>
        <b>"{joined}"</b> if joined == 1 { " vote joined" } else { " votes joined" }
      </span>
      " "
      <small>"{rack.votes(rack.wearing(side))} held in all"</small>
    </p>
  </div>
}
