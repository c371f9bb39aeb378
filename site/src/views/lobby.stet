// The dialog that sets up a new summit.
import icons { Icon }
import widgets/dialog
import ../banter
import ../rules/group { all_pegs }
import ../rules/rack { Side }
import ../rules/rival { Rival }
import ../rules/summit { Summit }
import ../saving
import ../session
import ../words
import ./floor_plan { center }
import ./portrait { Portrait }

pub view Lobby(on.close) {
  var summit = session.sitting.summit
  var rival = session.sitting.rival
  var rose_opens = session.sitting.opener == :rose

  fn convene() {
    session.convene(@summit, @rival, if @rose_opens { Side.rose } else { Side.gold })
    on.close()
  }

  <dialog.Dialog class="paper light" aria-labelledby="lobby-title" on.close={on.close()}>
    <h2 id="lobby-title">"Convene a summit"</h2>
    <h3>"Where?"</h3>
    <div class="choices">
      for choice in Summit.all {
        <Choice
          title={choice.title}
          detail={choice.blurb}
          aria-pressed={@summit == choice}
          on.click={@summit = choice}
        >
          <Thumbnail summit={choice}/>
        </Choice>
      }
    </div>
    <h3>"Against whom?"</h3>
    <div class="choices">
      for choice in Rival.all {
        <Choice
          title={words.rival_name(choice)}
          detail={banter.reputation(choice)}
          honor={record(@summit, choice)}
          aria-pressed={@rival == choice}
          on.click={@rival = choice}
        >
          <Portrait rival={choice}/>
        </Choice>
      }
      <Choice
        title="A friend"
        detail="Take turns on this screen."
        aria-pressed={@rival is none}
        on.click={@rival = none}
      >
        <Portrait rival={none}/>
      </Choice>
    </div>
    <label>
      <input type="checkbox" role="switch" checked={edit @rose_opens}/>
      "Let them move first, which is a big head start"
    </label>
    <footer>
      <button on.click={on.close()}>"Cancel"</button>
      <button class="primary" on.click={convene()}>"Hang up the coats"</button>
    </footer>
  </dialog.Dialog>
}

fn record(summit: Summit, rival: Rival) -> Text? {
  saving.quickest_win(summit, rival).map(moves => "Beaten here in {moves} moves")
}

// A card to choose, whose picture is its child.
pub view Choice(title: Str, detail: Str, honor: Text? = none, children: view(), ...button) {
  <button class="choice plain" ...>
    children()
    <span>
      <strong>{title}</strong>
      <small>{detail}</small>
      if honor is some(text) {
        <small class="honor"><Icon name={icons.award}/>{text}</small>
      }
    </span>
  </button>
}

view Thumbnail(summit: Summit) {
  room = summit.room()

  <svg class="thumbnail" viewBox="0 0 {floor_plan.width} {floor_plan.height}" aria-hidden="true">
    for peg in all_pegs {
      point = center(room, peg)
      <circle cx={point.x} cy={point.y} r="58"/>
    }
  </svg>
}
