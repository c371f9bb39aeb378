// The dialog that sets up a new summit.
import widgets/dialog
import ../banter
import ../rules/rack { Side }
import ../rules/rival { Rival }
import ../rules/summit { Summit }
import ../saving
import ../session
import ../words
import ./choice { Choice, Thumbnail }
import ./portrait { Portrait }

pub view Lobby(on.close) {
  var summit = session.sitting.summit()
  var rival = session.sitting.rival
  var has_favor = saving.wants_favor()

  // Between friends the opener alternates by itself, so that's no choice to remember.
  var rose_opens = session.sitting.rival is not none and session.sitting.opener == :rose

  fn convene() {
    saving.keep_wants_favor(@has_favor)
    session.convene(@summit, @rival, if @rose_opens { Side.rose } else { Side.gold }, @has_favor)
    on.close()
  }

  <dialog.Dialog class="paper light" aria-labelledby="lobby-title" on.close={on.close()}>
    <h2 id="lobby-title">"Convene a summit"</h2>
    <h3>"Where?"</h3>
    <div class="choices">
      for choice in Summit.all {
        <Choice
          title={choice.title}
          detail={choice.blurb}
          aria-pressed={@summit == choice}
          on.click={@summit = choice}
        >
          <Thumbnail rack={choice.deal(0)}/>
        </Choice>
      }
    </div>
    <h3>"Against whom?"</h3>
    <div class="choices">
      for choice in Rival.all {
        <Choice
          title={words.rival_name(choice)}
          detail={banter.reputation(choice)}
          honor={record(@summit, choice, @has_favor)}
          aria-pressed={@rival == choice}
          on.click={@rival = choice}
        >
          <Portrait rival={choice}/>
        </Choice>
      }
      <Choice
        title="A friend"
        detail="Take turns on this screen."
        aria-pressed={@rival is none}
        on.click={@rival = none}
      >
        <Portrait rival={none}/>
      </Choice>
    </div>
    <label>
      <input type="checkbox" role="switch" checked={edit @has_favor}/>
      "Play with the favor, which lets its holder poach a coat"
    </label>
    <label>
      <input type="checkbox" role="switch" checked={edit @rose_opens}/>
      if @has_favor {
        "Let them move first, so that you start with the favor"
      } else {
        "Let them move first, which is a big head start"
      }
    </label>
    <footer>
      <button on.click={on.close()}>"Cancel"</button>
      <button class="primary" on.click={convene()}>"Hang up the coats"</button>
    </footer>
  </dialog.Dialog>
}

fn record(summit: Summit, rival: Rival, has_favor: Bool) -> Text? {
  saving.quickest_win(summit, rival, has_favor).map(moves => "Beaten here in {moves} moves")
}
