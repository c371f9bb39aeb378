// What the dossier shows once the game is over.
import ../session
import ../words
import ./chart { Chart }

pub view Debrief() {
  <p class="finding">{words.finding(session.standings)}</p>
  <Chart standings={session.standings} has_favor={session.shown.favor is not none}/>
  <label class="replay">
    "Replay"
    <input
      type="range"
      min="0"
      max={session.game.moves_made()}
      value={session.step}
      on.input={session.review(value)}
    />
  </label>
}
