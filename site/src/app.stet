import widgets/dialog
import widgets/tooltips
import ./rules/board { Board }
import ./session
import ./views/briefing { Briefing }
import ./views/cloakroom { Cloakroom }
import ./views/dossier { Dossier }
import ./views/lobby { Lobby }
import ./views/mark { MarkKey }
import ./views/portrait { RivalCard }
import ./views/prompt { Prompt }
import ./views/puzzle_book { PuzzleBook }
import ./views/tally { Tally }

// No tap, drag or button makes a rival move. That only comes after the rival's pause for thought.
claim before Board.reply() { session.let_rival_think returned _ }

// A summit that's under way is replaced only if its player agrees.
claim before session.begin(_) {
  Board.is_summit_under_way returned false or dialog.confirm returned true
}

claim never uses Board.new except [session.begin, session.resume]

type Overlay = briefing | lobby | puzzles

view Page() {
  var overlay: Overlay? = none

  <div
    class="page dark"
    class.with-favor={session.shown.favor is not none}
    on.keydown.escape={session.let_go()}
  >
    <header>
      <hgroup>
        <h1>"Deals " <i>"in the"</i> " Cloakroom"</h1>
        <p>"Delegates talk only to the coats beside theirs. Connect 51 of the 100 votes."</p>
      </hgroup>
      <nav>
        <button on.click={@overlay = :briefing}>"How to play"</button>
        <button on.click={@overlay = :puzzles}>"Puzzles"</button>
        <button on.click={@overlay = :lobby}>"New summit"</button>
      </nav>
    </header>
    <main>
      <div class="table">
        <Tally/>
        <Cloakroom/>
        if session.shown.favor is not none { <MarkKey/> }
        <Prompt/>
      </div>
      <aside>
        if session.sitting.rival is some(rival) { <RivalCard rival={rival}/> }

        // The key turns the dossier back to its first tab when the chart is ready.
        <Dossier key={session.is_over}/>
      </aside>
    </main>
    match @overlay {
      some(:briefing) => <Briefing on.close={@overlay = none}/>
      some(:lobby) => <Lobby on.close={@overlay = none}/>
      some(:puzzles) => <PuzzleBook on.close={@overlay = none}/>
      none => {}
    }
    <dialog.ConfirmDialog/>
    <tooltips.Tooltips/>
  </div>
}
