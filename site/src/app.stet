import widgets/tooltips
import ./session
import ./views/cloakroom { Cloakroom }
import ./views/dossier { Dossier }
import ./views/lobby { Lobby }
import ./views/portrait { RivalCard }
import ./views/prompt { Prompt }
import ./views/tally { Tally }

view Page() {
  var is_in_lobby = false

  <div class="page dark" on.keydown.escape={session.let_go()}>
    <header>
      <hgroup>
        <h1>"Deals " <i>"in the"</i> " Cloakroom"</h1>
        <p>"Delegates talk only to the coats beside theirs. Connect 51 of the 100 votes."</p>
      </hgroup>
      <nav>
        <button on.click={@is_in_lobby = true}>"New summit"</button>
      </nav>
    </header>
    <main>
      <div class="table">
        <Tally/>
        <Cloakroom/>
        <Prompt/>
      </div>
      <aside>
        if session.sitting.rival is some(rival) { <RivalCard rival={rival}/> }

        // The key turns the dossier back to its first tab when the chart is ready.
        <Dossier key={session.is_over}/>
      </aside>
    </main>
    if @is_in_lobby { <Lobby on.close={@is_in_lobby = false}/> }
    <tooltips.Tooltips/>
  </div>
}
