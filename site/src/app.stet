import ./session
import ./views/cloakroom { Cloakroom }

view Page() {
  <div class="page dark" on.keydown.escape={session.let_go()}>
    <header>
      <hgroup>
        <h1>"Deals " <i>"in the"</i> " Cloakroom"</h1>
        <p>"Delegates talk only to the coats beside theirs. Connect 51 of the 100 votes."</p>
      </hgroup>
    </header>
    <main>
      <div class="table"><Cloakroom/></div>
    </main>
  </div>
}
