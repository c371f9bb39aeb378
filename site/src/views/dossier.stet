// The sheet of paper beside the board.
import widgets/tabs
import ../session
import ./debrief { Debrief }
import ./ledger { Ledger }
import ./minutes { Minutes }

table Section | title: Str {
  leverage    | "Leverage"
  minutes     | "Minutes"
}

pub view Dossier() {
  var section = Section.leverage

  <section class="dossier paper light" aria-labelledby="dossier-title">
    <h2 id="dossier-title">{session.sitting.title()}</h2>
    <tabs.Tabs
      id="dossier"
      aria-label="Dossier"
      items={Section.all}
      selected={@section}
      on.select={@section = value}
    >
      view label(tab) { {tab.title} }
    </tabs.Tabs>
    <tabs.Panel id="dossier">
      match @section {
        :leverage if session.is_over => <Debrief/>
        :leverage => <Ledger/>
        :minutes => <Minutes/>
      }
    </tabs.Panel>
  </section>
}
