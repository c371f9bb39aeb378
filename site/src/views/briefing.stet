// The dialog that explains the game.
import widgets/dialog
import ../rules/leverage { coalitions_of_others }
import ../rules/rack { Coat }
import ../rules/summit { moves_until_bell }
import ./coat { CoatDrawing }
import ./mark { MarkKey }

const pinned = Coat { delegation: :arvenia, votes: 19, ribbon: :gold }
const undecided = Coat { delegation: :calmora, votes: 14 }
const opposed = Coat { delegation: :drevia, votes: 13, ribbon: :rose }
const go_between = Coat { delegation: :lirrin, votes: 1, ribbon: :gold }
const ally = Coat { delegation: :borduk, votes: 18, ribbon: :gold }

pub view Briefing(on.close) {
  <dialog.Dialog class="paper light" aria-labelledby="briefing-title" on.close={on.close()}>
    <h2 id="briefing-title" tabindex="-1" autofocus>"How to play"</h2>
    <p>
      "Two fixers have the cloakroom to themselves. On your turn, pin, swap or, with the favor, poach."
    </p>
    <div class="steps">
      <Step title="Pin" coats={[pinned]}>
        "Tap an undecided coat, and tap it again. Its votes are yours, unless it's poached."
      </Step>
      <Step title="Swap" coats={[undecided, opposed]}>
        "Tap any coat and then a neighbor, or drag it there. Nobody may swap the same pair straight back."
      </Step>
      <Step title="Win" coats={[pinned, go_between, ally]}>
        "Join 51 votes in one connected bloc of your ribbon. After {moves_until_bell} moves, it's a deadlock."
      </Step>
    </div>
    <h3>"Votes aren't power"</h3>
    <p>
      "For each delegation, the page tries all {coalitions_of_others.with_commas()} coalitions "
      "of the other eleven, whatever their ribbons, and counts those that have a connected "
      "majority only once it joins. That's its leverage, which is the green bar under its name. "
      "One vote that hangs between two giants can matter more than ten in a corner."
    </p>
    <p>
      "The green figure beside the bar is its share of all twelve coats' leverage, to the nearest "
      "percent, so the twelve needn't add up to 100. Compare it with the number on the coat's "
      "ticket, which is its share of the 100 votes."
    </p>
    <h3>"Call in the favor"</h3>
    <p>
      "There's one favor, and whoever moves second starts with it. Its holder may poach a coat of "
      "the other ribbon, by tapping it twice. That takes a move: the coat changes sides, and so "
      "does the favor."
    </p>
    <p>
      "Add up the green figures on your coats that neighbor it. That's the pressure, and it must "
      "be greater than the coat's own leverage: 13% and 10% make 23%, which beats 15%. A poached "
      "coat can never be poached again."
    </p>
    <p>
      "The figures are rounded, so in a close call the table's exact counts decide. Your first tap "
      "always tells you whether there's enough."
    </p>
    <div class="picture"><MarkKey/></div>
    <p>"For a classic game, where ribbons are for good, switch the favor off under New summit."</p>
    <footer><button class="primary" on.click={on.close()}>"To the cloakroom"</button></footer>
  </dialog.Dialog>
}

view Step(title: Str, coats: List<Coat>, children: view()) {
  <div>
    <div class="picture">
      for coat in coats key coat.delegation { <span><CoatDrawing coat={coat}/></span> }
    </div>
    <h3>{title}</h3>
    <p>children()</p>
  </div>
}
