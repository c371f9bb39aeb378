// The dialog that lists the puzzles.
import widgets/dialog
import ../rules/puzzle { Puzzle }
import ../saving
import ../session
import ../words
import ./choice { Choice, Thumbnail }

pub view PuzzleBook(on.close) {
  fn open(puzzle: Puzzle) {
    session.pose(puzzle)
    on.close()
  }

  <dialog.Dialog class="paper light" aria-labelledby="puzzles-title" on.close={on.close()}>
    <h2 id="puzzles-title">"Puzzles"</h2>
    <p>"The bell is about to ring, and the Baroness defends. Only one first move works."</p>
    <div class="choices">
      for puzzle in Puzzle.all {
        <Choice
          title={puzzle.title}
          detail={describe(puzzle)}
          honor={if saving.is_solved(puzzle) { "Solved" } else { none }}
          on.click={open(puzzle)}
        >
          <Thumbnail rack={puzzle.start().rack}/>
        </Choice>
      }
    </div>
    <footer><button on.click={on.close()}>"Close"</button></footer>
  </dialog.Dialog>
}

fn describe(puzzle: Puzzle) -> Text {
  words.challenge(puzzle.turns) + if puzzle.favor == :gold { " You hold the favor." } else { "" }
}
