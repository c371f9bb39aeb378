# Deals in the Cloakroom

A connection game for two fixers at an imaginary summit. A dozen delegations hold 100 votes, and each talks only to those whose coats hang beside its own. Join up 51 votes under your ribbon, and then see a chart of how little the votes had to do with the power.

There are four cloakrooms, three rivals and eight puzzles, and two people can share a screen.

- **To pin,** tap an undecided coat twice.
- **To swap,** tap any coat and then a neighbor, or drag it there. Tab and Enter work too, and Escape lets go.
- **Afterward,** slide Replay to see how each swap moved the leverage.

The browser remembers your game, your quickest wins and the puzzles that you've solved. Hints and Undo don't count against you.

The page is written in Stet, whose pages are experimental. It has been tried only in Chromium, and these commands need Node 22.15 or later.

    stet run --watch    # serves the page
    stet test           # runs the tests, some of them in Chromium
    stet prove          # proves the claims
    stet release        # writes the site to site/dist

## Where the brief was silent

- **Leverage takes the cloakroom into account.** A delegation tips a coalition of the other eleven if that has a connected majority with it and none without it. Ribbons play no part, so only a swap changes the count. The chart also marks the usual measure, Banzhaf's, in which everyone can talk to everyone.
- **A game is a deadlock after 30 moves,** since swapping could go on for ever. A puzzle has fewer.
- **Either player may swap any two neighbors.** A swap that joins up the other side's majority wins the game for them.
- **Moving first is a big advantage.** You have it unless you give it away, and friends who play again take turns.

## The rules that it keeps

These are proved, for any plan of a room and any votes. The claims are in site/src/rules.

| Rule | Where |
|-|-|
| A side has won exactly when some connected group of coats wears its ribbon and holds strictly more than half the votes. Both sides can't have won. | room, rack, position |
| Leverage is the exact number of coalitions that a delegation tips, by either measure. | leverage |
| Whenever a move would complete a rival's majority, the rival chooses such a move. It never chooses one that's against the rules. | rival |
| Whatever the reply to a swap is, neither coat is back where it was. | position |
| A pin marks one undecided coat, a swap exchanges two neighbors, no other coat changes, and the turn passes. While the game is open, no such move is refused but the reverse of the last swap. | position |
| Each position in a game follows from the one before by such a move, even in a game that's loaded from storage. | game |

These are only tested:

- Which pegs count as neighbors, which all of the proofs take as given, and that each deal has every delegation once.
- That a rival always has a move, picks targets by leverage, and plays as well as its description says.
- That each puzzle has just one solution, and that the Baroness refutes every other first move. The tests try every line of play.
- All that the page draws and does: the tally, the table, the chart and its percents, the kingmaker, playing the rival's chosen move, dragging, Undo, hints and saving. Page tests compare the figures with ones that were worked out separately.

## The code

site/src/rules has the game, with no vars or views. Beside it, session.stet has the state, saving.stet what's stored, words.stet and banter.stet the sentences, and views/ the drawing.

The page uses Stet's look, dialog, tabs, tooltips, icons and data table, and the dragging helper of extra/sortable. It leaves out these parts:

- extra/sortable's lists shift a row past the others, where this game exchanges two neighbors.
- extra/undo would keep a second history, and a game is already its own.
- Toasts fade, and a warning here should last as long as it's true.
- There's no part for charts, so the chart is plain SVG.
