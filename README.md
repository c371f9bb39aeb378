# Deals in the Cloakroom

A connection game for two fixers at an imaginary summit. A dozen delegations hold 100 votes, and each talks only to those whose coats hang beside its own. Join up 51 votes under your ribbon, and then see a chart of how little the votes had to do with the power.

There are four cloakrooms, three rivals and ten puzzles, and two people can share a screen.

- **To pin,** tap an undecided coat twice.
- **To poach,** tap a coat of the other ribbon twice, while you hold the favor.
- **To swap,** tap any coat and then a neighbor, or drag it there. Tab and Enter work too, and Escape lets go.
- **Afterward,** slide Replay to see how each swap moved the leverage.

The browser remembers your game, your quickest wins and the puzzles that you've solved. Each tab keeps its own game through a reload, and a new tab resumes the one that changed last. Hints and Undo don't count against you.

The page is written in Stet, whose pages are experimental. It has been tried only in Chromium, and these commands need Node 22.15 or later.

    stet run --watch    # serves the page
    stet test           # runs the tests, some of them in Chromium
    stet prove          # proves the claims
    stet release        # writes the site to site/dist

## Taps and drags

**A press is one tap or one drag, never both.** It's a drag only once it has left its coat, whose label counts as part of it, and has also gone more than 10 pixels from where it began. Any other press is a tap on the coat where it began, however long it lasts.

So a press anywhere on a label does what the label says. One press makes one move at most, a pin or a poach takes two presses or a hint and a press, and no coat is held when a turn begins.

Where the ticket was silent:

- **A press becomes a drag when it's off its coat and past 10 pixels at the same moment,** and stays one until it ends.
- **A finger has to rest for a moment before it can drag.** One that sets off at once is scrolling, and makes no move, even if it stops before the page has moved.
- **A coat that's dragged back to its own peg** stays held with a mouse, and is let go with a finger.
- **On a narrow phone the labels are tighter,** so that none reaches over the coat beside it.

## Screen readers

After a coat's name, votes, figure, ribbon and mark, a screen reader names its neighbors in the position that's shown, rail by rail and from left to right. While a coat is held, it then gives any label that shows there: "Pin", "Poach", "Swap" or "Not yet". For example: "Galdor, 6 votes, leverage 9%, undecided. Neighbors: Arvenia, Elsmark, Kestany and Lirrin. Swap."

## Small screens

From 320 pixels up, in all four rooms, every count in the table is whole and nothing scrolls sideways. That holds with text at 150% too, where the three buttons at the top take a second row. To make room, the table's bars get shorter, and with large text on a phone the table grows less than the rest.

## The figures on the board

- **Beside its green bar, each coat shows its share of all twelve coats' leverage,** to the nearest whole percent, with halves going up. The twelve needn't add up to 100.
- **They're always for the position that's shown,** in every game and puzzle. A screen reader hears each with its coat's name and votes.
- **The holder's first tap, and a poach that's refused for too little pressure, speak in these figures:** "Pressure 23% against leverage 15%." That pressure is the sum of the figures on the holder's neighboring coats.
- **The exact counts decide a poach, and the rounded figures never do.** In a close call the two can disagree: 10% against 10% can be 426 against 412, which is enough, and 19% against 18% can be 766 against 770, which isn't. In just those cases the page adds the counts, and then says what a second tap will really do.
- **The figures are readable on a phone 340 pixels wide, and cover nothing.** A held coat hides neither its name nor its figure.
- **A coat that has been poached gets no exact counts,** since no pressure could take it.
- **To make room,** the green bars are shorter, and on a phone the coats are a little smaller.
- **When a game is won, the figures stay bright** on the coats that are dimmed.

## The favor

There is one favor, and whoever moves second starts with it. On their turn, its holder may poach a coat that wears the other ribbon. The coat takes the holder's ribbon, and the favor passes to the other player. That uses one move, and can win, even as the last before the bell.

- **The pressure on the coat must be strictly greater than its own leverage.** Pressure is the summed leverage of the poacher's coats on neighboring pegs, by the table's exact counts, as the coats hang now.
- **A poached coat can never be poached again,** wherever it's swapped to.
- **A refused poach says why,** and costs no move.
- **The lobby has a switch for the favor,** which is on until you turn it off. A game without it is *classic*. Playing again keeps the choice, and quickest wins are kept separately for each way of playing.
- **Games and wins that were saved before there was a favor are classic,** and so are the first eight puzzles.

Where the ticket was silent:

- **The switch is remembered once you press "Hang up the coats",** and not if you cancel. "Play again" follows the game that just ended, even an old save, and "Play a summit" after the last puzzle follows the switch.
- **A coat that's open to a poach is marked on both sides' turns,** so that its owner can defend it.
- **A refused poach lets go of the coat,** so that your next tap can't swap it by accident.
- **The Intern doesn't plan poaches.** They make one to win, and may when no coat is left to pin.
- **You hold the favor in the last two puzzles,** because the Baroness has already poached a coat. A puzzle shows its challenge in place of "Careful".
- **A rival pauses for 0.6 s with the favor,** and 0.9 s without, which leaves it time to plan. Over 10,000 positions in Chromium, the Baroness's longest search took 0.24 s, and the longest hint 0.5 s. No phone has been timed.

## Limits

- **There's no list of games.** Closing a tab loses its game if another tab has saved since, and a puzzle replaces a summit, after asking.
- **Saves don't outlast a crash.** A browser that's killed can lose its last minute of moves and wins. And if its storage is full, the page says so, but doesn't save that win again once there's room.
- **A rival's other saved moves aren't checked.** An edited save can choose them, short of breaking a rule or passing up a majority.
- **A hint may stall a slow phone.** With Chromium's processor slowed four times, hints with the favor, most of them five moves before the bell, took from 0.3 to 2.2 seconds each.
- **High-contrast themes hide parts of the board.** In a light one, the dotted lines between neighbors are nearly invisible. In light and dark ones, the green bars and the tally's bar vanish, though their numbers stay.

## Where the brief was silent

- **Leverage takes the cloakroom into account.** A delegation tips a coalition of the other eleven if that has a connected majority with it and none without it. Ribbons play no part, so only a swap changes the count. The chart also marks the usual measure, Banzhaf's, in which everyone can talk to everyone.
- **A game is a deadlock after 30 moves,** since swapping could go on for ever. A puzzle has fewer.
- **Either player may swap any two neighbors.** A swap that joins up the other side's majority wins the game for them.
- **You move first** unless you give that away, and friends who play again take turns. In a classic game, it's a big head start.

## The rules that it keeps

These rules are proved, for any votes and any room with at least two pairs of neighbors. The proofs cover what the game works out. That the page then shows it, in the right place and for the right position, is only tested.

The claims are in site/src/rules, apart from three in app.stet and one in words.stet.

| Rule | Where |
|-|-|
| A side has won exactly when some connected group of coats wears its ribbon and holds strictly more than half the votes. Both sides can't have won. | room, rack, position |
| Each pair of neighbors gets one dotted line, and no other pair gets any. | room |
| The pegs that are listed as a coat's neighbors, for a screen reader, are exactly those that the dotted lines join to it, once each and in the order of their numbers. Turning them into names is only tested, and so is that the pegs are numbered in reading order. | room |
| Every position has one coat for each of the twelve delegations, in any deal or puzzle. | summit, position |
| Leverage is the exact number of coalitions that a delegation tips, both as the coats hang and if all could talk. | leverage |
| The table and the chart are given every coat once, with its own count of leverage. The kingmaker has the fewest votes of the coats that the winning bloc couldn't do without. | standing |
| Each coat's figure is its share of all the leverage, to the nearest percent, with halves going up. The proof assumes that some coat has leverage, which is so in all four rooms. | leverage, standing |
| Pressure in percent is the sum of the figures on the mover's neighboring coats, and it's set against the coat's own figure. The exact counts still decide the poach. | pressure, position |
| The sentence that answers your first tap on a coat offers a poach exactly when that poach is allowed. A hint or a refused swap can replace that sentence while the coat is still held. | words |
| Whenever a pin, a swap or a poach would complete a rival's majority, the rival chooses such a move. It never chooses one that's against the rules. The same goes for a hint. | rival |
| No game on the board has a move in which the rival passed up a majority, even if it was loaded from an edited save. | sitting, board |
| Until the game is over, a rival or a hint always finds a move. A rival's search always ends, and can crash only by running out of memory or stack. | position, search, rival |
| When the Intern can't win at once, they pin an undecided coat with the most leverage, if one is left. | rival |
| Nobody can reverse a swap at once: after any reply, neither coat is back where it was. | position |
| A pin marks one undecided coat, a swap exchanges two neighbors, no other coat changes, and the turn passes. Until the game is over, the only such move that's refused is swapping the same pair straight back. | position |
| A poach is allowed exactly when the game isn't over, the mover holds the favor, and the coat wears the other ribbon, has never been poached and is under more pressure than its leverage. It changes that coat alone. Coats are marked as open to a poach by the same rule, on both sides' turns. | pressure, position |
| Once a coat has a ribbon, only a poach can change it, and only once. | position |
| In a summit with the favor, the second player starts with it. It always has one holder, and passes with each poach and no other move. A classic summit never has it. | sitting, position |
| A summit starts with 30 moves, each move uses one, and it's a deadlock if nobody has won when they run out. | sitting, position |
| Every move in a game is legal, even in a game that's loaded from a save. A game's setup and its moves, which are what's saved, give back the same game in the same version of the page. | game, sitting |
| A tap or a drag makes just the move that it points at, only on a person's turn, and that move leaves no coat held. A hint or the replay never changes the game. | board |
| No coat is held when a turn begins, whether that's after a tap, a drag, a rival's reply or Undo, or in a game that's just been started or loaded. | board |
| Undo goes back to just before a person's latest move, and makes no move of its own. | sitting, board |
| Before a new game, the page checks for an unfinished summit in which a person has moved, and goes on only if there's none or you agree. It looks only at this tab's game (see Limits). | board, app |
| A rival replies with just the one move that it chose, and only after its pause. | board, app |

The proofs stop short of these, which are only tested:

- **Which pegs count as neighbors,** which all of the proofs take as given. All four rooms are compared with lists made by hand.
- **How well the Attaché and the Baroness play,** beyond taking a win, and that they weigh leverage, plan poaches and guard against them. Each is compared with a search of every line of play, in 400 positions with the favor and 400 without. Their classic moves are compared with four games from before there was a favor.
- **The puzzles:** that each has just one winning first move, that only the last two have the favor and need a poach, and that the Baroness refutes every other first move. The tests try every line of play.
- **Which presses are taps and which are drags,** and so that one press makes one move at most. Presses all round each kind of label, and random ones near the coats' edges, are tried with a mouse and an emulated finger, and compared with the rule.
- **What a screen reader is told.** In all four rooms, with each coat held in turn, the neighbors and labels in the coats' names are compared with those that are drawn. No real screen reader has been tried.
- **That the page fits,** at thirteen widths. In the tests, a narrower screen stands in for large text.
- **The wiring:** that each control calls the right rule with the right peg, that the check before a new game looks at the game on the board, that a rival's pause begins on its turn and lasts under a second, that each change is written to storage and read back, that the lobby's switch reaches the game, that wins are recorded for each way of playing, and that old saves come back as classic.
- **All that the page draws and says:** where the pegs, lines and colors are, the tally, the figures on the coats and that they cover nothing, which sentence is shown and the numbers in it, the marks for the favor and for poaches, the warnings, the table, and the chart with its percents and its Banzhaf marks. Page tests compare the figures with ones that were worked out separately. In random games in all four rooms, what the holder is told is compared with the figures and with what a second tap does.

A saved game is checked as it's loaded, and stops short at a move that breaks a rule or in which a rival passes up a majority. If a tab's save can't be read at all, the tab gets the game that changed last, or else the first visit's. The proofs also trust Stet's own libraries, and its model of how a page runs.

## The code

site/src/rules has the game, with no vars or views, and its board.stet has what each control does. Its family.stet counts coalitions sixteen at a time, which lets a rival use exact leverage throughout its search. Beside that folder, session.stet holds the board and times the rival, saving.stet has what's stored, words.stet and banter.stet the sentences, and views/ the drawing.

The page uses Stet's look, dialog, tabs, tooltips, icons and data table, and the dragging helper of extra/sortable. It leaves out these parts:

- extra/sortable's lists shift a row past the others, where this game exchanges two neighbors.
- extra/undo would keep a second history, and a game is already its own.
- Toasts fade, and a warning here should last as long as it's true.
- There's no part for charts, so the chart is plain SVG.
