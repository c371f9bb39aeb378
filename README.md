# Deals in the Cloakroom

This is a connection game for two fixers at an imaginary summit, and it shows how little votes can have to do with power. A dozen delegations hold 100 votes, and each talks only to those whose coats hang beside its own. You pin your ribbon on coats and move them about, until you've joined up 51 votes. A chart then compares each delegation's votes with its *leverage*, which is how often it could tip a coalition into a majority.

There are four cloakrooms, three rivals and ten puzzles, and two people can share a screen.

## Start it and play

The game is a web page written in Stet. You need Stet, and Node 22.15 or later. Run this in the project's folder, and open http://127.0.0.1:8080.

    stet run --watch

On a first visit you play gold against the Attaché, who plays rose. The number on each coat's ticket is its votes, and dotted lines join the neighbors. The coats hang like this:

    Arvenia 19    Galdor 6    Elsmark 9    Borduk 18
          Kestany 2    Lirrin 1     Hesper 5    Calmora 14
    Fenwald 8     Ixmoor 3    Jorvia 2     Drevia 13

Try these moves. If the browser has played here before, use a private window to get the same deal.

1. Click or tap Borduk. The page says "Your move. Tap Borduk again to pin it, or a neighbor to swap."
2. Tap Borduk again, and it wears your ribbon. The Attaché replies, "Arvenia is mine. It has 19 votes, and could tip 383 coalitions."
3. Tap Elsmark twice. It hangs beside Borduk, so your tally says "27 votes joined". The Attaché pins Calmora.
4. Tap Lirrin and then Galdor, to swap them. Lirrin's leverage in the table falls from 283 to 213, now that it has left the middle of the room. The Attaché pins Drevia, and the page says "24 moves left".

These are all the controls:

- **To pin,** tap an undecided coat twice.
- **To swap,** tap any coat and then a neighbor, or drag it there.
- **To poach,** tap a coat of the other ribbon twice, while you hold the favor.
- **With a keyboard,** Tab goes from coat to coat, Enter taps, and Escape lets go of a coat.
- **Hint** suggests a move, and **Undo** goes back to just before a person's latest move. Neither counts against you.
- **Replay** is a slider that appears when the game is over, and shows how each swap moved the leverage.
- **New summit** opens the lobby, where you choose the room and the opponent. **Puzzles** lists the puzzles.

## The rules

### Moves and winning

The sides take turns, and each turn is one pin, one swap or one poach.

- A side wins with a bloc of coats that's connected, wears its ribbon and holds strictly more than half the votes. The *kingmaker* is the coat with the fewest votes that the bloc couldn't do without.
- A pin puts your ribbon on an undecided coat.
- A swap exchanges any two neighbors, whatever their ribbons. Nobody may swap the same pair straight back. A swap that joins up the other side's majority wins the game for them.
- The bell rings after 30 moves, since swapping could go on for ever, and the game is then a deadlock. The last move can still win.
- You move first unless you give that away, and friends who play again take turns to open.

### Leverage

A delegation *tips* a coalition of the other eleven if that coalition has a connected majority with it, and none without it. Its leverage is the exact number of coalitions that it tips, and the table beside the board lists those counts. Ribbons play no part, so only a swap changes them. The chart also marks the usual measure of power, Banzhaf's, in which everyone can talk to everyone.

Beside its green bar, each coat shows its *figure*. That's its share of all twelve coats' leverage, to the nearest whole percent, with halves going up, so the twelve needn't add up to 100. In every game and puzzle, the figures are for the position that's shown. When a game is won, they stay bright on the coats that are dimmed.

### The favor

There is one favor, and whoever moves second starts with it. On their turn, its holder may *poach* a coat that wears the other ribbon. The coat takes the holder's ribbon, and the favor passes to the other player. A poach uses one move, and can win like any other.

- The *pressure* on the coat must be strictly greater than its own leverage. Pressure is the summed leverage of the poacher's coats on neighboring pegs, as the coats hang now.
- A poached coat can never be poached again, wherever it's swapped to.
- A coat that's open to a poach is marked on both sides' turns, so that its owner can defend it.
- A refused poach says why, and costs no move. It also lets go of the coat, so that your next tap can't swap it by accident.

The holder's first tap on a coat of the other ribbon speaks in figures, as in "Pressure 23% against leverage 15%." So does a poach that's refused for too little pressure. The pressure there is the sum of the figures on the holder's neighboring coats.

But the exact counts decide a poach, and the rounded figures never do. In a close call the two can disagree: 10% against 10% can be 426 against 412, which is enough, and 19% against 18% can be 766 against 770, which isn't. In just those cases the page adds the counts, and then says what a second tap will really do. It never adds them for a coat that has been poached, since no pressure could take that.

A game without the favor is *classic*, and there the first move is a big head start. The lobby has a switch for the favor, which is on until you turn it off. The switch is remembered once you press "Hang up the coats", and not if you cancel. "Play again" has the favor if the game that just ended had it, even if that came from an old save. "Play a summit", after the last puzzle, follows the switch.

### Rivals and puzzles

- Every rival completes a majority whenever it can.
- Otherwise the Intern pins the undecided coat with the most leverage. They don't plan poaches, but make one to win, and may make one when no coat is left to pin.
- The Attaché sees your next move, and the Baroness sees two of your moves ahead. Both plan poaches and guard against them.
- A rival pauses for 0.9 seconds before it moves. With the favor it pauses for 0.6, which leaves it time to plan.
- In a puzzle the Baroness defends, the bell is only a few moves off, and just one first move wins. The page shows the puzzle's challenge where a summit would warn "Careful".
- The first eight puzzles are classic. You hold the favor in the last two, because the Baroness has already poached a coat.

### Taps and drags

A press is one tap or one drag, and never both. It becomes a drag when it's off its coat and more than 10 pixels from where it began, at the same moment, and it then stays one until it ends. Any other press is a tap on the coat where it began, however long it lasts.

- The label on a coat, such as "Pin" or "Swap", counts as part of that coat. So a press anywhere on a label does what the label says.
- One press makes one move at most. A pin or a poach takes two presses, or a hint and a press.
- No coat is held when a turn begins.
- A finger has to rest for a moment before it can drag. One that sets off at once is scrolling, and makes no move, even if it stops before the page has moved.
- A coat that's dragged back to its own peg stays held with a mouse, and is let go with a finger.

### Saved games

The browser remembers your game, your quickest wins and the puzzles that you've solved. Each tab keeps its own game through a reload, and a new tab resumes the one that changed last. A new summit or a puzzle replaces the tab's game, and the page asks first if a person has moved in a summit that isn't over.

Quickest wins are kept separately for classic games and for those with the favor. Games and wins that were saved before there was a favor are classic.

A saved game is checked as it's loaded, and stops short at a move that breaks a rule or in which a rival passes up a majority. If a tab's save can't be read at all, the tab gets the game that changed last, or else the first visit's.

### Screen readers

A screen reader gives each coat's name, votes, figure, ribbon and mark. It then names the coat's neighbors in the position that's shown, rail by rail and from left to right. While a coat is held, it ends with any label that shows there: "Pin", "Poach", "Swap" or "Not yet". For example, it says "Galdor, 6 votes, leverage 9%, undecided. Neighbors: Arvenia, Elsmark, Kestany and Lirrin. Swap."

### Small screens

From 320 pixels up, in all four rooms, every count in the table is whole and nothing scrolls sideways. The table's bars shrink to make room. That holds with text at 150% too, where the three buttons at the top take a second row, and on a phone the table grows less than the rest.

The figures are readable on a phone 340 pixels wide, and cover nothing. A held coat hides neither its name nor its figure. On a narrow phone the labels are tighter, so that none reaches over the coat beside it.

## Limits

- **The page has been tried only in Chromium,** and Stet's pages are experimental. No real phone or screen reader has been tried.
- **There's no list of games.** Closing a tab loses its game if another tab has saved since. The question before a new game looks only at this tab's game, so it doesn't protect one from a tab that was closed.
- **Saves don't outlast a crash.** A browser that's killed can lose its last minute of moves and wins. And if its storage is full, the page says so, but doesn't save that win again once there's room.
- **An edited save can choose a rival's moves,** short of breaking a rule or passing up a majority.
- **A hint may stall a slow phone.** Over 10,000 positions in Chromium, the Baroness's longest search took 0.24 seconds, and the longest hint 0.5. With the processor slowed four times, hints with the favor, most of them five moves before the bell, took from 0.3 to 2.2 seconds each.
- **High-contrast themes hide parts of the board.** In a light one, the dotted lines between neighbors are nearly invisible. In light and dark ones, the green bars and the tally's bar vanish, though their numbers stay.

## What is proved

These rules are proved for any votes, and for any room with at least two pairs of neighbors. The proofs cover what the game works out, and they trust Stet's own libraries and its model of how a page runs. That the page then shows it, in the right place and for the right position, is only tested.

"Where" names the files that have the claims. They're in site/src/rules, apart from app.stet and words.stet in site/src.

### The board and the moves

| What is proved | Where |
|-|-|
| A side has won exactly when some connected group of coats wears its ribbon and holds strictly more than half the votes. Both sides can't have won. | room, rack, position |
| Each pair of neighbors gets one dotted line, and no other pair gets any. | room |
| The pegs that are listed as a coat's neighbors, for a screen reader, are exactly those that the dotted lines join to it, once each and in the order of their numbers. Turning them into names is only tested, and so is that the pegs are numbered in reading order. | room |
| Every position has one coat for each of the twelve delegations, in any deal or puzzle. | summit, position |
| A pin marks one undecided coat, a swap exchanges two neighbors, no other coat changes, and the turn passes. Until the game is over, the only such move that's refused is swapping the same pair straight back. | position |
| Nobody can reverse a swap at once: after any reply, neither coat is back where it was. | position |
| A summit starts with 30 moves, each move uses one, and it's a deadlock if nobody has won when they run out. | sitting, position |
| Every move in a game is legal, even in a game that's loaded from a save. A game's setup and its moves, which are what's saved, give back the same game in the same version of the page. | game, sitting |

### Leverage and poaching

| What is proved | Where |
|-|-|
| Leverage is the exact number of coalitions that a delegation tips, both as the coats hang and if all could talk. | leverage |
| Each coat's figure is its share of all the leverage, to the nearest percent, with halves going up. The proof assumes that some coat has leverage, which is so in all four rooms. | leverage, standing |
| The table and the chart are given every coat once, with its own count of leverage. The kingmaker has the fewest votes of the coats that the winning bloc couldn't do without. | standing |
| A poach is allowed exactly when the game isn't over, the mover holds the favor, and the coat wears the other ribbon, has never been poached and is under more pressure than its leverage. It changes that coat alone. Coats are marked as open to a poach by the same rule, on both sides' turns. | pressure, position |
| Once a coat has a ribbon, only a poach can change it, and only once. | position |
| In a summit with the favor, the second player starts with it. It always has one holder, and passes with each poach and no other move. A classic summit never has it. | sitting, position |
| Pressure in percent is the sum of the figures on the mover's neighboring coats, and it's set against the coat's own figure. The exact counts still decide the poach. | pressure, position |
| The sentence that answers your first tap on a coat offers a poach exactly when that poach is allowed. A hint or a refused swap can replace that sentence while the coat is still held. | words |

### Rivals and controls

| What is proved | Where |
|-|-|
| Whenever a pin, a swap or a poach would complete a rival's majority, the rival chooses such a move. It never chooses one that's against the rules. The same goes for a hint. | rival |
| No game on the board has a move in which the rival passed up a majority, even if it was loaded from an edited save. | sitting, board |
| Until the game is over, a rival or a hint always finds a move. A rival's search always ends, and can crash only by running out of memory or stack. | position, search, rival |
| When the Intern can't win at once, they pin an undecided coat with the most leverage, if one is left. | rival |
| A rival replies with just the one move that it chose, and only after its pause. | board, app |
| A tap or a drag makes just the move that it points at, only on a person's turn, and that move leaves no coat held. A hint or the replay never changes the game. | board |
| No coat is held when a turn begins, whether that's after a tap, a drag, a rival's reply or Undo, or in a game that's just been started or loaded. | board |
| Undo goes back to just before a person's latest move, and makes no move of its own. | sitting, board |
| Before a new game, the page checks for an unfinished summit in which a person has moved, and goes on only if there's none or you agree. It looks only at this tab's game (see Limits). | board, app |

## What is only tested

- **Which pegs count as neighbors** is taken as given by all of the proofs. All four rooms are compared with lists made by hand.
- **How well the Attaché and the Baroness play** isn't proved, beyond taking a win. Tests check that they weigh leverage, plan poaches and guard against them. Each is compared with a search of every line of play, in 400 positions with the favor and 400 without. Their classic moves are compared with four recorded games.
- **The puzzles** are tested by trying every line of play. Each has just one winning first move, the Baroness refutes every other, and only the last two have the favor and need a poach.
- **Which presses are taps and which are drags** is tested with a mouse and an emulated finger, and so is that one press makes one move at most. Presses all round each kind of label, and random ones near the coats' edges, are compared with the rule.
- **What a screen reader is told** is compared with the neighbors and labels that are drawn, in all four rooms, with each coat held in turn.
- **That the page fits** is tested on small phones, on a desktop, and on both sides of each width at which the layout changes. A narrower screen stands in for large text.
- **The wiring** has page tests. They check that each control calls the right rule with the right peg, that the check before a new game looks at the game on the board, and that a rival's pause begins on its turn and lasts under a second. They also check that each change is written to storage and read back, that the lobby's switch reaches the game, that wins are recorded for each way of playing, and that old saves come back as classic.
- **All that the page draws and says** is only tested. That includes the pegs, lines and colors, the tally, the marks, the warnings, the table, the chart, which sentence is shown, and the example above. The figures are compared with ones that were worked out separately, and are checked to cover nothing. In random games in all four rooms, what the favor's holder is told is compared with the figures and with what a second tap does.

## The code

    stet test       # runs the tests, some of them in Chromium
    stet prove      # proves the claims
    stet release    # writes the site to site/dist

The code is in site/src, and each .tests file is beside what it tests.

- **rules/** has the game, with no vars or views. There intent.stet says what a tap means, and board.stet carries out each control. family.stet counts coalitions sixteen at a time, which lets a rival use exact leverage throughout its search.
- **session.stet** holds the board and times the rival, and **saving.stet** has what's stored.
- **words.stet** and **banter.stet** have the sentences.
- **views/** has the drawing. There cloakroom.stet lays out the board, and presses.stet tells taps from drags.
- **site/small_screens.css** has each step at which the layout changes for a small screen, with its reason.
- **playing.tests** has the steps that the page tests share, and **rules/helpers.tests** has shared openings and slow, plain versions of the rules. Those plain versions and the spec functions repeat the code on purpose, so that one slip can't change both.

The page uses Stet's look, dialog, tabs, tooltips, icons and data table, and the dragging helper of extra/sortable. It leaves out these parts:

- extra/sortable's lists shift a row past the others, where this game exchanges two neighbors.
- extra/undo would keep a second history, and a game is already its own.
- Toasts fade, and a warning here should last as long as it's true.
- There's no part for charts, so the chart is plain SVG.
