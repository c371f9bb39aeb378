# Reviews

## 2027-01-08, at 792f1ed

**I found no bug.** Four known gaps are listed below for the owner to decide.

### What I tried

All of it was on the built page in Chromium. No real phone, screen reader or other browser was tried.

- **85 random games,** in all four rooms, with friends and each rival, with the favor and without, by mouse, drag and touch, with Undo, reloads and Replay. In 2,221 positions, the figures, marks, tally, table, warning and chart agreed with a separate model of the rules. So did what was said and done in 487 tries at a poach. The rivals took all 36 majorities that they were left.
- **All ten puzzles.** By that model each has one winning first move, and playing it through beats the Baroness and marks the puzzle solved. At least four have more than one way to finish.
- **Layout,** in all four rooms at six widths from 320 to 1,920 pixels, with a coat held and after a win. No name or figure was covered, and the page never scrolled sideways.
- **Doing things twice, and out of turn:** dragging a swap straight back, a double click on "Next puzzle", Escape with the focus off the board, and declining to walk out after the rival had replied behind the dialog.
- **Saves:** two tabs, full and blocked storage, a killed browser, quickest wins in both ways of playing, and edited saves with a bad peg, a bad swap or 10,000 moves.

### For the owner to decide

README.md admits each of these, so I haven't counted them as bugs. The worst is first.

1. **A close poach doesn't go by the figures, as the ticket says that it should.** Two friends play with the favor, in the first visit's deal.
   - Gold swaps Elsmark and Borduk, and the pins are Galdor, Borduk, Elsmark, Lirrin. Rose taps Borduk, and sees "Pressure 19% against leverage 18%. The exact counts decide: 766 against 770. That's too little to poach." The ticket would offer the poach.
   - The pins are Arvenia, Calmora, Hesper. Rose taps Hesper, sees 10% against 10%, and may poach it, by 421 against 399. The ticket would refuse. So Gold, who added up the figures and thought Hesper safe, can lose it, though it's marked as open once it's pinned.
2. **An unfinished summit can be lost with no question.** Open two tabs, pin three coats in the second, and close it. In the first, where nobody has moved, open a puzzle. Nothing is asked, and the puzzle replaces the only saved copy of the summit.
3. **A win or a move can go unsaved.** With storage full, solve The Turncoat. The page says that it couldn't save, but after making room and reloading, the won game is back and the puzzle isn't marked solved. And a browser that was killed 1.5 seconds after a move came back without that move or its reply.
4. **A hint may stall a slow phone.** With Chromium's processor slowed four times, 24 hints with the favor, most of them five moves before the bell, took from 0.3 to 2.2 seconds each.

## 2027-01-08, a second review, at 80c6955

**I found two bugs.** In each, a slow tap near the edge of a coat's space makes a move that the player didn't ask for. Undo takes it back.

The steps are for two friends with the favor, in the first visit's deal, on a touch screen 390 pixels wide. To *rest* is to keep a finger down for 0.3 seconds. A quick tap on the same spot does the right thing in every case.

### Bugs, worst first

1. **A slow tap on the top of a "Poach", "Pin" or "Swap" label swaps that coat with one on the rail above.** Rest a finger 2 pixels below the label's top edge, without moving it, and lift it. This happens on the middle and bottom rails, in about the top 3 of the label's 20 pixels.

   | Before | Rest on | The right answer | What it did |
   |-|-|-|-|
   | The ticket's case 3: the pins are Calmora, Borduk, Arvenia, and Rose taps Calmora | Calmora's "Poach", left of its middle | Rose poaches Calmora | "Rose swapped Calmora and Borduk." |
   | Gold taps Lirrin | Lirrin's "Pin", right of its middle | Gold pins Lirrin | Gold swapped Lirrin and Elsmark |
   | Gold taps Lirrin | Hesper's "Swap", right of its middle | Gold swaps Lirrin and Hesper | Gold swapped Hesper and Borduk, and Lirrin stayed put |
   | In The Missing Handshake, tap Lirrin | Lirrin's "Pin", right of its middle | The pin wins | "You swapped Lirrin and Drevia.", and the puzzle was lost |

   - **Why it's wrong:** in the first row, the page had just said "Tap Calmora again to poach it", and the ticket requires that "what the page says about a poach is what a second tap then does". README.md says that a tap "makes just the move that it points at".
   - **A mouse does it too.** At 1,280 pixels, the second and third rows go the same way if the mouse slips 6 pixels along the label's top while its button is down.

2. **One touch can count as both a drag and a tap, so that it pins or poaches with no second tap.** Rest a finger 2 pixels inside a coat's side, let it slip 4 pixels toward the neighbor, and lift it. No coat is held beforehand.

   | Before | Rest on | The right answer | What it did |
   |-|-|-|-|
   | Gold swaps Lirrin and Hesper | Hesper's right side | Hesper is picked out, or swapping back is refused. It's still Rose's turn | "Rose pinned Hesper." |
   | The pins are Calmora, Borduk, Arvenia, Fenwald. Gold swaps Calmora and Hesper, Rose pins Ixmoor, and Gold swaps the two again | Calmora's left side | The same, for Calmora | "Rose poached Calmora, and handed over the favor." |
   | Nothing | Lirrin's right side | Lirrin is picked out, or it's swapped and no coat is held | Gold swapped Lirrin and Hesper, and Rose's turn began with Hesper held: "Tap Hesper again to pin it" |

   - **Why it's wrong:** README.md says that a pin or a poach takes two taps, that the holder's first tap gives the pressure, and that a move by a tap or a drag "leaves no coat held".
   - Between friends, the slow touches in bug 1 also leave a coat held for the next player.

### What else I tried

All of it was on the released page in Chromium, with its emulated touch. No real phone, screen reader or other browser was tried.

- **Other gestures:** scrolling from a coat, a pinch, a second finger, a canceled touch, a pen, the right and middle buttons, and the wheel during a drag. None made a stray move.
- **The words and the hints,** in 48 games against the three rivals in all four rooms. The guidance, 246 remarks, the minutes, the verdict, the kingmaker and the two delegations named above the chart agreed with a separate model. None of 216 hints missed a win, or left a win in one move that could have been stopped. Nor did the Attaché or the Baroness leave one, in 199 moves.
- **Real saves from three older builds,** two of them from before the favor. All 24 games and puzzles came back as they were, and so did their wins.
- **Leaving and coming back:** Back after another tab had solved a puzzle, and leaving or freezing the tab while a rival thought. Nothing was lost.
- **The keyboard** in each dialog and in Replay, and the table's sorting, which follows a swap.
- **Dark and high-contrast modes,** large text, and the dialogs on a phone held sideways.

### For the owner to decide

The first review's four gaps still stand. Nothing promises these three, so I haven't counted them as bugs.

1. **A screen reader isn't told which coats are neighbors.** It gets each coat's name, votes, figure and ribbon, but no rail or neighbor. Even with a coat held, the "Swap" labels are left out of the buttons' names. So a blind player can't tell what's connected, or which figures to add.
2. **A small touch screen cuts things off.** At 320 pixels, the table shows only the first digit of each count until it's scrolled sideways, so Borduk's 609 reads as 6. The page scrolls sideways there too. At 340 pixels with the browser's text at 150%, "New summit" is almost wholly off the screen.
3. **In a light high-contrast theme, the dotted lines between neighbors are nearly invisible.** In light and dark ones, the green bars and the tally's bar vanish, though their numbers stay.
