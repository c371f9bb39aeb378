# Reviews

## 2027-01-08, at 792f1ed

**I found no bug.** Four known gaps are listed below for the owner to decide.

### What I tried

All of it was on the built page in Chromium. No real phone, screen reader or other browser was tried.

- **85 random games,** in all four rooms, with friends and each rival, with the favor and without, by mouse, drag and touch, with Undo, reloads and Replay. In 2,221 positions, the figures, marks, tally, table, warning and chart agreed with a separate model of the rules. So did what was said and done in 487 tries at a poach. The rivals took all 36 majorities that they were left.
- **All ten puzzles.** By that model each has one winning first move, and playing it through beats the Baroness and marks the puzzle solved. At least four have more than one way to finish.
- **Layout,** in all four rooms at six widths from 320 to 1,920 pixels, with a coat held and after a win. No name or figure was covered, and the page never scrolled sideways.
- **Doing things twice, and out of turn:** dragging a swap straight back, a double click on "Next puzzle", Escape with the focus off the board, and declining to walk out after the rival had replied behind the dialog.
- **Saves:** two tabs, full and blocked storage, a killed browser, quickest wins in both ways of playing, and edited saves with a bad peg, a bad swap or 10,000 moves.

### For the owner to decide

README.md admits each of these, so I haven't counted them as bugs. The worst is first.

1. **A close poach doesn't go by the figures, as the ticket says that it should.** Two friends play with the favor, in the first visit's deal.
   - Gold swaps Elsmark and Borduk, and the pins are Galdor, Borduk, Elsmark, Lirrin. Rose taps Borduk, and sees "Pressure 19% against leverage 18%. The exact counts decide: 766 against 770. That's too little to poach." The ticket would offer the poach.
   - The pins are Arvenia, Calmora, Hesper. Rose taps Hesper, sees 10% against 10%, and may poach it, by 421 against 399. The ticket would refuse. So Gold, who added up the figures and thought Hesper safe, can lose it, though it's marked as open once it's pinned.
2. **An unfinished summit can be lost with no question.** Open two tabs, pin three coats in the second, and close it. In the first, where nobody has moved, open a puzzle. Nothing is asked, and the puzzle replaces the only saved copy of the summit.
3. **A win or a move can go unsaved.** With storage full, solve The Turncoat. The page says that it couldn't save, but after making room and reloading, the won game is back and the puzzle isn't marked solved. And a browser that was killed 1.5 seconds after a move came back without that move or its reply.
4. **A hint may stall a slow phone.** With Chromium's processor slowed four times, 24 hints with the favor, most of them five moves before the bell, took from 0.3 to 2.2 seconds each.
