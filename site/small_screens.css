/*
 * Every step at which the layout changes for a small screen. Together they keep each count whole,
 * and stop the page from scrolling sideways, from 320 pixels up and with text at 150% too.
 *
 * A step in rem comes sooner when text is enlarged: 320 pixels is 20rem, or 13.3rem at 150%. So the
 * steps under 20rem are only for large text.
 *
 * If you add or move a step, change its row in src/views/small_screens.tests, which tries the page
 * on both sides of it. Each selector begins with .page, to outweigh the views' own sheets.
 */

/* The board's least width and the dossier's, 34rem and 26rem in app.css, no longer fit side by side.
 * From here down, the tally, the board and the dossier are each 1.2rem narrower than the window,
 * because of this padding. If that changes, so do the window widths of the @container steps below. */
@media (max-width: 60rem) {
  div.page { max-width: 46rem; padding: 0.75rem 0.6rem }
  .page main { grid-template-columns: minmax(0, 1fr) }
}

/* On a phone, the prompt's buttons go under its words, which keep room for a long sentence. Each
 * part of a score gets its own line, so that the board doesn't jump when the favor changes hands. */
@media (max-width: 40rem) {
  .page .prompt { flex-direction: column; gap: 0; align-items: stretch; padding: 0.6rem 0.8rem }
  .page .prompt .buttons { flex-wrap: wrap; justify-content: end }
  .page .prompt strong { display: block }
  .page .prompt p { min-height: 4.3rem }
  .page .score p, .page .score .count { flex-direction: column; align-items: start }
  .page .score.side-rose p { align-items: end; justify-content: start }
}

/* The wall's drawing shrinks with the board, so the dots between neighbors grow. */
@container board (max-width: 32rem) {
  .page .whispers { stroke-width: 8; stroke-dasharray: 0 12.5 }
}

/* Below this, "Not yet" with its usual padding is about as wide as a peg's button, which an offer
 * has to stay inside. It's in pixels because the label's font has stopped at 11px (label.css). */
@container board (max-width: 370px) {
  .page .offer { gap: 0.15em; padding-inline: 0.3em }
}

/* The three buttons at the top tighten, since they would nearly fill their row at 320 pixels. */
@media (max-width: 24rem) {
  .page > header nav button { padding-inline: 0.5rem }
}

/* At that same window width, the table's bars and spaces give way, so that no count is cut off. */
@container side (max-width: 22.8rem) {
  .page .ledger .gauge { grid-template-columns: minmax(0, 1fr) 5ch; margin-left: 0.6rem }
  .page .ledger td, .page .ledger th { padding-inline: 0 }
}

/* With large text, that isn't enough for a four-digit count. So the dossier gives the table its
 * margins, and the table's text grows less than the rest, though it's still large. */
@container side (max-width: 17.8rem) {
  .page .dossier { padding-inline: 0.65rem }
  .page .ledger td { font-size: 0.8rem }
  .page .ledger th, .page .ledger th button { font-size: 0.7rem }
  .page .ledger th:not([aria-sort]) svg { display: none }
  .page .ledger .loyalty { margin-right: 0.2rem }
}

/* A card's picture goes above its words, which would otherwise push a dialog sideways. */
@media (max-width: 15rem) {
  .page .choice { flex-direction: column; align-items: start }
}

/* At that same window width, "Favor in hand" may wrap, since on one line it would widen the tally. */
@container tally (max-width: 13.8rem) {
  .page .favor { white-space: normal }
}

/* In a short window, the table's rows tighten, so that more of the twelve show at once. */
@media (max-height: 47rem) {
  .page .ledger td { padding-block: 0.12rem }
}
