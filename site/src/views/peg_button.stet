// The button over a peg, which takes the presses and speaks for the coat that hangs there.
import ../rules/standing { Standing }
import ../session
import ../words
import ./floor_plan { center }
import ./label { OfferLabel, offer_on }
import ./mark { mark_on }

pub view PegButton(entry: Standing, ...button) {
  (peg, rack) = (entry.peg, session.shown.rack)
  point = center(rack.room, peg)

  // presses.stet finds the button, and the offer in it, by this id.
  <button
    id="peg-{peg}"
    class="peg plain"
    aria-label={words.spoken_name(rack, entry, mark_on(peg)?.label, offer_on(peg)?.label)}
    aria-pressed={session.held == peg}
    aria-disabled={not session.can_move}
    style.left="{point.percent_across()}%"
    style.top="{point.percent_down()}%"
    ...
  >
    <OfferLabel peg={peg}/>
  </button>
}
