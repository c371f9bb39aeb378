// The rivals' silhouettes, and the card in which one speaks.
import ../banter
import ../rules/rival { Rival }
import ../session
import ../words

pub view RivalCard(rival: Rival) {
  <div class="rival">
    <Portrait rival={rival}/>
    <p aria-live="polite">
      <strong>{words.rival_name(rival)}</strong>
      <q>{banter.remark(rival, session.game.positions[..session.step + 1])}</q>
    </p>
  </div>
}

// With no rival, it's a bare-headed friend.
pub view Portrait(rival: Rival?) {
  <svg class="portrait side-rose" viewBox="0 0 64 64" aria-hidden="true">
    <path d="M10 66Q13 54 28 51L29 46Q20 47 21 40L20.5 37L17 35.5L21 28Q20 14 33 14Q46 14 46 28Q46 36 41 41L42 50Q54 54 56 66Z"/>
    match rival {
      some(:intern) => {
        <path d="M22 22L15 16L23 16L21 9L29 13L33 7L36 13L44 10L43 19Z"/>
        <circle class="glint" cx="25" cy="28" r="4"/>
        <path class="glint" d="M29 27L38 28M39 51L27 64"/>
      }
      some(:attache) => {
        <path d="M13 20H22L20 3H46L44 20H53Q50 24 44 24H22Q16 24 13 20ZM22 37Q16 42 13 37Q14 44 23 41Z"/>
        <circle class="glint" cx="25" cy="29" r="3"/>
        <path class="glint" d="M23 17H43M27 32Q36 42 31 56"/>
      }
      some(:baroness) => {
        <ellipse cx="33" cy="20" rx="25" ry="5" transform="rotate(-10 33 20)"/>
        <path d="M22 20Q20 8 32 8Q42 7 44 17ZM40 15Q42 0 56 5Q48 7 46 16Z"/>
        <circle cx="47" cy="32" r="7"/>
        <path class="pearls" d="M27 53Q35 56 42 50"/>
      }
      none => {}
    }
  </svg>
}
