// Scraps of the winner's ribbon, which fall through the room once.
import ../rules/rack { Side }

pub view Confetti(side: Side) {
  <div class="confetti side-{side.name}" aria-hidden="true">
    // Stepping by primes scatters the scraps well enough without any random numbers.
    for scrap in 0..48 {
      <span
        style.left="{scrap * 37 % 100}%"
        style.animation-delay="{scrap * 211 % 900}ms"
        style.animation-duration="{1500 + scrap * 389 % 900}ms"
      ></span>
    }
  </div>
}
