// What takes the place of the controls once the ribbon is clear.
import ./game { Stars, stars_for }
import ./session
import ./wording

pub view Result() {
  <p class="score">
    <StarRow stars={stars_for(session.game.slips())}/>{wording.score(session.game)}
  </p>
  <div class="entry result">
    <button on.click={session.start_over()}>"Play it again"</button>
  </div>
}

pub view StarRow(stars: Stars) {
  <span class="stars" role="img" aria-label="{stars} of 3 stars">
    {"★".repeat(stars) + "☆".repeat(3 - stars)}
  </span>
}
