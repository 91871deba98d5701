// The lantern's button, and what it has to say. A won hunt has its review here instead.
import ./game
import ./pointing
import ./words

pub view LanternBar() {
  // The tabindex lets this take the focus from its button, which goes at a win.
  <div class="lantern" tabindex="-1">
    if not game.current.is_won() {
      <button on.click={game.set_lantern(not game.is_lit)}>
        if game.is_lit { "Put it out" } else { "Light the lantern" }
      </button>
    }
    <div class="words">
      <p id="places" role="status">
        if game.is_lit {
          {words.of_places(game.glowing.size)}
        } else if game.current.is_won() {
          {words.of_review(game.review)}
        }
      </p>
      if game.is_lit {
        <p id="finding">{words.of_finding(game.examine(pointing.explained))}</p>
      } else if not game.current.is_won() {
        <p class="muted">"The lantern shows where the spot can still be."</p>
        if not game.current.has_used_lantern {
          <p class="muted">"A hunt with the lantern sets no best."</p>
        }
      }
    </div>

    // This names the square, so that it's read out even if the last one had the same explanation.
    <p id="spoken" class="sr-only" role="status">
      if game.is_lit {
        "{words.of_setting(pointing.aim)}: {words.of_finding(game.examine(pointing.aim))}"
      }
    </p>
  </div>
}
