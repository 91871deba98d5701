// The sliders and the button, which do the same job as a click on the chart, and the choice of
// quick trials.
import ./beat { Setting, strengths, timings }
import ./game
import ./saving

pub view Controls() {
  <div class="controls">
    <label>
      <span>"Timing " <b>"{game.aim.percent()}%"</b></span>
      <input
        type="range"
        aria-label="Timing"
        aria-valuetext="{game.aim.percent()}%"
        min="0"
        max={timings - 1}
        value={game.aim.timing}
        on.input={game.aim_at(Setting { ..game.aim, timing: value })}
      />
    </label>
    <label>
      <span>"Strength " <b>{game.aim.strength}</b></span>
      <input
        type="range"
        aria-label="Strength"
        min="1"
        max={strengths}
        value={game.aim.strength}
        on.input={game.aim_at(Setting { ..game.aim, strength: value })}
      />
    </label>
    <label class="quick">
      <input type="checkbox" checked={saving.is_quick} on.change={saving.set_quick(checked)}/>
      "Quick trials"
    </label>
    <button class="primary" on.click={game.nudge()}>"Nudge"</button>
  </div>
}
