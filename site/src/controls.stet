// The sliders and the button, which do the same job as a click on the chart, and the choice of
// quick trials.
import ./beat { Setting, strengths, timings }
import ./game
import ./pointing
import ./saving

pub view Controls() {
  <div class="controls">
    <label>
      <span>"Timing " <b>"{pointing.aim.percent()}%"</b></span>
      <input
        type="range"
        aria-label="Timing"
        aria-valuetext="{pointing.aim.percent()}%"
        min="0"
        max={timings - 1}
        value={pointing.aim.timing}
        on.input={pointing.aim_at(Setting { ..pointing.aim, timing: value })}
      />
    </label>
    <label>
      <span>"Strength " <b>{pointing.aim.strength}</b></span>
      <input
        type="range"
        aria-label="Strength"
        min="1"
        max={strengths}
        value={pointing.aim.strength}
        on.input={pointing.aim_at(Setting { ..pointing.aim, strength: value })}
      />
    </label>
    <label class="quick">
      <input type="checkbox" checked={saving.is_quick} on.change={saving.set_quick(checked)}/>
      "Quick trials"
    </label>
    <button class="primary" on.click={game.nudge()}>"Nudge"</button>
  </div>
}
