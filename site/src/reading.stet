// The verdict on a trial, in words and on the color wheel.
import ./beat { ticks_per_beat }
import ./game
import ./outcome { half_beat }
import ./timeline
import ./wheel
import ./words

pub view Reading() {
  <div class="reading">
    <Dial/>

    // The tabindex lets this take the focus from "Skip to the result" or "Next cricket" as it goes.
    <div class="words" tabindex="-1">
      <div role="status">
        <h2 id="verdict">{words.headline(timeline.stage)}</h2>
        <p id="detail" class="muted">
          {words.detail(timeline.stage, timeline.playing.cricket.breed)}
        </p>
      </div>
      if timeline.stage.is_under_way() {
        <button class="small" on.click={timeline.skip_to_result()}>"Skip to the result"</button>
      } else if game.current.is_won() and game.progress.still_chirping() is some(next) {
        <button class="small" on.click={game.choose(next)}>"Next cricket"</button>
      }
    </div>
  </div>
}

view Dial() {
  <svg
    id="dial"
    class="drawing"
    viewBox="-92 -68 184 124"
    role="img"
    aria-label="The color wheel. In step is blue, behind is violet, half a beat off is orange, and ahead is green."
  >
    for shift in 1 - half_beat..=half_beat {
      <path
        d="M-2.2 -47H2.2L1.5 -31H-1.5Z"
        fill="{wheel.color(shift)}"
        transform="rotate({wheel.bearing(shift)})"
      />
    }
    <text y="-55">"in step"</text>
    <text x="-71" y="4">"ahead"</text>
    <text x="72" y="4">"behind"</text>
    match timeline.stage {
      :over(:shifted(shift)) => {
        <circle class="swatch" r="25" fill="{wheel.color(shift)}"/>
        <path
          class="hand"
          d="M0 15V-17M-8 -8L0 -17L8 -8"
          transform="rotate({wheel.bearing(shift)})"
        />
      }
      :over(:quiet) => <path class="light" d="M2 -16A16 16 0 1 0 16 5A13 13 0 0 1 2 -16Z"/>
      else => <circle
        class="light"
        cy="-22"
        r="3.5"
        transform="rotate({timeline.tick % ticks_per_beat * 360 / ticks_per_beat})"
      />
    }
  </svg>
}
