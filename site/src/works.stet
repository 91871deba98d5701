// A look inside the cricket, which shows the movement as a dot that circles a ring.
import ./movement { Movement, settled_at }
import ./playback { Playback }
import ./timeline
import ./trial { trial_ticks }

// The picture shrinks to fit a nudge that throws the dot a long way.
fn ring_radius(playback: Playback) -> F64 {
  landing = playback.recording.movement_at(playback.nudge_tick() else 0)
  125.0 / max(landing.size(), 1.3)
}

fn point(movement: Movement, radius: F64) -> Text {
  (across, up) = movement.position()
  "{(150.0 + across * radius).to_fixed(1)},{(150.0 - up * radius).to_fixed(1)}"
}

fn trail(playback: Playback, from: Size, to: Size) -> Text {
  radius = ring_radius(playback)
  List
    .filled_by(to - from + 1, i => point(playback.recording.movement_at(from + i), radius))
    .join(" ")
}

pub view Works() {
  <div class="works">
    <Orbit playback={timeline.playing} tick={timeline.tick}/>
    <div class="lesson">
      <p>"The " <b class="swing">"swing"</b> " circles this ring, and chirps at the top."</p>
      <p>
        "A "
        <b class="push">"nudge"</b>
        " always shoves it the same way. It spirals back, early or late."
      </p>
      <p>
        "But in the very " <b class="still">"middle"</b> " there's no swing left, and it stops."
      </p>
    </div>
  </div>
}

view Orbit(playback: Playback, tick: Size) {
  live radius = ring_radius(playback)

  <svg
    id="works"
    class="drawing"
    viewBox="0 0 300 300"
    role="img"
    aria-label="The swing, as a dot that circles a ring"
  >
    <circle class="ring" cx="150" cy="150" r={@radius}/>
    <path class="pin" d="M150 138V26"/>
    <text x="150" y="20">"chirp"</text>
    <circle class="middle" cx="150" cy="150" r={@radius / 12.0}/>
    if playback.nudge_tick() is some(nudged) and tick >= nudged {
      from = point(settled_at(nudged), @radius)
      to = point(playback.recording.movement_at(nudged), @radius)
      <polyline class="trail" points={trail(playback, nudged, min(tick, trial_ticks))}/>
      <polyline class="shove" points="{from} {to}"/>
      <circle class="landing" r="4" transform="translate({to})"/>
    }
    <circle
      class="dot"
      r="6"
      transform="translate({point(playback.recording.movement_at(tick), @radius)})"
    />
  </svg>
}
