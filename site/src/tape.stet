// A paper tape of the trial: the swing as a wave, the clicks as lines and the chirps as dots.
import ./beat { ticks_per_beat }
import ./outcome { shift_of }
import ./pointing
import ./timeline
import ./trial { Recording, trial_beats, trial_ticks }
import ./wheel

const chirp_y = 18
const wave_y = 62.0

fn tick_x(tick: Int) -> F64 { 56.0 + F64(tick * 55) / 100.0 }

fn wave(recording: Recording) -> Text {
  points = List.filled_by(trial_ticks, tick => {
    movement = recording.movement_at(tick)

    // A wild swing is squeezed to fit the tape.
    height = 34.0 * movement.position().1 / (1.0 + movement.size())
    "{tick_x(tick).to_fixed(1)},{(wave_y - height).to_fixed(1)}"
  })

  points.join(" ")
}

pub view Tape() {
  live end = timeline.playing.end_tick()
  live pen = if timeline.stage == :idle { @end } else { min(timeline.tick, @end) }
  live nudge_tick = timeline.playing.nudge_tick() else trial.nudge_tick(pointing.aim)
  live ghost = wave(trial.undisturbed())
  live trace = wave(timeline.playing.recording)
  live chirps = timeline.playing.taped_chirps(@pen)

  <svg
    id="tape"
    class="drawing"
    viewBox="0 0 510 116"
    role="img"
    aria-label="A tape of the chirps against the clicks"
  >
    <clipPath id="written"><rect width={tick_x(@pen)} height="116"/></clipPath>
    <text x="27" y={chirp_y + 4}>"chirp"</text>
    <text x="27" y="106">"click"</text>
    for count in 0..=trial_beats {
      <path class="click" d="M{tick_x(count * ticks_per_beat)} 8V98l-3 8h6l-3 -8"/>
    }
    <polyline class="ghost" points={@ghost}/>
    <polyline class="trace" points={@trace} clip-path="url(#written)"/>
    for chirp in @chirps { <Chirp tick={chirp}/> }
    <g class="nudge" transform="translate({tick_x(@nudge_tick)} 0)">
      <path d="M0 30V92"/>
      <rect x="-23" y="92" width="46" height="18" rx="9"/>
      <text y="105">"nudge"</text>
    </g>
  </svg>
}

// A bar joins each chirp to its nearest click, so the bar's length is the shift.
view Chirp(tick: Int) {
  live color = wheel.color(shift_of(tick))

  <path
    class="gap"
    d="M{tick_x(tick - shift_of(tick))} {chirp_y}H{tick_x(tick)}"
    stroke="{@color}"
  />
  <circle class="chirp" cx={tick_x(tick)} cy={chirp_y} r="5" fill="{@color}"/>
}
