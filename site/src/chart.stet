// The chart of timing against strength, which is also where the player aims.
import ./beat { Setting, all_settings, strengths, ticks_per_timing, timings }
import ./game
import ./grid { bottom, column_x, height, left, placement, right, row_y, square_at, top, width }
import ./hunt { Mark }
import ./pointing
import ./timeline
import ./wheel
import ./words

fn steer(event: KeyEvent) {
  if event.alt or event.ctrl or event.meta { return }
  match event.key {
    "ArrowLeft" => pointing.aim_at(pointing.aim.moved(later: -1))
    "ArrowRight" => pointing.aim_at(pointing.aim.moved(later: 1))
    "ArrowUp" => pointing.aim_at(pointing.aim.moved(harder: 1))
    "ArrowDown" => pointing.aim_at(pointing.aim.moved(harder: -1))
    "Enter" | " " => if not event.repeat { game.nudge() }
    else => return
  }

  event.prevent_default()
}

pub view Chart() {
  var is_finger = false

  // A finger is wider than a square on a phone, so its first tap only aims.
  fn pick(event: PointerEvent) {
    setting = square_at(event.x, event.y, event.width) else return
    is_sure = not @is_finger or setting == pointing.aim
    pointing.aim_at(setting)
    if is_sure { game.nudge() }
  }

  // allow(a11y): The arrow keys and Enter do all that a click does.
  <svg
    id="chart"
    class="drawing"
    viewBox="0 0 {width} {height}"
    role="application"
    aria-label="Chart of timing against strength. The arrow keys aim, and Enter nudges."
    tabindex="0"
    on.pointerdown={@is_finger = event.touch}
    on.pointerover={pointing.hover_chart(event)}
    on.pointermove={pointing.hover_chart(event)}
    on.pointerleave={pointing.leave_chart(event)}
    on.click={pick(event)}
    on.keydown={steer(event)}
  >
    <Axes/>
    for setting in all_settings() key setting {
      <rect
        class="blank"
        transform={placement(setting)}
        x="-15"
        y="-15"
        width="30"
        height="30"
        rx="6"
      />
    }
    <Glows/>
    for mark in game.marks { <Tile mark={mark}/> }
    if timeline.stage.is_under_way() and timeline.playing.setting is some(setting) {
      <Countdown setting={setting}/>
    }
    <Outline class="halo"/>
    <Outline class="aim"/>
  </svg>
}

view Outline(...rect) {
  <rect transform={placement(pointing.aim)} x="-18" y="-18" width="36" height="36" rx="9" .../>
}

// A result is a flat square of color with an arrow, so a glow is a round, pale light.
view Glows() {
  <radialGradient id="lamplight">
    <stop offset="0.4"/>
    <stop offset="0.5" stop-opacity="0.5"/>
    <stop offset="1" stop-opacity="0"/>
  </radialGradient>
  for setting in game.glowing key setting {
    <circle class="glow" transform={placement(setting)} r="16" fill="url(#lamplight)"/>
  }
}

// A ring fills on the square whose trial is playing. A glow would hide it, but for its dark track.
view Countdown(setting: Setting) {
  if game.glowing.has(setting) {
    <circle class="track" r="8" transform={placement(setting)}/>
  }
  <circle
    class="countdown"
    r="8"
    transform="{placement(setting)} rotate(-90)"
    pathLength={timeline.playing.end_tick()}
    stroke-dasharray="{timeline.tick} {timeline.playing.end_tick()}"
  />
}

view Axes() {
  for timing in 0..timings by 2 {
    <text x={column_x(timing)} y={bottom + 20}>"{timing * ticks_per_timing}%"</text>
  }
  for strength in 1..=strengths {
    <text x={left - 15} y={row_y(strength) + 5}>{strength}</text>
  }
  <text class="axis" x={(left + right) / 2} y={height - 5}>
    "Timing, from one chirp to the next"
  </text>
  <text class="axis" transform="translate(16 {(top + bottom) / 2}) rotate(-90)">"Strength"</text>
}

// When the hunt is won, the rest of the colors spread outward from the spot.
fn delay_ms(setting: Setting, spot: Setting) -> F64 {
  160.0 * F64(setting.timing - spot.timing).hypot(F64(setting.strength - spot.strength))
}

view Tile(mark: Mark) {
  live is_tried = game.current.tried.has(mark.setting)
  live delay = if @is_tried {
    0.0
  } else {
    delay_ms(mark.setting, game.current.cricket.quiet_spot())
  }

  <g class="tile" class.tried={@is_tried} transform={placement(mark.setting)} role="img">
    <title>"{words.of_setting(mark.setting)}: {words.of_outcome(mark.outcome)}"</title>
    <g class="face" style.animation-delay="{@delay}ms">
      match mark.outcome {
        :shifted(shift) => {
          <rect x="-15" y="-15" width="30" height="30" rx="6" fill="{wheel.color(shift)}"/>
          <path
            class="hand"
            d="M0 8V-8M-4 -3L0 -8L4 -3"
            transform="rotate({wheel.bearing(shift)})"
          />
        }
        :quiet => {
          <rect x="-15" y="-15" width="30" height="30" rx="6" fill="black"/>
          <path class="moon" d="M1 -9A9 9 0 1 0 9 3A7.5 7.5 0 0 1 1 -9Z"/>
        }
      }
    </g>
  </g>
}
