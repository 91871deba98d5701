// The chart of timing against strength, which is also where the player aims.
import page { Rect }
import ./beat { Setting, Strength, Timing, all_settings, strengths, ticks_per_timing, timings }
import ./game
import ./hunt { Mark }
import ./wheel
import ./words

const square = 32
const left = 52
const top = 6
const right = left + timings * square
const bottom = top + strengths * square
const width = right + 8
const height = bottom + 48

fn column_x(timing: Int) -> Int { left + timing * square + square / 2 }

fn row_y(strength: Int) -> Int { bottom - strength * square + square / 2 }

fn placement(setting: Setting) -> Text {
  "translate({column_x(setting.timing)} {row_y(setting.strength)})"
}

// The point is in pixels from the chart's top left corner.
fn square_at(x: F64, y: F64, drawn_width: F64) -> Setting? {
  scale = F64(width) / drawn_width
  column = try ((x * scale - F64(left)) / F64(square)).floor().to_int()
  row = try ((F64(bottom) - y * scale) / F64(square)).ceil().to_int()
  Setting { timing: try Timing.of(column), strength: try Strength.of(row) }
}

// A scroll or a change of layout can move the chart under a resting mouse. So these are kept apart,
// each as a place in the window, and the square is worked out from both.
var mouse: (F64, F64)? = none
var box: Rect? = none

pub live hovered: Setting? = if @mouse is some((x, y)) and @box is some(box) {
  square_at(x - box.x, y - box.y, box.width)
} else {
  none
}

task follow_box {
  run while @mouse is not none

  await page.watch_rect("#chart", moved => @box = moved)
}

fn follow_mouse(event: PointerEvent) {
  if not event.touch { @mouse = (event.client_x, event.client_y) }
}

fn steer(event: KeyEvent) {
  if event.alt or event.ctrl or event.meta { return }
  match event.key {
    "ArrowLeft" => game.aim_at(game.aim.moved(later: -1))
    "ArrowRight" => game.aim_at(game.aim.moved(later: 1))
    "ArrowUp" => game.aim_at(game.aim.moved(harder: 1))
    "ArrowDown" => game.aim_at(game.aim.moved(harder: -1))
    "Enter" | " " => if not event.repeat { game.nudge() }
    else => return
  }

  event.prevent_default()
}

pub view Chart() {
  var is_finger = false

  // A finger is wider than a square on a phone, so its first tap only aims.
  fn pick(event: PointerEvent) {
    setting = square_at(event.x, event.y, event.width) else return
    is_sure = not @is_finger or setting == game.aim
    game.aim_at(setting)
    if is_sure { game.nudge() }
  }

  // allow(a11y): The arrow keys and Enter do all that a click does.
  <svg
    id="chart"
    class="drawing"
    viewBox="0 0 {width} {height}"
    role="application"
    aria-label="Chart of timing against strength. The arrow keys aim, and Enter nudges."
    tabindex="0"
    on.pointerdown={@is_finger = event.touch}
    on.pointerover={follow_mouse(event)}
    on.pointermove={follow_mouse(event)}
    on.pointerleave={if not event.touch { @mouse = none }}
    on.click={pick(event)}
    on.keydown={steer(event)}
  >
    <Axes/>
    for setting in all_settings() key setting {
      <rect
        class="blank"
        transform={placement(setting)}
        x="-15"
        y="-15"
        width="30"
        height="30"
        rx="6"
      />
    }
    <Glows/>
    for mark in game.marks { <Tile mark={mark}/> }
    if game.stage.is_under_way() and game.playing.setting is some(setting) {
      <Countdown setting={setting}/>
    }
    <Outline class="halo"/>
    <Outline class="aim"/>
  </svg>
}

view Outline(...rect) {
  <rect transform={placement(game.aim)} x="-18" y="-18" width="36" height="36" rx="9" .../>
}

// A result is a flat square of color with an arrow, so a glow is a round, pale light.
view Glows() {
  <radialGradient id="lamplight">
    <stop offset="0.4"/>
    <stop offset="0.5" stop-opacity="0.5"/>
    <stop offset="1" stop-opacity="0"/>
  </radialGradient>
  for setting in game.glowing key setting {
    <circle class="glow" transform={placement(setting)} r="16" fill="url(#lamplight)"/>
  }
}

// A ring fills on the square whose trial is playing. A glow would hide it, but for its dark track.
view Countdown(setting: Setting) {
  if game.glowing.has(setting) {
    <circle class="track" r="8" transform={placement(setting)}/>
  }
  <circle
    class="countdown"
    r="8"
    transform="{placement(setting)} rotate(-90)"
    pathLength={game.playing.end_tick()}
    stroke-dasharray="{game.tick} {game.playing.end_tick()}"
  />
}

view Axes() {
  for timing in 0..timings by 2 {
    <text x={column_x(timing)} y={bottom + 20}>"{timing * ticks_per_timing}%"</text>
  }
  for strength in 1..=strengths {
    <text x={left - 15} y={row_y(strength) + 5}>{strength}</text>
  }
  <text class="axis" x={(left + right) / 2} y={height - 5}>
    "Timing, from one chirp to the next"
  </text>
  <text class="axis" transform="translate(16 {(top + bottom) / 2}) rotate(-90)">"Strength"</text>
}

// When the hunt is won, the rest of the colors spread outward from the spot.
fn delay_ms(setting: Setting, spot: Setting) -> F64 {
  160.0 * F64(setting.timing - spot.timing).hypot(F64(setting.strength - spot.strength))
}

view Tile(mark: Mark) {
  live is_tried = game.current.tried.has(mark.setting)
  live delay = if @is_tried {
    0.0
  } else {
    delay_ms(mark.setting, game.current.cricket.quiet_spot())
  }

  <g class="tile" class.tried={@is_tried} transform={placement(mark.setting)} role="img">
    <title>"{words.of_setting(mark.setting)}: {words.of_outcome(mark.outcome)}"</title>
    <g class="face" style.animation-delay="{@delay}ms">
      match mark.outcome {
        :shifted(shift) => {
          <rect x="-15" y="-15" width="30" height="30" rx="6" fill="{wheel.color(shift)}"/>
          <path
            class="hand"
            d="M0 8V-8M-4 -3L0 -8L4 -3"
            transform="rotate({wheel.bearing(shift)})"
          />
        }
        :quiet => {
          <rect x="-15" y="-15" width="30" height="30" rx="6" fill="black"/>
          <path class="moon" d="M1 -9A9 9 0 1 0 9 3A7.5 7.5 0 0 1 1 -9Z"/>
        }
      }
    </g>
  </g>
}
