// The color wheel. It's the beat drawn as a clock face, with the click at the top, and it gives
// each shift both a color and a direction for a hand to point in.
import colors { Color }
import ./beat { ticks_per_beat }
import ./outcome { Shift }

const in_step_hue = 225
const yellow_hue = 100
const chroma = 0.15

// Degrees clockwise from the top.
pub fn bearing(shift: Shift) -> F64 { F64(shift * 360) / F64(ticks_per_beat) }

fn hue(shift: Shift) -> Int { (in_step_hue + shift * 360 / ticks_per_beat).floor_mod(360) }

pub proof fn no_two_shifts_share_a_hue(one: Shift, other: Shift) {
  claim (hue(one) == hue(other)) == (one == other)
}

pub fn color(shift: Shift) -> Color {
  // Yellow turns muddy unless it's lighter than blue.
  lightness = 0.75 + 0.1 * F64(hue(shift) - yellow_hue).to_radians().cos()
  angle = F64(hue(shift)).to_radians()
  colors.oklab(lightness, chroma * angle.cos(), chroma * angle.sin())
}
