// Where the chart's squares are, in the units of its drawing.
import ./beat { Setting, Strength, Timing, strengths, timings }

const square = 32
pub const left = 52
pub const top = 6
pub const right = left + timings * square
pub const bottom = top + strengths * square
pub const width = right + 8
pub const height = bottom + 48

pub fn column_x(timing: Int) -> Int { left + timing * square + square / 2 }

pub fn row_y(strength: Int) -> Int { bottom - strength * square + square / 2 }

pub fn placement(setting: Setting) -> Text {
  "translate({column_x(setting.timing)} {row_y(setting.strength)})"
}

// The point is in pixels from the chart's top left corner.
pub fn square_at(x: F64, y: F64, drawn_width: F64) -> Setting? {
  scale = F64(width) / drawn_width
  column = try ((x * scale - F64(left)) / F64(square)).floor().to_int()
  row = try ((F64(bottom) - y * scale) / F64(square)).ceil().to_int()
  Setting { timing: try Timing.of(column), strength: try Strength.of(row) }
}
