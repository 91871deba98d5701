// Where the player is pointing, with the aim and with the mouse. The lantern explains the square
// under the mouse, unless the aim has moved since the mouse did, or the mouse is off the squares.
import page { Rect }
import ./beat { Setting }
import ./grid

pub live explained = if @is_mouse_later { @hovered else @aim } else { @aim }

// The square that the next nudge is for.
pub var aim = Setting { timing: 5, strength: 9 }
var is_mouse_later = false

pub fn aim_at(setting: Setting) {
  @aim = setting
  @is_mouse_later = false
}

// A move anywhere on the page counts, since a scroll may then bring a square under the mouse. The
// scroll itself isn't a move, and a finger is never the mouse.
pub fn move_on_page(event: PointerEvent) {
  if not event.touch { @is_mouse_later = true }
}

// A scroll or a change of layout can move the chart under a resting mouse. So these are kept apart,
// each as a place in the window, and the square is worked out from both.
var mouse: (F64, F64)? = none
var chart_box: Rect? = none

live hovered: Setting? = if @mouse is some((x, y)) and @chart_box is some(box) {
  grid.square_at(x - box.x, y - box.y, box.width)
} else {
  none
}

pub fn hover_chart(event: PointerEvent) {
  if not event.touch { @mouse = (event.client_x, event.client_y) }
}

pub fn leave_chart(event: PointerEvent) {
  if not event.touch { @mouse = none }
}

task follow_chart {
  run while @mouse is not none

  await page.watch_rect("#chart", moved => @chart_box = moved)
}
