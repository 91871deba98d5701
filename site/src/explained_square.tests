// Which square the lantern explains, by the rule in pointing.stet.
import random
import test_tabs { BrowserTab, css, wait }
import ./beat { Setting, all_settings }
import ./lantern
import ./lantern_bar { could_be, near_edge, not_here, open_after_two_misses }
import ./player {
  Earplugs, aim, middle_of, point_at_square, saved_shelf, tap_square, text_of, try_nudge,
}
import ./setup { open_game }
import ./speaker { Speaker }
import ./words

with test_tabs, Speaker = Earplugs {}

test "the mouse or the aim is explained, whichever moved last" {
  tab = open_after_two_misses()
  aim(tab, 16, 2)
  point_at_square(tab, 4, 6)
  expect text_of(tab, "#finding") == not_here and text_of(tab, ".controls b") == "80% | 2"
  expect text_of(tab, "#spoken") == "Timing 80%, strength 2: {near_edge}"
  tab.press_in(css("#chart"), "up")
  wait(1s)
  expect text_of(tab, "#finding") == could_be

  // A small move counts, though it's within the same square.
  point_at_square(tab, 4, 6, off_by: 3.0)
  expect text_of(tab, "#finding") == not_here
  if each(true, false) { tab.hover(css("h1")) } else { point_at_square(tab, -1, 6) }
  expect text_of(tab, "#finding") == could_be
}

test "a finger moves the aim, and never counts as the mouse" {
  tab = open_game()
  try_nudge(tab, 7, 6)
  tab.click("Light the lantern")
  point_at_square(tab, 4, 6)
  expect text_of(tab, "#finding") == not_here
  tap_square(tab, 12, 11)
  expect text_of(tab, "#finding") == near_edge
  tab.finger_down(css("header"), 20.0, 20.0)
  tab.finger_move(css("header"), 200.0, 20.0)
  tab.finger_up()
  expect text_of(tab, "#finding") == near_edge
  point_at_square(tab, 4, 6, off_by: 2.0)
  expect text_of(tab, "#finding") == not_here
}

test "an arrow key counts as a move of the aim, even at the chart's edge" {
  tab = open_after_two_misses()
  aim(tab, 12, 12)
  point_at_square(tab, 4, 6)
  expect text_of(tab, "#finding") == not_here
  tab.press_in(css("#chart"), "up")
  expect text_of(tab, "#finding") == near_edge and text_of(tab, ".controls b") == "60% | 12"
}

// The chart runs nearly to the foot of this window, and the page can scroll.
fn open_on_laptop() -> BrowserTab {
  tab = open_game()
  tab.set_frame_rate(10)
  tab.resize(1366, 657)
  try_nudge(tab, 7, 6)
  tab.click("Light the lantern")
  scroll(tab, -1000.0)
  tab
}

// Turns the wheel, and leaves the mouse where it is.
fn scroll(tab: BrowserTab, distance: F64) {
  tab.scroll_by(css("#chart"), 0.0, distance)
  wait(1s)
}

test "after a scroll, the square that's now under the mouse is explained" {
  (timing, strength, before, after) = each(
    (
      9,
      8,
      could_be,
      "Not here. Timing 35%, strength 6 would have been 33% behind, not 13% behind.",
    ),
    (12, 11, near_edge, could_be),
  )

  tab = open_on_laptop()
  point_at_square(tab, timing, strength)
  expect text_of(tab, "#finding") == before
  scroll(tab, 120.0)
  expect text_of(tab, "#finding") == after
}

test "a scroll leaves the words about an aim that has moved since the mouse did" {
  tab = open_on_laptop()
  tab.focus(css("#chart"))
  point_at_square(tab, 9, 8)
  for _ in 0..3 { tab.press("left") }
  expect text_of(tab, "#finding") == not_here
  scroll(tab, 120.0)
  expect text_of(tab, "#finding") == not_here
}

test "a scroll can bring a square under the mouse, and take the squares away again" {
  tab = open_on_laptop()
  aim(tab, 4, 6)
  scroll(tab, -1000.0)
  tab.point_at(css("#advice"), 200.0, 5.0)
  expect text_of(tab, "#finding") == not_here
  for (distance, finding) in [(60.0, near_edge), (-60.0, not_here)] {
    tab.scroll_by(css("main"), 0.0, distance)
    wait(1s)
    expect text_of(tab, "#finding") == finding
  }
}

// The last test moves the mouse, the aim and the chart at random.
type Step = point_at_chart | point_at_hint | arrow_key | scroll | resize | toggle_peek

// Gives where that leaves the mouse in the window. `scale` is how many pixels a unit of it takes.
fn point_at(tab: BrowserTab, selector: Str, x: F64, y: F64, scale: F64 = 1.0) -> (F64, F64) {
  tab.point_at(css(selector), x, y)
  box = tab.bounding_box(css(selector))
  (box.x + x * scale, box.y + y * scale)
}

fn chart_scale(tab: BrowserTab) -> F64 { tab.bounding_box(css("#chart")).width / 700.0 }

// The squares within a pixel of the mouse, going by where they're drawn. The aim is among them
// unless the mouse is well inside the grid.
fn may_explain(tab: BrowserTab, mouse: (F64, F64)?, aimed: Setting) -> List<Setting> {
  (x, y) = mouse else return [aimed]
  (boxes, half) = (tab.bounding_boxes(css(".blank")), 16.0 * chart_scale(tab))
  [(-1.0, -1.0), (-1.0, 1.0), (1.0, -1.0), (1.0, 1.0)].map(((dx, dy)) => {
    under = boxes.find_where(box => {
      (box.x + box.width / 2.0 - x - dx).abs() <= half + 0.01
        and (box.y + box.height / 2.0 - y - dy).abs() <= half + 0.01
    })

    under.map(i => all_settings()[i]) else aimed
  })
}

test "the square that's under the mouse now is explained, unless the aim has moved since" {
  set_time_limit(120s)
  var rng = random.new(each(0..3))
  tab = open_game()
  tab.set_frame_rate(10)
  tab.resize(1366, 500)

  // Few squares share an explanation after these.
  for (timing, strength) in [(11, 6), (12, 7), (12, 5)] { try_nudge(tab, timing, strength) }
  tab.click("Light the lantern")
  misses = saved_shelf(tab).current().misses()
  tab.press_in(css("#chart"), "right")
  var aimed = Setting { timing: 13, strength: 5 }
  var mouse: (F64, F64)? = none
  for _ in 0..40 {
    match Step.all[rng.below(Step.all.size)] {
      :point_at_chart => {
        (x, y) = middle_of(rng.below(20), 1 + rng.below(12))
        mouse = point_at(tab, "#chart", x + rng.float(), y, scale: chart_scale(tab))
      }
      :point_at_hint => mouse = point_at(tab, "#advice", 100.0 + 100.0 * rng.float(), 5.0)
      :arrow_key => {
        tab.press("right")
        (aimed, mouse) = (aimed.moved(later: 1), none)
      }
      :scroll => tab.scroll_by(css("main"), 0.0, F64(rng.below(300) - 150))
      :resize => tab.resize([340, 700, 1000, 1366][rng.below(4)], 500)
      :toggle_peek => tab.fire_event(css(".peek button"), "click")
    }

    wait(1s)
    findings = may_explain(tab, mouse, aimed).map(it => lantern.examine(:tin, misses, it))
    expect findings.map(words.of_finding).has(text_of(tab, "#finding"))
  }
}
