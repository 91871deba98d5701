// Moves the mouse, the aim and the chart at random, and checks which square the lantern explains.
import random
import test_tabs { BrowserTab, css, wait }
import ./beat { Setting, all_settings }
import ./lantern
import ./player { Earplugs, middle_of, saved_shelf, text_of, try_nudge }
import ./setup { open_game }
import ./speaker { Speaker }
import ./words

with test_tabs, Speaker = Earplugs {}

type Step = point_at_chart | point_at_hint | arrow_key | scroll | resize | toggle_peek

// Gives where that leaves the mouse in the window. `scale` is how many pixels a unit of it takes.
fn point_at(tab: BrowserTab, selector: Str, x: F64, y: F64, scale: F64 = 1.0) -> (F64, F64) {
  tab.point_at(css(selector), x, y)
  box = tab.bounding_box(css(selector))
  (box.x + x * scale, box.y + y * scale)
}

fn chart_scale(tab: BrowserTab) -> F64 { tab.bounding_box(css("#chart")).width / 700.0 }

// The squares within a pixel of the mouse, going by where they're drawn. The aim is among them
// unless the mouse is well inside the grid.
fn may_explain(tab: BrowserTab, mouse: (F64, F64)?, aim: Setting) -> List<Setting> {
  (x, y) = mouse else return [aim]
  (boxes, half) = (tab.bounding_boxes(css(".blank")), 16.0 * chart_scale(tab))
  [(-1.0, -1.0), (-1.0, 1.0), (1.0, -1.0), (1.0, 1.0)].map(((dx, dy)) => {
    under = boxes.find_where(box => {
      (box.x + box.width / 2.0 - x - dx).abs() <= half + 0.01
        and (box.y + box.height / 2.0 - y - dy).abs() <= half + 0.01
    })

    under.map(i => all_settings()[i]) else aim
  })
}

test "the square that's under the mouse now is explained, unless the aim has moved since" {
  set_time_limit(120s)
  var rng = random.new(each(0..3))
  tab = open_game()
  tab.set_frame_rate(10)
  tab.resize(1366, 500)

  // Few squares share an explanation after these.
  for (timing, strength) in [(11, 6), (12, 7), (12, 5)] { try_nudge(tab, timing, strength) }
  tab.click("Light the lantern")
  misses = saved_shelf(tab).current().misses()
  tab.press_in(css("#chart"), "right")
  var aim = Setting { timing: 13, strength: 5 }
  var mouse: (F64, F64)? = none
  for _ in 0..40 {
    match Step.all[rng.below(Step.all.size)] {
      :point_at_chart => {
        (x, y) = middle_of(rng.below(20), 1 + rng.below(12))
        mouse = point_at(tab, "#chart", x + rng.float(), y, scale: chart_scale(tab))
      }
      :point_at_hint => mouse = point_at(tab, "#advice", 100.0 + 100.0 * rng.float(), 5.0)
      :arrow_key => {
        tab.press("right")
        (aim, mouse) = (aim.moved(later: 1), none)
      }
      :scroll => tab.scroll_by(css("main"), 0.0, F64(rng.below(300) - 150))
      :resize => tab.resize([340, 700, 1000, 1366][rng.below(4)], 500)
      :toggle_peek => tab.fire_event(css(".peek button"), "click")
    }

    wait(1s)
    findings = may_explain(tab, mouse, aim).map(it => lantern.examine(:tin, misses, it))
    expect findings.map(words.of_finding).has(text_of(tab, "#finding"))
  }
}
