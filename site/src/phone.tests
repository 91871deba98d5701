// What a phone shows at once, and what stays where it is.
import test_tabs { BrowserTab, css, wait }
import ./player { Earplugs, open_game, tap_square, text_of }
import ./speaker { Speaker }

with test_tabs, Speaker = Earplugs {}

const essentials = "#scene, #tape, #chart, #dial, #verdict, .reading button"

// A short phone is scrolled to the top of the scene, and a tall one isn't scrolled at all.
fn open_phone(height: Int, has_touch_screen: Bool) -> BrowserTab {
  tab = open_game(has_touch_screen: has_touch_screen)
  tab.set_frame_rate(4)
  tab.resize(390, height)
  if height < 800 {
    tab.scroll_by(css("h1"), 0.0, tab.bounding_box(css("#scene")).y.floor())
  }

  wait(1s)
  tab
}

fn expect_in_view(tab: BrowserTab, height: Int) {
  boxes = tab.bounding_boxes(css(essentials))
  expect boxes.size == 5 + tab.count(css(".reading button"))
  for box in boxes {
    expect 0.0 <= box.x and box.x + box.width <= 390.0
    expect 0.0 <= box.y and box.y + box.height <= F64(height)
  }
}

test "a phone shows the trial, its verdict and the way on, with no scrolling between them" {
  height = each(800, 664)
  tab = open_phone(height, has_touch_screen: each(true, false))
  chart = tab.bounding_box(css("#chart"))
  for (timing, verdict) in [(7, "13% behind"), (12, "Quiet, at last.")] {
    tap_square(tab, timing, 6)
    tap_square(tab, timing, 6)
    wait(2s)
    expect tab.is_visible("Skip to the result") and tab.bounding_box(css("#chart")) == chart
    expect_in_view(tab, height)
    wait(5s)
    expect text_of(tab, "#verdict") == verdict and tab.bounding_box(css("#chart")) == chart
    expect_in_view(tab, height)
  }

  expect tab.is_visible("Next cricket")
}
