import test_tabs { BrowserTab, css, wait }
import ./player { Earplugs, choose, start_nudge, text_of, try_nudge }
import ./setup { hunt_for, open_game, saved_game }
import ./speaker { Speaker }

with test_tabs, Speaker = Earplugs {}

test "choosing the cricket that's already out doesn't disturb its trial" {
  tab = open_game()
  start_nudge(tab, 7, 6)
  wait(2s)
  choose(tab, "Tin")
  expect text_of(tab, "#verdict") == "Listen…"
}

fn expect_words_inside(tab: BrowserTab) {
  expect not tab.overflows_horizontally(css("html, [role=tab], [role=tab] small"))
  frames = tab.bounding_boxes(css("[role=tab]"))
  lines = tab.bounding_boxes(css("[role=tab] small"))
  tokens = tab.bounding_boxes(css(".token"))
  expect frames.size == 6
  for i, frame in frames {
    line = lines[i]
    expect frame.x < line.x and line.x + line.width < frame.x + frame.width
    expect frame.y < line.y and line.y + line.height < frame.y + frame.height
    expect not line.overlaps(tokens[i])
  }
}

test "a best of 12 nudges stays inside its tab" {
  set_time_limit(120s)
  tab = open_game()
  tab.set_frame_rate(4)
  for timing in 0..11 { try_nudge(tab, timing, 1) }
  try_nudge(tab, 12, 6)
  for width in [390, 861, 1000, 1280] {
    tab.resize(width, 800)
    expect text_of(tab, "[aria-selected=true]") == "Tin Best: 12 nudges"
    expect tab.is_visible("Best: 12 nudges")
    expect_words_inside(tab)
  }
}

// A short window gets a narrower page, and a touch screen gets larger words.
const windows = [
  (320, 800), (390, 800), (860, 800), (861, 800), (1000, 800), (1100, 800), (1167, 800),
  (1169, 800), (1280, 500), (1280, 800), (1920, 1080),
]

fn heights_of_tabs(tab: BrowserTab) -> List<F64> {
  windows.map(((width, height)) => {
    tab.resize(width, height)
    expect_words_inside(tab)
    tab.bounding_box(css("nav")).height
  })
}

test "the longest best fits every tab in any window, and makes none taller" {
  set_time_limit(120s)
  tab = open_game(has_touch_screen: each(true, false))
  tab.set_frame_rate(4)
  heights = heights_of_tabs(tab)
  longest = Breed.all.map(breed => hunt_for(breed).with_every_miss().won())
  tab.store(:local, "shelf", saved_game(longest))
  tab.reload()
  expect tab.texts(css("[role=tab] small")) == List.filled(6, Text("Best: 240 nudges"))
  expect heights_of_tabs(tab) == heights
}
