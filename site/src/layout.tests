// What each layout shows at once, and what stays where it is, from a small phone to a wide screen.
import test_tabs { BoundingBox, BrowserTab, css, wait }
import ./cricket { Breed }
import ./player { Earplugs, aim, choose, saved_spot, start_nudge, tap_square, text_of, try_nudge }
import ./setup { open_game, open_long_hunt }
import ./speaker { Speaker }

with test_tabs, Speaker = Earplugs {}

const essentials = "#scene, #tape, #chart, #dial, #verdict, .reading button"

// A short phone is scrolled to the top of the scene, and a tall one isn't scrolled at all.
fn open_phone(height: Int, has_touch_screen: Bool) -> BrowserTab {
  tab = open_game(has_touch_screen: has_touch_screen)
  tab.set_frame_rate(4)
  tab.resize(390, height)
  if height < 800 {
    tab.scroll_by(css("h1"), 0.0, tab.bounding_box(css("#scene")).y.floor())
  }

  wait(1s)
  tab
}

fn expect_in_view(tab: BrowserTab, height: Int) {
  expect_on_screen(tab, essentials, 5 + tab.count(css(".reading button")), height)
}

fn expect_on_screen(tab: BrowserTab, selector: Str, count: Int, height: Int) {
  boxes = tab.bounding_boxes(css(selector))
  expect boxes.size == count
  for box in boxes {
    expect 0.0 <= box.x and box.x + box.width <= 390.0
    expect 0.0 <= box.y and box.y + box.height <= F64(height)
  }
}

test "a phone shows the trial, its verdict and the way on, with no scrolling between them" {
  set_time_limit(120s)
  height = each(800, 664)
  tab = open_phone(height, has_touch_screen: each(true, false))
  chart = tab.bounding_box(css("#chart"))
  for (timing, verdict) in [(7, "13% behind"), (12, "Quiet, at last.")] {
    tap_square(tab, timing, 6)
    tap_square(tab, timing, 6)
    wait(2s)
    expect tab.is_visible("Skip to the result") and tab.bounding_box(css("#chart")) == chart
    expect_in_view(tab, height)
    wait(5s)
    expect text_of(tab, "#verdict") == verdict and tab.bounding_box(css("#chart")) == chart
    expect_in_view(tab, height)
  }

  expect tab.is_visible("Next cricket")
}

fn expect_nothing_covered(tab: BrowserTab) {
  others = "h1, hgroup p, .sound button, nav, #detail, .lantern, .heading, .controls, footer"
  boxes = tab.bounding_boxes(css("{essentials}, {others}"))
  for i, box in boxes { expect not boxes[..i].any(earlier => earlier.overlaps(box)) }
  expect not tab.overflows_horizontally(css("html, header, .sound, .panel"))
}

fn place_on_page(tab: BrowserTab, selector: Str) -> BoundingBox {
  box = tab.bounding_box(css(selector))
  BoundingBox { ..box, y: box.y - tab.bounding_box(css("main")).y }
}

// Plays a cricket through each kind of verdict, and calls `look` whenever the words have changed.
// It fires the buttons' events, since a click would scroll a button into view.
fn play_through(tab: BrowserTab, breed: Breed, look: fn()) {
  spot = saved_spot(tab, breed)
  look()
  for strength in [spot.strength + 1, spot.strength - 1, spot.strength] {
    for _ in 0..2 { tap_square(tab, spot.timing, strength) }
    look()
    wait(2s)
    look()
    tab.fire_event("Skip to the result", "click")
    look()
  }

  expect text_of(tab, "#verdict") == "Quiet, at last."
  for label in ["Mute", "Wind it up"] {
    tab.fire_event(label, "click")
    look()
  }
}

test "a phone keeps the essentials in view and the chart still, whatever a cricket does" {
  set_time_limit(120s)
  (breed, height) = (each(Breed.all), each(800, 664))
  tab = open_phone(height, has_touch_screen: true)
  chart = tab.bounding_box(css("#chart"))
  tab.fire_event(css("[role=tab]", showing: breed.title), "click")
  play_through(tab, breed, () => {
    expect_in_view(tab, height)
    expect tab.bounding_box(css("#chart")) == chart
  })
}

test "on any narrow screen, the chart fills the width and stays put, and nothing is covered" {
  set_time_limit(120s)
  width = each(320, 390, 560, 860)
  tab = open_game(has_touch_screen: each(true, false))
  tab.set_frame_rate(4)
  tab.resize(width, 800)
  chart = place_on_page(tab, "#chart")

  // The page is at most 640 px wide, and its margins may take 45.2 of those.
  expect chart.width >= F64(min(width, 640)) - 45.2
  play_through(tab, :tin, () => {
    expect_nothing_covered(tab)
    expect place_on_page(tab, "#chart") == chart
  })
}

// The two ends of the scrolling that shows both the chart and the lantern's button.
type Scroll = to_button | to_chart

test "a short phone that shows the chart and the lantern's button shows its words too" {
  set_time_limit(120s)
  tab = open_game(has_touch_screen: each(true, false))
  tab.set_frame_rate(4)
  tab.resize(390, 664)
  button = tab.bounding_box("Light the lantern")
  distance = match each(Scroll.all) {
    :to_button => (button.y + button.height - 664.0).ceil()
    :to_chart => tab.bounding_box(css("#chart")).y.floor()
  }

  tab.scroll_by(css("h1"), 0.0, distance)
  wait(1s)
  chart = tab.bounding_box(css("#chart"))
  expect_on_screen(tab, "#chart, .lantern button, .lantern .muted", 4, 664)
  tab.tap("Light the lantern")
  for _ in 0..2 { tap_square(tab, 7, 6) }
  wait(2s)
  expect_on_screen(tab, "#chart, .lantern button, #places, #finding", 4, 664)
  wait(5s)
  tap_square(tab, 4, 6)
  expect text_of(tab, "#places, #finding")
    == "62 places left | Not here. Timing 35%, strength 6 would have been 17% ahead, not 13% behind."
  expect_on_screen(tab, "#chart, .lantern button, #places, #finding", 4, 664)
  expect tab.bounding_box(css("#chart")) == chart
  expect text_of(tab, "#count") == "1 nudge and the lantern"
}

test "at any width, the lantern's words fit their room, and neither it nor the chart moves" {
  set_time_limit(120s)
  tab = open_game(has_touch_screen: each(true, false))
  tab.set_frame_rate(4)
  try_nudge(tab, 12, 10)
  for width in [320, 390, 560, 860, 861, 1000, 1280, 1920] {
    tab.resize(width, 800)
    (chart, lantern) = (place_on_page(tab, "#chart"), place_on_page(tab, ".lantern"))
    tab.click("Light the lantern")
    for (timing, strength) in [(12, 6), (12, 1), (12, 10), (11, 9), (14, 10)] {
      aim(tab, timing, strength)
      expect place_on_page(tab, "#chart") == chart and place_on_page(tab, ".lantern") == lantern
    }

    expect text_of(tab, "#finding").ends_with("21% behind, not half a beat off.")
    expect not tab.overflows_horizontally(css("html, .lantern, .lantern button"))
    tab.click("Put it out")
    expect place_on_page(tab, "#chart") == chart and place_on_page(tab, ".lantern") == lantern
  }
}

test "the longest count doesn't move the chart when the lantern is lit, or at the win" {
  set_time_limit(120s)
  tab = open_long_hunt()
  tab.set_frame_rate(4)
  choose(tab, "Midnight")
  for label in ["Peek inside", "Close it up"] { tab.click(label) }
  tab.resize(each(320, 390, 861), 800)
  chart = place_on_page(tab, "#chart")
  tab.click("Light the lantern")
  expect text_of(tab, "#count") == "239 nudges, the lantern and a peek"
  expect place_on_page(tab, "#chart") == chart
  try_nudge(tab, 8, 7)
  expect tab.is_visible("Wind it up") and place_on_page(tab, "#chart") == chart
}

test "Quick trials covers no other control, and takes no row of its own on a phone" {
  set_time_limit(120s)
  tab = open_game(has_touch_screen: each(true, false))
  tab.set_frame_rate(4)
  aim(tab, 19, 12)
  for width in [320, 390, 560, 561, 860, 861, 1080, 1081, 1280] {
    tab.resize(width, 560)
    boxes = tab.bounding_boxes(css(".controls > *"))
    for i, box in boxes { expect not boxes[..i].any(earlier => earlier.overlaps(box)) }
    expect not tab.overflows_horizontally(css("html, .controls, .controls .quick"))
    [timing, strength, quick, button] = boxes else panic("there are four controls")
    expect timing.height == strength.height
    if width <= 560 {
      expect button.y <= quick.y and quick.y + quick.height <= button.y + button.height
    }
  }
}

test "the page fits a small phone, before and after a win" {
  tab = open_game()
  tab.resize(340, 700)
  tab.click("Peek inside")
  expect not tab.overflows_horizontally(css("html, .panel"))
  try_nudge(tab, 12, 6)
  expect not tab.overflows_horizontally(css("html, .panel"))
}

test "a narrow screen says all that a wide one does" {
  tab = open_game()
  try_nudge(tab, 12, each(5, 6))
  if each(false, true) { tab.click("Peek inside") }
  tab.resize(1280, 800)
  wide = tab.screen()
  for width in [860, 560, 340] {
    tab.resize(width, 700)
    expect tab.screen() == wide
  }
}

test "the chart stays put while trials come and go" {
  tab = open_game()
  tab.resize(each(900, 1280), 800)
  before = tab.bounding_box(css("#chart"))
  start_nudge(tab, 7, 6)
  wait(1200ms)
  expect tab.bounding_box(css("#chart")) == before
  tab.click("Skip to the result")
  expect tab.bounding_box(css("#chart")) == before
}
