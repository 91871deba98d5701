// Steps and questions that the page tests share. The games that they begin with are in setup.tests.
import json
import test_tabs { BrowserTab, css, role, wait }
import ./beat { Setting }
import ./cricket { Breed }
import ./score { Sound }
import ./shelf { Shelf }
import ./speaker { Speaker }

pub data Earplugs {}

pub Earplugs is Speaker {
  fn wake(self) {}
  fn play(self, _sound: Sound, _at_ms: F64) {}
  fn cancel(self) {}
}

// Whether any tab makes a sound in the next second, which is longer than any cricket's beat.
pub fn is_heard() -> Bool {
  played = Speaker.play.calls.size
  wait(1s)
  Speaker.play.calls.size > played
}

pub fn times_of(is_wanted: fn(Sound) -> Bool) -> List<F64> {
  Speaker.play.calls.filter(call => is_wanted(call.args.sound)).map(call => call.args.at_ms)
}

pub fn saved_shelf(tab: BrowserTab) -> Shelf {
  json.decode<Shelf>(tab.stored(:local, "shelf") else "")
}

pub fn saved_spot(tab: BrowserTab, breed: Breed) -> Setting {
  saved_shelf(tab).hunt_for(breed).cricket.quiet_spot()
}

// A screen reader announces an alert when it appears.
pub fn is_told_unreadable(tab: BrowserTab) -> Bool {
  tab.texts(role(:alert)).has("Your saved game couldn't be read, so a new one has begun.")
}

pub fn is_told_unsaved(tab: BrowserTab) -> Bool {
  tab.screen().contains("Your changes couldn't be saved on this device.")
}

pub fn choose(tab: BrowserTab, breed: Str) { tab.click(css("[role=tab]", showing: breed)) }

pub fn aim(tab: BrowserTab, timing: Int, strength: Int) {
  tab.type("Timing", "{timing}")
  tab.type("Strength", "{strength}")
}

pub fn start_nudge(tab: BrowserTab, timing: Int, strength: Int) {
  aim(tab, timing, strength)
  tab.click("Nudge")
}

pub fn try_nudge(tab: BrowserTab, timing: Int, strength: Int) {
  start_nudge(tab, timing, strength)
  tab.click("Skip to the result")
}

pub fn middle_of(timing: Int, strength: Int) -> (F64, F64) {
  (F64(68 + 32 * timing), F64(406 - 32 * strength))
}

// `off_by` moves the mouse that far to the right of the square's middle, and as far down.
pub fn point_at_square(tab: BrowserTab, timing: Int, strength: Int, off_by: F64 = 0.0) {
  (x, y) = middle_of(timing, strength)
  tab.point_at(css("#chart"), x + off_by, y + off_by)
}

pub fn click_square(tab: BrowserTab, timing: Int, strength: Int, off_by: F64 = 0.0) {
  point_at_square(tab, timing, strength, off_by: off_by)
  tab.pointer_down()
  tab.pointer_up()
}

pub fn tap_square(tab: BrowserTab, timing: Int, strength: Int) {
  (x, y) = middle_of(timing, strength)
  tab.finger_down(css("#chart"), x, y)
  tab.finger_up()
}

// The colored square for a setting, or a part of it.
pub fn tile(timing: Int, strength: Int, part: Str = "") -> Text {
  (x, y) = middle_of(timing, strength)
  css(".tile[transform='translate({x.to_fixed(0)} {y.to_fixed(0)})'] {part}".trim())
}

pub fn glow(timing: Int, strength: Int) -> Text {
  (x, y) = middle_of(timing, strength)
  css(".glow[transform='translate({x.to_fixed(0)} {y.to_fixed(0)})']")
}

pub fn text_of(tab: BrowserTab, selector: Str) -> Text { tab.texts(css(selector)).join(" | ") }

// On the tape a beat is 55 wide, and the first click is at 56.
pub fn tick_at(x: Str) -> F64 {
  ((x.to_float() else panic("{x} isn't a number")) - 56.0) / 0.55
}

fn whole_tick_of(tab: BrowserTab, selector: Str, attribute: Str) -> Int {
  tick = tick_at(tab.attribute(css(selector), attribute) else "")
  expect tick.is_near(tick.round(), 0.001)
  tick.round().to_int_clamped()
}

// The tick that the tape is written up to.
pub fn pen(tab: BrowserTab) -> Int { whole_tick_of(tab, "#written rect", "width") }

pub fn taped_chirps(tab: BrowserTab) -> List<Int> {
  List.filled_by(
    tab.count(css(".chirp")),
    i => whole_tick_of(tab, ".chirp:nth-of-type({i + 1})", "cx"),
  )
}
