// Steps and questions that the page tests share.
import json
import test_tabs { BrowserTab, css, open_blank_tab, wait }
import ./beat { Setting, all_settings }
import ./cricket { Breed }
import ./score { Sound }
import ./shelf { Shelf }
import ./speaker { Speaker }

pub data Earplugs {}

pub Earplugs is Speaker {
  fn wake(self) {}
  fn play(self, _sound: Sound, _at_ms: F64) {}
  fn cancel(self) {}
}

// Whether any tab makes a sound in the next second, which is longer than any cricket's beat.
pub fn is_heard() -> Bool {
  played = Speaker.play.calls.size
  wait(1s)
  Speaker.play.calls.size > played
}

pub fn times_of(is_wanted: fn(Sound) -> Bool) -> List<F64> {
  Speaker.play.calls.filter(call => is_wanted(call.args.sound)).map(call => call.args.at_ms)
}

fn saved_hunt(breed: Str, swing: Int, lever: Int) -> Text {
  json.fill(`{"cricket":{"breed":?,"swing":?,"lever":?},"tried":[]}`, breed, swing, lever)
}

// The tin cricket has its quiet spot at timing 12, which is 60%, and strength 6.
pub fn open_game(has_touch_screen: Bool = false) -> BrowserTab {
  hunts = [
    saved_hunt("tin", 6, 2),
    saved_hunt("copper", 3, 10),
    saved_hunt("brass", 10, 9),
    saved_hunt("jade", 9, 0),
    saved_hunt("garnet", 4, 15),
    saved_hunt("midnight", 7, 18),
  ]

  tab = open_blank_tab()
  if has_touch_screen { tab.add_touch_screen() }
  tab.store(:local, "shelf", `{"chosen":"tin","hunts":[` + hunts.join(",") + `]}`)
  tab.visit("/")
  tab
}

// A save from before the lantern, with Tin hushed in 1 nudge and all of Midnight's misses tried.
pub fn open_long_hunt() -> BrowserTab {
  tab = open_game()
  misses = all_settings().filter(it => it != (Setting { timing: 8, strength: 7 }))
  text = (tab.stored(:local, "shelf") else "")
    .replace(`"lever":2},"tried":[]`, `"lever":2},"tried":[{"timing":12,"strength":6}]`)
    .replace(`"lever":18},"tried":[]`, `"lever":18},"tried":` + json.encode(misses))
  tab.store(:local, "shelf", text)
  tab.reload()
  tab
}

pub fn saved_shelf(tab: BrowserTab) -> Shelf {
  json.decode<Shelf>(tab.stored(:local, "shelf") else "")
}

pub fn saved_spot(tab: BrowserTab, breed: Breed) -> Setting {
  saved_shelf(tab).hunt_for(breed).cricket.quiet_spot()
}

pub fn is_warned(tab: BrowserTab) -> Bool {
  tab.screen().contains("Your changes couldn't be saved on this device.")
}

pub fn choose(tab: BrowserTab, breed: Str) { tab.click(css("[role=tab]", showing: breed)) }

pub fn aim(tab: BrowserTab, timing: Int, strength: Int) {
  tab.type("Timing", "{timing}")
  tab.type("Strength", "{strength}")
}

pub fn start_nudge(tab: BrowserTab, timing: Int, strength: Int) {
  aim(tab, timing, strength)
  tab.click("Nudge")
}

pub fn try_nudge(tab: BrowserTab, timing: Int, strength: Int) {
  start_nudge(tab, timing, strength)
  tab.click("Skip to the result")
}

pub fn middle_of(timing: Int, strength: Int) -> (F64, F64) {
  (F64(68 + 32 * timing), F64(406 - 32 * strength))
}

pub fn tap_square(tab: BrowserTab, timing: Int, strength: Int) {
  (x, y) = middle_of(timing, strength)
  tab.finger_down(css("#chart"), x, y)
  tab.finger_up()
}

// The colored square for a setting, or a part of it.
pub fn tile(timing: Int, strength: Int, part: Str = "") -> Text {
  (x, y) = middle_of(timing, strength)
  css(".tile[transform='translate({x.to_fixed(0)} {y.to_fixed(0)})'] {part}".trim())
}

pub fn glow(timing: Int, strength: Int) -> Text {
  (x, y) = middle_of(timing, strength)
  css(".glow[transform='translate({x.to_fixed(0)} {y.to_fixed(0)})']")
}

pub fn text_of(tab: BrowserTab, selector: Str) -> Text { tab.texts(css(selector)).join(" | ") }
