// Steps and questions that the page tests share.
import test_tabs { BrowserTab, css, open_tab }

// The tin cricket has its quiet spot at timing 12, which is 60%, and strength 6.
pub fn open_game() -> BrowserTab { open_tab("/") }

pub fn start_nudge(tab: BrowserTab, timing: Int, strength: Int) {
  tab.type("Timing", "{timing}")
  tab.type("Strength", "{strength}")
  tab.click("Nudge")
}

pub fn try_nudge(tab: BrowserTab, timing: Int, strength: Int) {
  start_nudge(tab, timing, strength)
  tab.click("Skip to the result")
}

pub fn middle_of(timing: Int, strength: Int) -> (F64, F64) {
  (F64(68 + 32 * timing), F64(406 - 32 * strength))
}

// The colored square for a setting, or a part of it.
pub fn tile(timing: Int, strength: Int, part: Str = "") -> Text {
  (x, y) = middle_of(timing, strength)
  css(".tile[transform='translate({x.to_fixed(0)} {y.to_fixed(0)})'] {part}".trim())
}

pub fn text_of(tab: BrowserTab, selector: Str) -> Text { tab.texts(css(selector)).join(" | ") }
