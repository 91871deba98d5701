// The games that the page tests begin with. As everywhere in the tests, a timing is in steps of 5%.
import json { Json }
import test_tabs { BrowserTab, open_blank_tab }
import ./beat { Setting, all_settings }
import ./cricket { Breed, Cricket, with_spot_at }

// The rest of a hunt has defaults.
pub data SavedHunt is Json { cricket: Cricket, tried: List<Setting> }

data SavedGame is Json { chosen: Breed, hunts: List<SavedHunt> }

table usual_spot(breed: Breed) -> Setting {
  :tin      => Setting { timing: 12, strength: 6 }
  :copper   => Setting { timing: 0, strength: 3 }
  :brass    => Setting { timing: 19, strength: 10 }
  :jade     => Setting { timing: 10, strength: 9 }
  :garnet   => Setting { timing: 5, strength: 4 }
  :midnight => Setting { timing: 8, strength: 7 }
}

// A hunt that hasn't begun.
pub fn hunt_for(breed: Breed, spot: Setting? = none) -> SavedHunt {
  cricket = with_spot_at(breed, spot else usual_spot(breed)) else panic("no spot hides there")
  SavedHunt { cricket, tried: [] }
}

pub fn SavedHunt.with_every_miss(self) -> SavedHunt {
  SavedHunt { ..self, tried: all_settings().filter(it => it != @cricket.quiet_spot()) }
}

pub fn SavedHunt.won(self) -> SavedHunt {
  SavedHunt { ..self, tried: @tried + [@cricket.quiet_spot()] }
}

// Tin is out, and a breed that isn't among `hunts` has its usual spot and no nudges.
pub fn saved_game(hunts: [SavedHunt]) -> Text {
  all = Breed.all.map(
    breed => hunts.first_where(it => it.cricket.breed == breed) else hunt_for(breed)
  )
  json.encode(SavedGame { chosen: :tin, hunts: all })
}

pub fn open_save(text: Str, has_touch_screen: Bool = false, browser: Str = "tab") -> BrowserTab {
  tab = open_blank_tab(browser: browser)
  if has_touch_screen { tab.add_touch_screen() }
  tab.store(:local, "shelf", text)
  tab.visit("/")
  tab
}

pub fn open_game(hunts: [SavedHunt] = [], has_touch_screen: Bool = false) -> BrowserTab {
  open_save(saved_game(hunts), has_touch_screen: has_touch_screen)
}

pub fn open_quick_game(hunts: [SavedHunt] = []) -> BrowserTab {
  tab = open_game(hunts: hunts)
  tab.click("Quick trials")
  tab
}

// Tin is hushed in 1 nudge, and all of Midnight's misses have been tried.
pub fn open_long_hunt() -> BrowserTab {
  open_game(hunts: [hunt_for(:tin).won(), hunt_for(:midnight).with_every_miss()])
}
