// Plays the page in two tabs, beside a plain model of the rules that README.md gives.
import random
import test_tabs { BrowserTab, css, open_tab, wait }
import ./beat { Setting, all_settings }
import ./cricket { Breed, Cricket }
import ./player { Earplugs, choose, glow, saved_shelf, saved_spot, start_nudge, text_of, tile }
import ./setup { open_game }
import ./speaker { Speaker }
import ./trial { outcome_of, record }

with test_tabs, Speaker = Earplugs {}

type Side = left | right

// With so few squares to aim at, the same one often comes twice.
type Aim = softest | hardest | spot

type Step =
  | pick(Breed)
  | nudge(Aim)
  | finish
  | toggle_peek
  | toggle_lantern
  | toggle_quick
  | wind_up
  | reload

data Search {
  spot: Setting,
  tried: List<Setting> = [],
  is_won: Bool = false,
  has_peeked: Bool = false,
  is_lit: Bool = false,
  was_lit: Bool = false,
  best: Int? = none,
}

// A toy's lever is half a beat from its spot.
fn toy(breed: Breed, spot: Setting) -> Cricket {
  Cricket { breed, swing: spot.strength, lever: (spot.timing + 10) % 20 }
}

fn Search.places_after(self, breed: Breed, misses: [Setting]) -> List<Setting> {
  all_settings().filter(
    place => 3 <= place.strength <= 10 and misses.all(miss => {
      :shifted(shown) = outcome_of(toy(breed, @spot), miss) else panic("a miss has a shift")
      :shifted(shift) = outcome_of(toy(breed, place), miss) else return false
      (shift - shown).abs() is 0..=10 | 90..=99
    })
  )
}

// A miss takes the fewest whole beats, four at least, whose last chirp has its square's shift.
fn quick_beats(cricket: Cricket, setting: Setting) -> Int {
  :shifted(shift) = outcome_of(cricket, setting) else return 4
  chirps = record(cricket, setting).chirps
  for beats in 4..8 {
    last = chirps.last_where(chirp => chirp < 100 * beats) else panic("a trial opens with a chirp")
    if (last - shift) % 100 == 0 { return beats }
  }

  8
}

// A trial of a new square has counted already, but its own tab doesn't show that until it ends.
data Trial { setting: Setting, is_new: Bool, earlier_best: Int?, beats: Int }

// `trials` has what each tab is playing. The page hides each spot at random, so that's the one
// thing that the model reads from the save.
data Model {
  chosen: Breed = :tin,
  searches: List<Search>,
  trials: List<Trial?> = [none, none],
  is_quick: Bool = false,
}

fn Model.shown(self, side: Side, breed: Breed) -> Search {
  search = @searches[Int(breed)]
  trial = @trials[Int(side)] else return search
  if breed != @chosen or not trial.is_new { return search }
  tried = search.tried.filter(setting => setting != trial.setting)
  Search { ..search, tried, is_won: false, best: trial.earlier_best }
}

fn Model.start_trial(edit self, side: Side, setting: Setting) {
  edit search = @searches[Int(@chosen)]
  is_new = not search.is_won and not search.tried.has(setting)
  beats = if @is_quick { quick_beats(toy(@chosen, search.spot), setting) } else { 8 }
  trial = Trial { setting, is_new, earlier_best: search.best, beats }
  if is_new { search.tried.push(setting) }
  if is_new and setting == search.spot {
    search.is_won = true
    if not search.has_peeked and not search.was_lit {
      search.best = min(search.best else 240, search.tried.size)
    }

    @trials = [none, none]
  }

  @trials[Int(side)] = trial
}

fn Model.take_step(edit self, tab: BrowserTab, side: Side, step: Step) {
  at = Int(@chosen)
  was = copy @searches[at]
  looked_won = @shown(side, @chosen).is_won
  match step {
    :pick(breed) => {
      choose(tab, breed.title)
      if breed == @chosen { return }
      @trials = [none, none]
      @chosen = breed
    }
    :nudge(aim) => {
      setting = match aim {
        :softest => Setting { timing: 0, strength: 1 }
        :hardest => Setting { timing: 19, strength: 12 }
        :spot => was.spot
      }

      start_nudge(tab, setting.timing, setting.strength)
      @trials[Int(side)] = none
      if looked_won == was.is_won { @start_trial(side, setting) }
    }
    :finish => {
      expect tab.is_visible("Skip to the result") == (@trials[Int(side)] is not none)
      if @trials[Int(side)] is not none { tab.click("Skip to the result") }
      @trials[Int(side)] = none
    }
    :toggle_peek => if tab.is_visible("Close it up") {
      tab.click("Close it up")
    } else {
      tab.click("Peek inside")
      if not was.is_won { @searches[at].has_peeked = true }
    }
    :toggle_lantern => if not looked_won {
      tab.click(if was.is_lit { "Put it out" } else { "Light the lantern" })
      @searches[at].is_lit = not was.is_lit
      if not was.is_lit and not was.is_won { @searches[at].was_lit = true }
    }
    :toggle_quick => {
      tab.click("Quick trials")
      @is_quick = not @is_quick
    }
    :wind_up => if looked_won {
      tab.click("Wind it up")
      @searches[at] = Search { spot: saved_spot(tab, @chosen), best: was.best }
      @trials = [none, none]
      expect @searches[at].spot != was.spot
    }
    :reload => {
      tab.reload()
      @trials[Int(side)] = none
    }
  }
}

fn nudges(count: Int) -> Text {
  if count == 1 { "1 nudge" } else { "{count} nudges" }
}

fn Search.review(self, breed: Breed) -> Text {
  misses = @tried.filter(setting => setting != @spot)
  for count in 1..=misses.size {
    if @places_after(breed, misses[..count]).size == 1 {
      return "Your results had pinned it down after {nudges(count)}."
    }
  }

  "You found it with {@places_after(breed, misses).size} places left."
}

fn Model.compare(self, tab: BrowserTab, side: Side) {
  expect tab.texts(css("[role=tab]")) == Breed.all.map(breed => {
    search = @shown(side, breed)
    state = if search.is_won { "Hushed" } else { "Chirping" }
    "{breed.title} {search.best.map(best => "Best: {nudges(best)}") else state}"
  })

  search = @shown(side, @chosen)
  peek = if search.has_peeked { " and a peek" } else { "" }
  joiner = if search.has_peeked { "," } else { " and" }
  lantern = if search.was_lit { "{joiner} the lantern" } else { "" }
  expect text_of(tab, "[aria-selected=true]").starts_with(@chosen.title)
  expect text_of(tab, "#count") == "{nudges(search.tried.size)}{lantern}{peek}"
  expect tab.is_visible("Wind it up") == search.is_won
  expect tab.count(css(".tile")) == if search.is_won { 240 } else { search.tried.size }
  expect tab.count(css(".tile.tried")) == search.tried.size
  expect search.tried.all(setting => tab.count(tile(setting.timing, setting.strength)) == 1)

  is_shining = search.is_lit and not search.is_won
  expect tab.is_visible("Put it out") == is_shining
  expect tab.is_visible("Light the lantern") == (not search.is_lit and not search.is_won)
  places = if is_shining { search.places_after(@chosen, search.tried) } else { [] }
  expect tab.count(css(".glow")) == places.size
  expect places.all(place => tab.count(glow(place.timing, place.strength)) == 1)
  left = if places.size == 1 { "1 place left" } else { "{places.size} places left" }
  expect text_of(tab, "#places")
    == if search.is_won { search.review(@chosen) } else if is_shining { left } else { "" }

  expect tab.is_checked("Quick trials") == @is_quick
  if @trials[Int(side)] is some(trial) {
    expect tab.attribute(css(".countdown"), "pathLength") == "{100 * trial.beats}"
  }

  // Nobody sees inside during a hunt that could still set a best.
  expect @searches[Int(@chosen)].is_won or search.has_peeked or not tab.is_visible(css("#works"))

  // Every nudge that has been made is in the save, so it doesn't depend on what becomes of its tab.
  expect saved_shelf(tab).hunts.map(hunt => hunt.tried) == @searches.map(it => it.tried)
}

fn play(steps: [(Side, Step)]) {
  tabs = [open_game(), open_tab("/")]
  for tab in tabs { tab.set_frame_rate(1) }
  searches = Breed.all.map(breed => Search { spot: saved_spot(tabs[0], breed) })
  var model = Model { searches }
  for (side, step) in steps {
    model.take_step(tabs[Int(side)], side, step)
    wait(20ms)
    for other in Side.all { model.compare(tabs[Int(other)], other) }
  }
}

// Opening two tabs is slow, so this plays a few long sessions, and not hundreds of short ones.
test "the page agrees with a plain model of its rules" {
  set_time_limit(480s)
  first = each(Breed.all)
  var rng = random.new(Int(first)), toggles = random.new(100 + Int(first))
  var steps: List<(Side, Step)> = [(:left, :pick(first))]
  for _ in 0..70 {
    step: Step = match rng.below(14) {
      0 => :pick(Breed.all[rng.below(6)])
      1..=5 => :nudge(Aim.all[rng.below(3)])
      6 | 7 => :finish
      8 => :toggle_peek
      9 | 10 => :wind_up
      11 | 12 => :toggle_lantern
      else => :reload
    }

    steps.push((Side.all[rng.below(2)], step))
    if toggles.below(8) == 0 { steps.push((Side.all[toggles.below(2)], :toggle_quick)) }
  }

  play(steps)
}

test "every cricket can be peeked at, hushed, wound up and hushed again for a best" {
  set_time_limit(120s)
  steps: List<Step> = [
    :pick(each(Breed.all)),
    :toggle_peek,
    :nudge(:spot),
    :finish,
    :wind_up,
    :nudge(:hardest),
    :nudge(:spot),
    :finish,
    :reload,
  ]

  play(steps.map(step => (Side.left, step)))
}

test "a trial still counts if it's another tab that picks another cricket" {
  aim = each(Aim.softest, Aim.spot)
  play([(:left, :nudge(aim)), (:right, :pick(:jade)), (:left, :pick(:tin))])
}
