// How the page puts a nudge and its outcome into words.
import ./beat { Setting, ticks_per_beat }
import ./cricket { Breed }
import ./hunt { Hunt }
import ./lantern { Finding, Review }
import ./outcome { Outcome, Shift, half_beat }
import ./playback { Stage }
import ./shelf { Shelf }

pub fn of_setting(setting: Setting) -> Text {
  "Timing {setting.percent()}%, strength {setting.strength}"
}

pub fn of_outcome(outcome: Outcome) -> Text {
  match outcome {
    :quiet => "Quiet"
    :shifted(0) => "In step"
    :shifted(shift) if shift == half_beat => "Half a beat off"
    :shifted(shift) if shift < 0 => "{-shift}% ahead"
    :shifted(shift) => "{shift}% behind"
  }
}

pub fn headline(stage: Stage) -> Text {
  match stage {
    :idle => "Chirp. Chirp. Chirp."
    :waiting => "Here it comes…"
    :recovering => "Listen…"
    :over(:quiet) => "Quiet, at last."
    :over(outcome) => of_outcome(outcome)
  }
}

pub fn detail(stage: Stage, breed: Breed) -> Text {
  match stage {
    :idle => "It keeps perfect time with the click. Pick a square on the chart to nudge it."
    :waiting => "Each trial starts in step with the click."
    :recovering => "Will it settle ahead of the click, or behind?"
    :over(:quiet) =>
      "That nudge exactly canceled its swing, and left the spring nothing to build on."
    :over(:shifted(shift)) => "It recovered, and {against_click(shift, breed)}."
  }
}

fn against_click(shift: Shift, breed: Breed) -> Text {
  if shift == 0 { return "chirps right on the click again" }
  if shift == half_beat { return "now chirps midway between the clicks" }
  ms = F64(shift.abs() * breed.beat_ms) / F64(ticks_per_beat)
  side = if shift < 0 { "before" } else { "after" }
  "now chirps {ms.to_fixed(0)} ms {side} each click"
}

pub fn of_hunt(hunt: Hunt) -> Text {
  best = hunt.best() else return if hunt.is_won() { "Hushed" } else { "Chirping" }
  "Best: {best.with_noun("nudge", "nudges")}"
}

pub fn tally(hunt: Hunt) -> Text {
  nudges = hunt.tried.size.with_noun("nudge", "nudges")
  match (hunt.has_used_lantern, hunt.has_peeked) {
    (false, false) => nudges
    (false, true) => "{nudges} and a peek"
    (true, false) => "{nudges} and the lantern"
    (true, true) => "{nudges}, the lantern and a peek"
  }
}

pub fn of_places(count: Int) -> Text { "{count.with_noun("place", "places")} left" }

pub fn of_finding(finding: Finding) -> Text {
  match finding {
    :possible => "It could be here."
    :too_near_edge => "No spot hides this near the edge."
    :ruled_out(miss, instead) => {
      expected = of_outcome(instead).lower_ascii()
      shown = of_outcome(:shifted(miss.shift)).lower_ascii()
      "Not here. {of_setting(miss.setting)} would have been {expected}, not {shown}."
    }
  }
}

pub fn of_review(review: Review) -> Text {
  match review {
    :pinned_down(nudges) =>
      "Your results had pinned it down after {nudges.with_noun("nudge", "nudges")}."
    :found_among(places) => "You found it with {of_places(places)}."
  }
}

pub fn advice(shelf: Shelf) -> Text {
  if shelf.still_chirping() is none {
    "All six are hushed, and the whole street can sleep. Wind one up to hide its spot again."
  } else if shelf.current().is_won() {
    "Every color meets at the quiet spot. Pick any square to hear it, or wind up for a new hunt."
  } else {
    hint(shelf.current().cricket.breed)
  }
}

table hint(breed: Breed) -> Str {
  :tin      => "Try a hard nudge first. Tin's arrows lean toward its spot, and the chart wraps from side to side."
  :copper   => "Copper hurries when its swing is small, so its arrows bend as they near the spot."
  :brass    => "Brass dawdles when its swing is small, so its colors curl the other way."
  :jade     => "Don't trust Jade's arrows. Look for where the color changes fastest."
  :garnet   => "Watch Garnet's tape. A nudge that nearly flattens the wave is a near miss."
  :midnight => "Midnight winds its colors tightest of all. Surround the place where they all meet."
}
