// What makes one cricket differ from another.
import json { Json }
import ./beat { Setting, Timing, strengths, timings }

// How much faster a movement runs when it's nearly still, in percent. It's what curls the colors
// on the chart into a spiral.
pub type Twist = Int where -80 <= it <= 80

// `hz` is the pitch of a breed's chirp, which is a trill of several `pulses`.
pub table Breed | title: Str | beat_ms: Int | twist: Twist | hz: Int | pulses: Size {
  tin           | "Tin"      | 800          | 0            | 3100    | 3
  copper        | "Copper"   | 740          | 20           | 2700    | 4
  brass         | "Brass"    | 680          | -35          | 2400    | 3
  jade          | "Jade"     | 780          | 50           | 3500    | 5
  garnet        | "Garnet"   | 620          | -65          | 3800    | 2
  midnight      | "Midnight" | 700          | 80           | 2100    | 4
}

pub Breed is Json

// A spot keeps two rows clear above and below it, so that the colors have room to wheel.
const least_swing = 3
const most_swing = strengths - 2
pub const hiding_places = (most_swing - least_swing + 1) * timings

pub type Swing = Int where least_swing <= it <= most_swing
pub type Place = Int where 0 <= it < hiding_places
pub type Shuffle = Int where 0 < it < hiding_places

// The player can't see `swing`, which is the size of the settled swing in steps of strength, or
// `lever`, which is the point in the beat at which a nudge pushes straight along with that swing.
pub data Cricket is Json { breed: Breed, swing: Swing, lever: Timing }

// The nudge that exactly cancels the swing. The simulation never looks at this.
pub fn Cricket.quiet_spot(self) -> Setting {
  // Setting's ranges are guards, so this says that the spot is always on the chart.
  claim never panics

  Setting { timing: (@lever + timings / 2) % timings, strength: @swing }
}

pub fn hiding_at(breed: Breed, place: Place) -> Cricket {
  Cricket { breed, swing: least_swing + place / timings, lever: place % timings }
}

// The toy that a nudge would silence. There's none for a square that's too near the edge.
pub fn with_spot_at(breed: Breed, spot: Setting) -> Cricket? {
  claim (result is not none) == (3 <= spot.strength <= 10)
  claim every toy: Cricket {
    (result == toy) == (toy.breed == breed and toy.quiet_spot() == spot)
  }

  Cricket {
    breed,
    swing: try Swing.of(spot.strength),
    lever: (spot.timing + timings / 2) % timings,
  }
}

pub fn Cricket.place(self) -> Place {
  // So a loop over the breeds and the places meets every cricket.
  claim hiding_at(@breed, result) == self

  (@swing - least_swing) * timings + @lever
}

// The same toy, with its spot somewhere else.
pub fn Cricket.shuffled(self, shuffle: Shuffle) -> Cricket {
  claim result.breed == @breed and result.quiet_spot() != @quiet_spot()

  hiding_at(@breed, (@place() + shuffle) % hiding_places)
}
