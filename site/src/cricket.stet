// What makes one cricket differ from another.
import json { Json }
import ./beat { Setting, Timing, timings }

// How much faster a movement runs when it's nearly still, in percent. It's what curls the colors
// on the chart into a spiral.
pub type Twist = Int where -80 <= it <= 80

pub table Breed | title: Str | beat_ms: Int | twist: Twist {
  tin           | "Tin"      | 800          | 0
  copper        | "Copper"   | 740          | 20
  brass         | "Brass"    | 680          | -35
  jade          | "Jade"     | 780          | 50
  garnet        | "Garnet"   | 620          | -65
  midnight      | "Midnight" | 700          | 80
}

pub Breed is Json

pub type Swing = Int where 3 <= it <= 10

// The player can't see `swing`, which is the size of the settled swing in steps of strength, or
// `lever`, which is the point in the beat at which a nudge pushes straight along with that swing.
pub data Cricket is Json { breed: Breed, swing: Swing, lever: Timing }

// The nudge that exactly cancels the swing. The simulation never looks at this.
pub fn Cricket.quiet_spot(self) -> Setting {
  Setting { timing: (@lever + timings / 2) % timings, strength: @swing }
}
