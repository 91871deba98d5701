// What a nudge would do to any cricket, from a table that's worked out when the page is built. A
// long hunt gives the lantern thousands of trials to weigh, and running them would drop a beat.
import ./beat { Setting, strengths, ticks_per_beat, timings }
import ./cricket { Breed, Cricket, hiding_at, hiding_places }
import ./outcome { Outcome, shift_of }
import ./trial { outcome_of }

// A byte for each outcome keeps the download small. It's the ticks from a click to the next chirp.
const no_chirp = 255

// Every nudge at timing 0, by breed, then hiding place, then strength.
const on_the_click: List<u8> = List.filled_by(Breed.all.size * hiding_places * strengths, i => {
  row = i / strengths
  nudged = hiding_at(Breed.all[row / hiding_places], row % hiding_places)
  match outcome_of(nudged, Setting { timing: 0, strength: 1 + i % strengths }) {
    :quiet => u8(no_chirp)
    :shifted(shift) => u8(shift.floor_mod(ticks_per_beat))
  }
})

// Once the rhythm has settled, all that's left of a nudge's timing is how far it was from the
// lever.
pub fn look_up(cricket: Cricket, setting: Setting) -> Outcome {
  turned = Cricket { ..cricket, lever: (cricket.lever - setting.timing).floor_mod(timings) }
  row = Int(cricket.breed) * hiding_places + turned.place()
  chirp = on_the_click[row * strengths + setting.strength - 1]
  if chirp == no_chirp { :quiet } else { :shifted(shift_of(chirp)) }
}
