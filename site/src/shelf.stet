// All that's saved: a hunt for each breed, and which one is on the windowsill.
import json { Json }
import random
import ./beat { Setting }
import ./cricket { Breed, Cricket, Shuffle, hiding_places }
import ./hunt { Hunt }

pub type Shelf { chosen: Breed, pub readonly hunts: List<Hunt> }
  claim @hunts.size == Breed.all.size
  claim every i in 0..@hunts.size { Int(@hunts[i].cricket.breed) == i }

pub Shelf is Json

pub fn Shelf.new(seed: Int) -> Shelf {
  var rng = random.new(seed)
  var hunts = List<Hunt>()
  for breed in Breed.all {
    hunts.push(Hunt(cricket.hiding_at(breed, rng.below(hiding_places))))
  }

  Shelf { chosen: :tin, hunts }
}

pub fn Shelf.hunt_for(self, breed: Breed) -> Hunt { @hunts[Int(breed)] }

pub fn Shelf.current(self) -> Hunt { @hunt_for(@chosen) }

pub fn Shelf.choose(edit self, breed: Breed) { @chosen = breed }

pub fn Shelf.still_chirping(self) -> Breed? {
  @hunts.first_where(it => not it.is_won())?.cricket.breed
}

// Another tab may have wound the cricket up during the trial, and then the trial says nothing
// about it.
pub fn Shelf.note(edit self, nudged: Cricket, setting: Setting) {
  edit search = @hunts[Int(nudged.breed)]
  if search.cricket == nudged { search.note(setting) }
}

pub fn Shelf.wind_up(edit self, breed: Breed, shuffle: Shuffle) {
  @hunts[Int(breed)].wind_up(shuffle)
}

pub fn Shelf.peek(edit self, breed: Breed) { @hunts[Int(breed)].peek() }
