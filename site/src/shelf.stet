// All that's saved: a hunt for each breed, and which one is on the windowsill.
import json { Json }
import random
import ./beat { Setting }
import ./cricket { Breed, Cricket, Shuffle, hiding_places }
import ./hunt { Hunt }

pub type Shelf { chosen: Breed, pub readonly hunts: List<Hunt> }
  claim @hunts.size == Breed.all.size
  claim every i in 0..@hunts.size { Int(@hunts[i].cricket.breed) == i }
  // Whatever changes one hunt leaves the other five alone, and no breed's best gets worse.
  claim every method {
    every breed: Breed {
      @hunt_for(breed) == (old self).hunt_for(breed) or changes_only(breed, old self, self)
    }
  }
  claim every method {
    every breed: Breed {
      if (old self).hunt_for(breed).best() is some(earlier) {
        @hunt_for(breed).best() is some(now) and now <= earlier
      }
    }
  }

pub Shelf is Json

// No other hunt differs from what it was, and the same cricket is on the windowsill.
spec fn changes_only(breed: Breed, was: Shelf, now: Shelf) -> Bool {
  now.chosen == was.chosen
    and every other: Breed { other == breed or now.hunt_for(other) == was.hunt_for(other) }
}

pub fn Shelf.new(seed: Int) -> Shelf {
  claim every search in result.hunts { search.is_fresh() and search.best() is none }

  var rng = random.new(seed)
  var hunts = List<Hunt>()
  for breed in Breed.all {
    hunts.push(Hunt(cricket.hiding_at(breed, rng.below(hiding_places))))
  }

  Shelf { chosen: :tin, hunts }
}

pub fn Shelf.hunt_for(self, breed: Breed) -> Hunt {
  claim result.cricket.breed == breed and @hunts.has(result)

  @hunts[Int(breed)]
}

pub fn Shelf.current(self) -> Hunt { @hunt_for(@chosen) }

pub fn Shelf.choose(edit self, breed: Breed) {
  claim @current() == @hunt_for(breed) and @hunts == old @hunts

  @chosen = breed
}

pub fn Shelf.still_chirping(self) -> Breed? {
  claim (result is none) == every search in @hunts { search.is_won() }
  claim if result is some(breed) { not @hunt_for(breed).is_won() }

  @hunts.first_where(it => not it.is_won())?.cricket.breed
}

// Another tab may just have wound the cricket up, and then the nudge says nothing about it.
pub fn Shelf.note(edit self, nudged: Cricket, setting: Setting) {
  spec was = (old self).hunt_for(nudged.breed)
  claim @hunt_for(nudged.breed) == if was.cricket == nudged { noted(was, setting) } else { was }
  claim changes_only(nudged.breed, old self, self)

  edit search = @hunts[Int(nudged.breed)]
  if search.cricket == nudged { search.note(setting) }
}

// The shelf as it looks while a new nudge's trial is still playing.
pub fn Shelf.without(self, nudged: Cricket, setting: Setting) -> Shelf {
  spec was = @hunt_for(nudged.breed)
  claim result.hunt_for(nudged.breed)
    == if was.cricket == nudged { was.without(setting) } else { was }
  claim changes_only(nudged.breed, self, result)

  hunts =
    @hunts.map(search => if search.cricket == nudged { search.without(setting) } else { search })
  Shelf { ..self, hunts }
}

pub fn Shelf.wind_up(edit self, breed: Breed, shuffle: Shuffle) {
  claim @hunt_for(breed) == wound_up((old self).hunt_for(breed), shuffle)
  claim changes_only(breed, old self, self)

  @hunts[Int(breed)].wind_up(shuffle)
}

pub fn Shelf.peek(edit self, breed: Breed) {
  claim @hunt_for(breed) == peeked((old self).hunt_for(breed))
  claim changes_only(breed, old self, self)

  @hunts[Int(breed)].peek()
}

pub fn Shelf.set_lantern(edit self, breed: Breed, is_lit: Bool) {
  claim @hunt_for(breed) == with_lantern((old self).hunt_for(breed), is_lit)
  claim changes_only(breed, old self, self)

  @hunts[Int(breed)].set_lantern(is_lit)
}

pub fn Shelf.catch_up_with(edit self, unsaved: Hunt) {
  spec breed = unsaved.cricket.breed
  claim @hunt_for(breed) == caught_up((old self).hunt_for(breed), unsaved)
  claim changes_only(breed, old self, self)

  @hunts[Int(unsaved.cricket.breed)].catch_up_with(unsaved)
}

// Saving a nudge as it's made gives away nothing: not its color, a win or a best.
pub proof fn a_new_nudge_is_kept_back(search: Hunt, setting: Setting) {
  require not search.tried.has(setting)

  claim noted(search, setting).without(setting) == search
}

// A claim can't call a method that edits, so these give it each of a hunt's changes as a value.
fn noted(take search: Hunt, setting: Setting) -> Hunt {
  search.note(setting)
  search
}

fn wound_up(take search: Hunt, shuffle: Shuffle) -> Hunt {
  search.wind_up(shuffle)
  search
}

fn peeked(take search: Hunt) -> Hunt {
  search.peek()
  search
}

fn with_lantern(take search: Hunt, is_lit: Bool) -> Hunt {
  search.set_lantern(is_lit)
  search
}

fn caught_up(take search: Hunt, unsaved: Hunt) -> Hunt {
  search.catch_up_with(unsaved)
  search
}
