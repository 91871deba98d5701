// One search for one cricket's quiet spot.
import json { Json }
import ./beat { Setting, all_settings }
import ./cricket { Cricket, Shuffle }
import ./outcome { Outcome }
import ./trial { outcome_of }

// Only the settings are kept. Their outcomes are measured afresh, so they can't go stale.
pub type Hunt {
  pub readonly cricket: Cricket,
  pub readonly tried: List<Setting>,
  pub readonly has_peeked: Bool = false,
  earlier_best: Size? = none,
}
  // No nudge counts twice, and none counts after the one that brought quiet.
  // allow(slow-guard): The chart has only 240 squares.
  claim every later in 0..@tried.size {
    every earlier in 0..later {
      @tried[earlier] != @tried[later] and @tried[earlier] != @cricket.quiet_spot()
    }
  }

pub Hunt is Json

// A colored square of the chart.
pub data Mark { key setting: Setting, outcome: Outcome }

pub fn Hunt.new(cricket: Cricket) -> Hunt { Hunt { cricket, tried: [] } }

pub fn Hunt.is_won(self) -> Bool { @tried.has(@cricket.quiet_spot()) }

pub fn Hunt.note(edit self, setting: Setting) {
  spec counts = not (old self).is_won() and not old @tried.has(setting)
  claim if counts { @tried == old @tried + [setting] } else { @tried == old @tried }
  claim @cricket == old @cricket

  if @is_won() or @tried.has(setting) { return }
  @tried.push(setting)
}

pub fn Hunt.peek(edit self) {
  claim @best() == (old self).best()

  if not @is_won() { @has_peeked = true }
}

// The fewest nudges that this breed has been hushed in, without a peek.
pub fn Hunt.best(self) -> Size? {
  if not @is_won() or @has_peeked { return @earlier_best }
  min(@tried.size, @earlier_best else @tried.size)
}

pub fn Hunt.wind_up(edit self, shuffle: Shuffle) {
  claim @best() == (old self).best() and @cricket.breed == old @cricket.breed

  // A search that's under way is never thrown away.
  claim if not (old self).is_won() { identical(self, old self) }

  if not @is_won() { return }
  self = Hunt { cricket: @cricket.shuffled(shuffle), tried: [], earlier_best: @best() }
}

// The squares that have been tried, or the whole chart once the hunt is won.
pub fn Hunt.marks(self) -> List<Mark> {
  claim every mark in result { mark.outcome == outcome_of(@cricket, mark.setting) }
  claim if not @is_won() { result.map(mark => mark.setting) == @tried }

  shown = if @is_won() { all_settings() } else { @tried }
  shown.map(setting => Mark { setting, outcome: outcome_of(@cricket, setting) })
}
