// One search for one cricket's quiet spot.
import json { Json }
import ./beat { Setting, all_settings }
import ./cricket { Cricket, Shuffle }
import ./outcome { Outcome, Shift }
import ./trial { outcome_of }

// Only the settings are kept. Their outcomes are measured afresh, so they can't go stale.
pub type Hunt {
  pub readonly cricket: Cricket,
  pub readonly tried: List<Setting>,
  pub readonly has_peeked: Bool = false,
  pub readonly is_lit: Bool = false,
  pub readonly has_used_lantern: Bool = false,
  earlier_best: Size? = none,
}
  // No nudge counts twice, and none counts after the one that brought quiet.
  // allow(slow-guard): The chart has only 240 squares.
  claim every later in 0..@tried.size {
    every earlier in 0..later {
      @tried[earlier] != @tried[later] and @tried[earlier] != @cricket.quiet_spot()
    }
  }
  // A best is never lost or made worse, and nothing that follows a peek or the lantern improves it.
  claim every method {
    if (old self).best() is some(earlier) { @best() is some(now) and now <= earlier }
  }
  claim every method {
    if old @has_peeked or old @has_used_lantern { @best() == (old self).best() }
  }
  // Only winding up forgets that the lantern was used.
  claim every method {
    if old @has_used_lantern and @cricket == old @cricket { @has_used_lantern }
  }

pub Hunt is Json

// A colored square of the chart.
pub data Mark { key setting: Setting, outcome: Outcome }

// A nudge that was tried, and that the cricket recovered from.
pub data Miss { setting: Setting, shift: Shift }

pub fn Hunt.new(cricket: Cricket) -> Hunt {
  claim result.cricket == cricket and result.is_fresh() and result.best() is none

  Hunt { cricket, tried: [] }
}

pub spec fn Hunt.is_fresh(self) -> Bool {
  @tried.is_empty() and not @has_peeked and not @is_lit and not @has_used_lantern
}

pub fn Hunt.is_won(self) -> Bool {
  claim result == any setting in @tried { outcome_of(@cricket, setting) == :quiet }

  @tried.has(@cricket.quiet_spot())
}

pub fn Hunt.note(edit self, setting: Setting) {
  spec counts = not (old self).is_won() and not old @tried.has(setting)
  claim if counts { @tried == old @tried + [setting] } else { @tried == old @tried }
  claim identical(self, Hunt { ..old self, tried: @tried })

  if @is_won() or @tried.has(setting) { return }
  @tried.push(setting)
}

// The hunt as it looks while a new nudge's trial is still playing. If another nudge has won it,
// there's nothing left to give away.
pub fn Hunt.without(self, setting: Setting) -> Hunt {
  spec is_all_shown = @is_won() and setting != @cricket.quiet_spot()
  claim result.tried == if is_all_shown { @tried } else { @tried.filter(it => it != setting) }
  claim identical(result, Hunt { ..self, tried: result.tried })

  if @is_won() and setting != @cricket.quiet_spot() { return self }
  Hunt { ..self, tried: @tried.filter(it => it != setting) }
}

pub fn Hunt.peek(edit self) {
  claim @best() == (old self).best()

  // A peek after the win is free.
  claim @has_peeked == (old @has_peeked or not @is_won())
  claim identical(self, Hunt { ..old self, has_peeked: @has_peeked })

  if not @is_won() { @has_peeked = true }
}

pub fn Hunt.set_lantern(edit self, is_lit: Bool) {
  claim @is_lit == is_lit and @best() == (old self).best()

  // The winning nudge is saved as it's made, so lighting the lantern during its trial is free.
  claim @has_used_lantern == (old @has_used_lantern or (is_lit and not @is_won()))
  claim identical(self, Hunt { ..old self, is_lit, has_used_lantern: @has_used_lantern })

  @is_lit = is_lit
  if is_lit and not @is_won() { @has_used_lantern = true }
}

// Takes in what a tab did in this hunt while it couldn't save. That comes after what was saved, so
// none of it counts if the saved hunt is won.
pub fn Hunt.catch_up_with(edit self, unsaved: Hunt) {
  spec counts = unsaved.cricket == old @cricket and not (old self).is_won()
  claim if not counts { identical(self, old self) }
  claim @cricket == old @cricket
  claim every setting: Setting {
    @tried.has(setting) == (old @tried.has(setting) or (counts and unsaved.tried.has(setting)))
  }

  // A peek or the lantern costs the best, even if it wasn't saved.
  claim @has_peeked == (old @has_peeked or (counts and unsaved.has_peeked))
  claim @has_used_lantern == (old @has_used_lantern or (counts and unsaved.has_used_lantern))
  claim if unsaved.has_peeked or unsaved.has_used_lantern { @best() == (old self).best() }

  if unsaved.cricket != @cricket or @is_won() { return }
  if unsaved.has_peeked { @has_peeked = true }
  if unsaved.has_used_lantern { @has_used_lantern = true }
  @tried += unsaved.tried.filter(setting => not @tried.has(setting))
}

// The fewest nudges that this breed has been hushed in, without a peek or the lantern.
pub fn Hunt.best(self) -> Size? {
  spec is_unaided = not @has_peeked and not @has_used_lantern
  spec this_hunt = if @is_won() and is_unaided { [@tried.size] } else { [] }
  spec scores = this_hunt + if @earlier_best is some(earlier) { [earlier] } else { [] }
  claim (result is none) == scores.is_empty()
  claim if result is some(best) {
    scores.has(best) and every score in scores { best <= score }
  }

  if not @is_won() or @has_peeked or @has_used_lantern { return @earlier_best }
  min(@tried.size, @earlier_best else @tried.size)
}

pub fn Hunt.wind_up(edit self, shuffle: Shuffle) {
  claim @best() == (old self).best() and @cricket.breed == old @cricket.breed

  claim if (old self).is_won() {
    @is_fresh() and @cricket.quiet_spot() != old @cricket.quiet_spot()
  }

  // A search that's under way is never thrown away.
  claim if not (old self).is_won() { identical(self, old self) }

  if not @is_won() { return }
  self = Hunt { cricket: @cricket.shuffled(shuffle), tried: [], earlier_best: @best() }
}

// The squares that have been tried, or the whole chart once the hunt is won.
pub fn Hunt.marks(self) -> List<Mark> {
  claim every mark in result { mark.outcome == outcome_of(@cricket, mark.setting) }
  claim if not @is_won() { result.map(mark => mark.setting) == @tried }
  claim if @is_won() {
    result.size == 240 and every setting: Setting {
      any mark in result { mark.setting == setting }
    }
  }

  shown = if @is_won() { all_settings() } else { @tried }
  shown.map(setting => Mark { setting, outcome: outcome_of(@cricket, setting) })
}

// In the order that they were tried.
pub fn Hunt.misses(self) -> List<Miss> {
  claim every miss in result { outcome_of(@cricket, miss.setting) == :shifted(miss.shift) }
  claim result.map(miss => miss.setting) == @tried.filter(it => it != @cricket.quiet_spot())

  var misses = List<Miss>()
  for setting in @tried {
    if outcome_of(@cricket, setting) is :shifted(shift) { misses.push(Miss { setting, shift }) }
  }

  misses
}
