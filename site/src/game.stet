// The state of the game, and what the player can do to it.
import ./beat { Setting }
import ./cricket { Cricket }
import ./hunt { Hunt }

pub var current = Hunt(Cricket { breed: :tin, swing: 6, lever: 2 })
pub var aim = Setting { timing: 5, strength: 9 }
pub live marks = @current.marks()

pub fn aim_at(setting: Setting) { @aim = setting }

pub fn nudge() { @current.note(@aim) }
