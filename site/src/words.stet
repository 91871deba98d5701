// How the page puts a nudge and its outcome into words.
import ./beat { Setting }
import ./outcome { Outcome, half_beat }

pub fn of_setting(setting: Setting) -> Text {
  "Timing {setting.percent()}%, strength {setting.strength}"
}

pub fn of_outcome(outcome: Outcome) -> Text {
  match outcome {
    :quiet => "Quiet"
    :shifted(0) => "In step"
    :shifted(shift) if shift == half_beat => "Half a beat off"
    :shifted(shift) if shift < 0 => "{-shift}% ahead"
    :shifted(shift) => "{shift}% behind"
  }
}
