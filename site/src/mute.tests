// Mutes and unmutes three tabs at random, beside a plain model of which ones may be heard.
import random
import test_tabs { BrowserTab, open_tab, wait }
import ./player { Earplugs, is_heard, start_nudge }
import ./setup { open_game }
import ./speaker { Speaker }

with test_tabs, Speaker = Earplugs {}

type Step = mute | turn_on | nudge | reload | damage_save | fill_or_free_storage

// A tab is muted alone if its Mute couldn't be saved.
data Listener { is_sounding: Bool = false, is_muted_alone: Bool = false }

data Model { listeners: List<Listener>, is_all_muted: Bool = false, is_full: Bool = false }

fn Model.is_muted(self, at: Size) -> Bool { @is_all_muted or @listeners[at].is_muted_alone }

fn Model.take_step(edit self, tabs: [BrowserTab], at: Size, step: Step) {
  tab = tabs[at]
  match step {
    :mute => if not @is_muted(at) {
      tab.click("Mute")
      if @is_full {
        @listeners[at] = Listener { is_muted_alone: true }
      } else {
        @is_all_muted = true
        @listeners.fill(Listener {})
      }
    }
    :turn_on => if not @listeners[at].is_sounding {
      tab.click("Turn sound on")
      @is_all_muted = false
      @listeners[at] = Listener { is_sounding: true }
    }
    :nudge => {
      // No spot is this soft, so there's always something to hear.
      start_nudge(tab, 0, 1)
      @listeners[at].is_sounding = not @is_muted(at)
    }
    :reload | :damage_save => {
      if step == :damage_save and not @is_full { tab.store(:local, "shelf", "damaged") }
      tab.reload()
      @listeners[at] = Listener {}
    }
    :fill_or_free_storage => {
      @is_full = not @is_full
      for other in tabs { other.set_storage_full(@is_full) }
    }
  }
}

test "a tab is heard just when its player has asked for sound and hasn't muted since" {
  set_time_limit(120s)
  var rng = random.new(each(0..4))
  tabs = [open_game(), open_tab("/"), open_tab("/")]
  for tab in tabs {
    tab.set_frame_rate(4)
    tab.hide()
  }

  var model = Model { listeners: List.filled(tabs.size, Listener {}) }
  for _ in 0..40 {
    (at, step) = (rng.below(tabs.size), Step.all[rng.below(Step.all.size)])
    shelf = tabs[at].stored(:local, "shelf")
    tabs[at].show()
    model.take_step(tabs, at, step)
    wait(20ms)
    tabs[at].hide()
    if step is :mute | :turn_on { expect tabs[at].stored(:local, "shelf") == shelf }

    // A hidden tab pauses, so each can be listened to by itself.
    for i, tab in tabs {
      tab.show()
      expect is_heard() == model.listeners[i].is_sounding
      expect tab.is_visible("Mute") == not model.is_muted(i)
      expect tab.is_visible("Turn sound on") == not model.listeners[i].is_sounding
      tab.hide()
    }
  }
}
