// Mute and "Turn sound on", in one tab and in several.
import random
import test_tabs { BrowserTab, open_tab, wait }
import ./player { Earplugs, is_heard, start_nudge, text_of }
import ./setup { open_game }
import ./speaker { Speaker }

with test_tabs, Speaker = Earplugs {}

test "the page is silent until it's asked, and a nudge doesn't unmute it" {
  tab = open_game()
  wait(2s)
  expect Speaker.play.calls.is_empty()
  tab.click("Turn sound on")
  wait(1s)
  played = Speaker.play.calls.size
  expect played > 0
  canceled = Speaker.cancel.calls.size
  tab.click("Mute")
  expect Speaker.cancel.calls.size == canceled + 1
  start_nudge(tab, 7, 6)
  wait(2s)
  expect Speaker.play.calls.size == played
}

test "a newcomer can mute before anything has sounded" {
  tab = open_tab("/")
  wait(1s)
  tab.click("Mute")
  start_nudge(tab, 7, 6)
  wait(7s)
  expect Speaker.play.calls.is_empty() and text_of(tab, "#count") == "1 nudge"
}

test "Mute lasts through a reload, and holds in a new tab" {
  tab = open_game()
  start_nudge(tab, 7, 6)
  expect is_heard()
  tab.click("Mute")
  played = Speaker.play.calls.size
  tab.reload()
  start_nudge(tab, 11, 6)
  wait(7s)
  expect text_of(tab, "#verdict") == "23% behind" and text_of(tab, "#count") == "2 nudges"
  start_nudge(open_tab("/"), 3, 1)
  wait(2s)
  expect Speaker.play.calls.size == played
}

test "another tab's Mute silences a trial, and its sound is back only with the next nudge" {
  (first, second) = (open_game(), open_tab("/"))
  start_nudge(first, 7, 6)
  expect is_heard()
  canceled = Speaker.cancel.calls.size
  second.click("Mute")
  played = Speaker.play.calls.size
  wait(7s)
  expect Speaker.cancel.calls.size > canceled and Speaker.play.calls.size == played
  expect text_of(first, "#verdict") == "13% behind"
  second.click("Turn sound on")
  expect is_heard()
  second.close()
  expect not is_heard()
  start_nudge(first, 11, 6)
  expect is_heard()
}

test "Mute works in its own tab when nothing can be saved" {
  tab = open_game()
  tab.set_storage_full(true)
  start_nudge(tab, 7, 6)
  expect is_heard()
  tab.click("Mute")
  start_nudge(tab, 11, 6)
  expect not is_heard()
}

test "a tab that wasn't told of another's Mute falls silent all the same" {
  tab = open_game()
  start_nudge(tab, 7, 6)
  expect is_heard()
  tab.store(:local, "muted", "yes", is_heard: false)
  expect not is_heard() and not tab.is_visible("Mute")
}

test "a hidden tab stays silent if it was muted and unmuted meanwhile" {
  (first, second) = (open_game(), open_tab("/"))
  start_nudge(first, 7, 6)
  first.hide()
  second.click("Mute")
  second.click("Turn sound on")
  second.close()
  first.show()
  expect not is_heard()
}

test "a frozen tab stays silent if it was muted and unmuted meanwhile" {
  (frozen, elsewhere) = (open_game(), open_tab("/", browser: "other"))
  start_nudge(frozen, 7, 6)
  elsewhere.click("Mute")
  elsewhere.click("Turn sound on")
  elsewhere.hide()

  // It wakes to find what another tab's two presses have left in storage.
  for key in elsewhere.stored_keys(:local) {
    frozen.store(:local, key, elsewhere.stored(:local, key), is_heard: false)
  }

  expect not is_heard()
  start_nudge(frozen, 11, 6)
  expect is_heard()
}

// The last test mutes and unmutes three tabs at random, beside a plain model of which may be heard.
type Step = mute | turn_on | nudge | reload | damage_save | fill_or_free_storage

// A tab is muted alone if its Mute couldn't be saved.
data Listener { is_sounding: Bool = false, is_muted_alone: Bool = false }

data Model { listeners: List<Listener>, is_all_muted: Bool = false, is_full: Bool = false }

fn Model.is_muted(self, at: Size) -> Bool { @is_all_muted or @listeners[at].is_muted_alone }

fn Model.take_step(edit self, tabs: [BrowserTab], at: Size, step: Step) {
  tab = tabs[at]
  match step {
    :mute => if not @is_muted(at) {
      tab.click("Mute")
      if @is_full {
        @listeners[at] = Listener { is_muted_alone: true }
      } else {
        @is_all_muted = true
        @listeners.fill(Listener {})
      }
    }
    :turn_on => if not @listeners[at].is_sounding {
      tab.click("Turn sound on")
      @is_all_muted = false
      @listeners[at] = Listener { is_sounding: true }
    }
    :nudge => {
      // No spot is this soft, so there's always something to hear.
      start_nudge(tab, 0, 1)
      @listeners[at].is_sounding = not @is_muted(at)
    }
    :reload | :damage_save => {
      if step == :damage_save and not @is_full { tab.store(:local, "shelf", "damaged") }
      tab.reload()
      @listeners[at] = Listener {}
    }
    :fill_or_free_storage => {
      @is_full = not @is_full
      for other in tabs { other.set_storage_full(@is_full) }
    }
  }
}

test "a tab is heard just when its player has asked for sound and hasn't muted since" {
  set_time_limit(120s)
  var rng = random.new(each(0..4))
  tabs = [open_game(), open_tab("/"), open_tab("/")]
  for tab in tabs {
    tab.set_frame_rate(4)
    tab.hide()
  }

  var model = Model { listeners: List.filled(tabs.size, Listener {}) }
  for _ in 0..40 {
    (at, step) = (rng.below(tabs.size), Step.all[rng.below(Step.all.size)])
    shelf = tabs[at].stored(:local, "shelf")
    tabs[at].show()
    model.take_step(tabs, at, step)
    wait(20ms)
    tabs[at].hide()
    if step is :mute | :turn_on { expect tabs[at].stored(:local, "shelf") == shelf }

    // A hidden tab pauses, so each can be listened to by itself.
    for i, tab in tabs {
      tab.show()
      expect is_heard() == model.listeners[i].is_sounding
      expect tab.is_visible("Mute") == not model.is_muted(i)
      expect tab.is_visible("Turn sound on") == not model.listeners[i].is_sounding
      tab.hide()
    }
  }
}
