import icons { Icon }
import widgets/tabs
import ./chart { Chart }
import ./controls { Controls }
import ./cues
import ./game
import ./lantern_bar { LanternBar }
import ./picker { Picker }
import ./pointing
import ./reading { Reading }
import ./saving
import ./scene { Scene }
import ./speaker { Speaker, WebAudio }
import ./tape { Tape }
import ./words
import ./works { Works }

with Speaker = WebAudio {}

// Nothing can play a sound without going by the check of Mute.
claim never uses Speaker.play except [cues.send]

// Apart from Mute and Quick trials, which have keys of their own, every write goes by the function
// that first checks for an unreadable save.
claim never uses Storage.set except [saving.change_shelf, cues.mute, cues.turn_on, saving.set_quick]

// When a focused button goes, the nearest element round it with a tabindex takes the focus, so the
// keyboard and a screen reader keep their place. The Tab key passes over a tabindex of -1.
view Page() {
  // The tabindex lets this take the focus from "Dismiss" as it goes.
  <main class="dark" tabindex="-1" on.pointermove={pointing.move_on_page(event)}>
    <header>
      <hgroup>
        <h1>"Hush the Clockwork Cricket"</h1>
        <p>"It shrugs off every nudge but one. Follow the colors to find it."</p>
      </hgroup>
      <SoundButtons/>
    </header>
    if saving.is_unreadable_notice_shown { <UnreadableNotice/> }
    <Picker/>
    <tabs.Panel id="crickets" class="bench">
      <Windowsill/>
      <Search/>
      <section class="panel result" aria-label="The result"><Reading/></section>
    </tabs.Panel>
    <footer class="muted">
      "Living clocks have quiet spots too. Around 1970, Arthur Winfree stopped the daily rhythm "
      "of fruit flies with one dim pulse of light, of just the right length at just the right hour."
    </footer>
  </main>
}

view SoundButtons() {
  // This button goes when it's pressed, so the other takes the focus.
  fn mute_in_advance() {
    cues.mute()
    Window.focus("sound")
  }

  <div class="sound">
    if cues.is_ready { <button on.click={mute_in_advance()}>"Mute"</button> }
    <button id="sound" on.click={if cues.is_on { cues.mute() } else { cues.turn_on() }}>
      <Icon name={if cues.is_on { icons.volume_2 } else { icons.volume_x }}/>
      if cues.is_on { "Mute" } else { "Turn sound on" }
    </button>
  </div>
}

view UnreadableNotice() {
  <div id="unreadable" class="alert warning" on.mount={Window.scroll_into_view("unreadable")}>
    <p role="alert">"Your saved game couldn't be read, so a new one has begun."</p>
    <button class="small" on.click={saving.dismiss_unreadable_notice()}>"Dismiss"</button>
  </div>
}

view Windowsill() {
  <section class="panel windowsill" aria-label="The cricket">
    if game.is_peeking { <Works/> } else { <Scene/> }
    <Tape/>
    <div class="peek row">
      if not game.current.is_won() and not game.current.has_peeked {
        <small>"A hunt with a peek sets no best."</small>
      }
      <button class="small" on.click={game.toggle_peek()}>
        if game.is_peeking { "Close it up" } else { "Peek inside" }
      </button>
    </div>
  </section>
}

view Search() {
  <section class="panel search" aria-label="The chart">
    // The tabindex lets this take the focus from "Wind it up" as it goes.
    <div class="heading" tabindex="-1">
      <div class="row">
        <h2>
          if game.current.is_won() { "You found it." } else { "Find the quiet spot" }
        </h2>
        <span id="count" class="end muted">{words.tally(game.current)}</span>
        if game.current.is_won() {
          <button class="small" on.click={game.wind_up()}>"Wind it up"</button>
        }
      </div>
      <p id="advice" class="muted">{words.advice(game.progress)}</p>
    </div>
    <Chart/>
    <LanternBar/>
    <Controls/>
  </section>
}
