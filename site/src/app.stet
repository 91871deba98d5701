import icons { Icon }
import widgets/tabs
import ./chart { Chart }
import ./controls { Controls }
import ./cues
import ./game
import ./picker { Picker }
import ./reading { Reading }
import ./scene { Scene }
import ./speaker { Speaker, WebAudio }
import ./tape { Tape }
import ./words

with Speaker = WebAudio {}

view Page() {
  <main class="dark">
    <header>
      <hgroup>
        <h1>"Hush the Clockwork Cricket"</h1>
        <p>"It shrugs off every nudge but one. Follow the colors to find it."</p>
      </hgroup>
      <SoundButton/>
    </header>
    <Picker/>
    <tabs.Panel id="crickets" class="bench">
      <section class="panel" aria-label="The cricket"><Scene/><Tape/></section>
      <Search/>
      <section class="panel" aria-label="The result"><Reading/></section>
    </tabs.Panel>
  </main>
}

view SoundButton() {
  live label = if cues.is_on { "Mute" } else { "Turn sound on" }

  <button aria-label={@label} on.click={cues.toggle()}>
    <Icon name={if cues.is_on { icons.volume_2 } else { icons.volume_x }}/>
    <span class="wide-only">{@label}</span>
  </button>
}

view Search() {
  <section class="panel search" aria-label="The chart">
    <div class="heading" tabindex="-1">
      <div class="row">
        <h2>
          if game.current.is_won() { "You found it." } else { "Find the quiet spot" }
        </h2>
        <span id="count" class="end muted">
          {game.current.tried.size.with_noun("nudge", "nudges")}
        </span>
        if game.current.is_won() {
          <button class="small" on.click={game.wind_up()}>"Wind it up"</button>
        }
      </div>
      <p id="advice" class="muted">{words.advice(game.progress)}</p>
    </div>
    <Chart/>
    <Controls/>
  </section>
}
