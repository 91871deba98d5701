import icons { Icon }
import ./chart { Chart }
import ./controls { Controls }
import ./cues
import ./game
import ./reading { Reading }
import ./scene { Scene }
import ./speaker { Speaker, WebAudio }
import ./tape { Tape }

with Speaker = WebAudio {}

view Page() {
  <main class="dark">
    <header>
      <hgroup>
        <h1>"Hush the Clockwork Cricket"</h1>
        <p>"It shrugs off every nudge but one. Follow the colors to find it."</p>
      </hgroup>
      <SoundButton/>
    </header>
    <section class="panel" aria-label="The cricket"><Scene/><Tape/></section>
    <section class="panel search" aria-label="The chart">
      <div class="row">
        <h2>"Where is the quiet spot?"</h2>
        <span id="count" class="end muted">
          {game.current.tried.size.with_noun("nudge", "nudges")}
        </span>
      </div>
      <Chart/>
      <Controls/>
    </section>
    <section class="panel" aria-label="The result"><Reading/></section>
  </main>
}

view SoundButton() {
  live label = if cues.is_on { "Mute" } else { "Turn sound on" }

  <button aria-label={@label} on.click={cues.toggle()}>
    <Icon name={if cues.is_on { icons.volume_2 } else { icons.volume_x }}/>
    <span class="wide-only">{@label}</span>
  </button>
}
