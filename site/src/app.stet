import ./chart { Chart }
import ./controls { Controls }
import ./game
import ./reading { Reading }
import ./scene { Scene }
import ./tape { Tape }

view Page() {
  <main class="dark">
    <header>
      <hgroup>
        <h1>"Hush the Clockwork Cricket"</h1>
        <p>"It shrugs off every nudge but one. Follow the colors to find it."</p>
      </hgroup>
    </header>
    <section class="panel" aria-label="The cricket"><Scene/><Tape/></section>
    <section class="panel search" aria-label="The chart">
      <div class="row">
        <h2>"Where is the quiet spot?"</h2>
        <span id="count" class="end muted">
          {game.current.tried.size.with_noun("nudge", "nudges")}
        </span>
      </div>
      <Chart/>
      <Controls/>
    </section>
    <section class="panel" aria-label="The result"><Reading/></section>
  </main>
}
