// The windowsill at night, with the mallet, the cricket and the metronome.
import ./pose
import ./timeline
import ./toy { Toy }

const rooftops = "M0 262V196l34 -26l34 26v14h22v-26h10v-14h9v14h48v34h40v-20l36 -28l36 28v22h44v-36l28 -22l28 22v22h18v-54l20 -44l20 44v26h24v-14h9v14h50V262Z"

pub view Scene() {
  live is_hushed = timeline.stage == :over(:quiet)
  live breed = timeline.playing.cricket.breed
  live doing = if @is_hushed { "asleep" } else { "chirping" }

  <svg
    id="scene"
    class="drawing metal-{@breed.name}"
    class.hushed={@is_hushed}
    viewBox="0 0 510 300"
    role="img"
    aria-label="The {@breed.name} cricket, {@doing} on a windowsill"
  >
    <Paints/>
    <Night/>
    <rect class="sill" y="256" width="510" height="44"/>
    <rect class="ledge" y="290" width="510" height="10"/>
    <Mallet angle={pose.of_mallet(timeline.playing, timeline.tick)}/>
    <Metronome angle={pose.of_metronome(timeline.playing, timeline.tick)}/>
    <g transform="translate(226 274)">
      <Toy pose={pose.of_cricket(timeline.playing, timeline.tick)} is_asleep={@is_hushed}/>
    </g>
    if @is_hushed { <Fireflies/> }
  </svg>
}

view Paints() {
  <defs>
    <linearGradient id="sky" x2="0" y2="1">
      <stop stop-color="#131b42"/>
      <stop offset="0.85" stop-color="#4a437f"/>
    </linearGradient>
    <linearGradient id="metal" x2="0" y2="1">
      <stop class="gleam"/>
      <stop class="plain-metal" offset="0.4"/>
      <stop class="shade" offset="1"/>
    </linearGradient>
    <radialGradient id="glow">
      <stop stop-color="#fff3c4" stop-opacity="0.55"/>
      <stop offset="1" stop-color="#fff3c4" stop-opacity="0"/>
    </radialGradient>
  </defs>
}

view Night() {
  <rect width="510" height="300" fill="url(#sky)"/>
  <rect class="dusk" width="510" height="300"/>

  // Squares and remainders scatter the stars, the same way every time.
  for n in 1..60 {
    <circle class="star" cx={n * n * 37 % 509} cy={n * 53 % 173} r={0.5 + F64(n % 3) * 0.35}/>
  }
  <circle cx="446" cy="80" r="62" fill="url(#glow)"/>
  <circle class="moon" cx="446" cy="80" r="24"/>
  <path class="craters" d="M438 72h0M455 84h0M441 90h0"/>
  <path class="rooftops" d={rooftops}/>
  for (x, y) in [(16, 206), (44, 206), (30, 232), (356, 232), (403, 162), (488, 192)] key x {
    <rect class="window" x={x} y={y} width="8" height="12" rx="1"/>
  }
}

view Mallet(angle: F64) {
  <g transform="translate(92 -6) rotate({angle})">
    <path class="rod" d="M0 0V206"/>
    <rect class="felt" x="-18" y="207" width="36" height="22" rx="9"/>
    <rect class="weight" x="-8" y="205" width="16" height="26" rx="3"/>
  </g>
}

view Metronome(angle: F64) {
  <g transform="translate(444 276)">
    <ellipse fill="#0006" rx="44" ry="6"/>
    <path class="case" d="M-34 0L-12 -98H12L34 0Z"/>
    <path class="scale" d="M-20 -22L-6 -90H6L20 -22Z"/>
    <g transform="translate(0 -22) rotate({angle})">
      <path class="rod" d="M0 0V-86"/>
      <path class="weight" d="M-7 -68H7L5 -56H-5Z"/>
    </g>
    <circle class="weight" cy="-22" r="4"/>
  </g>
}

view Fireflies() {
  for n in 1..=14 {
    <g class="firefly" style.animation-delay="{n * 370}ms">
      <g transform="translate({20 + n * 197 % 470} {50 + n * n * 29 % 180})">
        <circle r="10" fill="url(#glow)"/>
        <circle r="1.8" fill="#f4ffb0"/>
      </g>
    </g>
  }
}
