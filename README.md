# Hush the Clockwork Cricket

A toy cricket chirps in time with a metronome. Nudge it, and it recovers, a little ahead of the
click or behind it. Each result colors a chart of timing against strength, and the colors wheel
round one hidden square, where a nudge stops the chirping. The page synthesizes its own sound.

It's written in Stet, whose pages are experimental, and it has been tried only in Chromium.

    stet run --watch    # serves the page, and prints its address
    stet test           # needs Node 22.15 or later, and Chromium
    stet prove
    stet release        # writes the site to site/dist

## How to play

- Click a square to nudge the cricket. A finger aims with one tap and nudges with a second. The
  sliders work too, and so do the arrow keys and Enter on the chart.
- Listen for eight beats, or skip to the result. The square's color and its arrow both give the
  shift. The sound starts with your first nudge, unless you've muted it.
- There are six crickets, and each curls its colors more tightly than the last. Once one is hushed,
  its whole chart fills in, and **Wind it up** hides its spot somewhere else.
- **Peek inside** shows why it works, and makes the spot easy to find. That hunt then sets no best.

A square counts once, however often you try it. A trial still counts if you cut it short with
another nudge or another cricket, but not if you reload. Progress is saved in the browser, and its
tabs share it. A hidden tab pauses.

## The rules

Timing has 20 whole steps and strength has 12, and their types allow nothing else.

**Proved,** for every cricket and every setting:

- Exactly one setting silences the cricket. After that nudge its trial has no more chirps, and
  after any other it chirps again.
- Every trial is in the same settled rhythm until its nudge.
- Each shift that's given to the chart is the distance from the nearest click to the last simulated
  chirp of that square's trial.
- No two shifts get the same hue.
- Until the spot is found, the chart is given just the squares that were tried. No nudge counts
  twice, or after the win.
- Simulating and measuring a trial never panics.

**Only tested:**

- The page paints each square with its shift's color, and all 100 colors stay distinct on a screen.
- The rhythm has settled by a trial's last beat.
- The shifts are within 3% of a beat of this oscillator's exact solution, and they go once round the
  wheel on a ring about the spot.
- The tape, the dial, the words and the times that are sent to the speaker agree with the chart.
- The controls, saving, two tabs at once, and the fit on a phone.

The tests run the Web Audio code, but don't listen to what comes out of it.

## The code

It's all in site/src, with each file's tests and styles beside it.

| Part | Files |
|-|-|
| The simulation | beat, cricket, movement, trial, outcome |
| The game's rules | hunt, shelf, playback |
| Color, motion, sound and words, as plain functions | wheel, pose, score, words |
| State, time and the speaker | game, cues, speaker |
| Views | app, picker, scene, toy, works, tape, chart, controls, reading |

The page uses Stet's look, icons and tabs. It leaves out shortcuts, since its only keys belong to
the focused chart, and tooltips, since each square's SVG title is already both its tip and its name
for a screen reader.
