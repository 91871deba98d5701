# Hush the Clockwork Cricket

A toy cricket chirps in time with a metronome. Nudge it, and it recovers, a little ahead of the
click or behind it. Each result colors a chart of timing against strength, and the colors wheel
round one hidden square, where a nudge stops the chirping. The page synthesizes its own sound.

It's written in Stet, whose pages are experimental, and it has been tried only in Chromium.

    stet run --watch    # serves the page, and prints its address
    stet test --scripts # needs Node 22.15 or later, and Chromium
    stet prove
    stet release        # writes the site to site/dist

## Limits

- **A trial doesn't wait for a slow speaker.** If the audio isn't running by the first frame, the
  beats that it misses are dropped, and the picture goes on.
- **The picture doesn't allow for Bluetooth,** or any other device's delay. The rhythm is right, but
  the sound comes after the picture.
- **The chart is 20 by 12, false corners and all.** The colors of Jade, Garnet and Midnight curl so
  tightly that four squares can seem to wheel round a corner that's a square away from the spot.
- **A move that couldn't be saved may be dropped.** A reload drops them all. Another tab's save
  drops a pick, a winding up and the hunt that followed it, and whether the lantern is lit. It drops
  nudges too if it has won that hunt, or has other spots.
- **A browser has no lock on its storage.** If two tabs save within a few milliseconds, one of the
  two moves can be lost.
- **One damaged hunt costs the whole save,** with all six bests.
- **A mute that can't be saved says nothing.** It holds in its own tab until a reload.
- **With the lantern out, a screen reader hears the aim only from the sliders.** The arrow keys on
  the chart announce nothing then.
- **The page must be at the top of its site.** In a folder, it's blank.
- **The chart may move at a peek or a win,** on some screens.

## How to play

- Click a square to nudge the cricket. A finger aims with one tap and nudges with a second. The
  sliders work too, and so do the arrow keys and Enter on the chart.
- Listen for eight beats, or as few as four with **Quick trials**, or skip to the result. The
  square's color and its arrow both give the shift.
- The page opens silent. The sound starts with your first nudge, or with **Turn sound on**.
- **Mute** silences every tab, and lasts through reloads until you turn the sound on. That starts
  the sound in just that tab, and the others start at their next nudge.
- There are six crickets, and each curls its colors more tightly than the last. Once one is hushed,
  its whole chart fills in, and **Wind it up** hides its spot somewhere else.
- **Peek inside** shows why it works, and makes the spot easy to find. That hunt then sets no best.
- **Light the lantern** makes each square glow where the spot could still be, going by your own
  results. That hunt sets no best either.

A square counts once, however often you try it. It counts from the moment that you pick it, even if
you cut its trial short or reload. Progress is saved in the browser, and its tabs share it, so
another tab shows a result without waiting for the trial. A hidden tab pauses.

If a move can't be saved, a notice says so, and the game goes on in that tab. Once there's room, its
next move saves the earlier ones too, after whatever other tabs have saved. A dismissed notice comes
again if any tab saves the game and then this one fails to.

Clearing the site's data begins a new game in every open tab, each time, with the spots hidden
afresh and the cricket closed up.

If the save can't be read, a new game begins, and a notice says so until it's dismissed or the page
is reloaded. A tab that's already open shows the same notice, but begins the new save from the hunts
that it has. The next save keeps the old text in the browser's storage as "shelf.unread", though the
page can't restore it.

At 860 px or less, with text of the usual size, the result sits right under the chart, and the
lantern, the count, the hint and the sliders come after it. So a phone of 390 by 800 shows the
cricket, the tape, the chart, the color wheel, the verdict and its button without scrolling, and one
of 390 by 664 shows them from one scroll position. Wherever the chart and the lantern's button both
show, so do the lantern's words.

With the browser's text at any size up to 24 px, on any screen from 320 px wide, no word is cut off
or leaves its tab or panel. Larger text gets the narrow layout sooner, at 1290 px for 24 px. Where a
screen is under 20 letters wide, the tabs take two rows and the rest is stacked, so it takes more
scrolling.

In a contrast theme, dark or light, the words, the tape's wave and the aim's outline take the
theme's colors. Words have a contrast of at least 4.5 to 1, and the wave and the outline 3 to 1. The
squares and the two pictures of the cricket keep their own colors.

## Quick trials

With **Quick trials** on, a win ends after four beats. A miss ends after the fewest whole beats,
four at least, whose last chirp has its square's shift. Four will do for four misses in five, and
for all of Tin's, and none takes more than seven. The tempo and the moment of the nudge are the
same. The verdict, the color, the count, the lantern's places and a win all come at the end, as the
square's ring fills and the tape's pen stops. After a miss the cricket and the click carry on, and
after a win the click stops.

- A square has the same result in either kind of trial. A quick one counts as one nudge, and its
  hunt can set a best.
- It's off at first. It's one choice for all six crickets, which the tabs share, and it lasts
  through reloads and winding up. It's saved apart from the game, so it outlasts a damaged save too.
- A trial takes its length when the nudge is made, even on a square that has been tried, and keeps
  it. Changing the choice never loses a nudge or a best, or upsets the rhythm.
- Skipping goes straight to the settled rhythm, in either kind of trial.
- The tape is always eight beats wide. A quick win leaves its pen at four, and a hushed cricket
  that's brought out later shows all eight.

## The lantern

There are 160 hiding places, at strengths 3 to 10. A miss on the chart rules a place out if, with
the spot there, the same nudge would have brought quiet, or a shift more than 10 points from the one
shown, the shorter way round the wheel. Every other place glows. A result reaches the lantern just
when it reaches that tab's chart.

- While it's lit, the page counts the places left. It explains the square under the mouse or the one
  that's aimed at, whichever moved last, and goes back to the aim when the mouse leaves the squares.
  A scroll doesn't count as a move, but the square under the mouse is the one that's there now.
  For a dark place it names the earliest miss that rules it out, in the order that they were picked.
- A screen reader is told the places left when they change. As the aim moves, it's told the square
  and its explanation. The mouse doesn't interrupt it.
- Each hunt remembers whether it's lit, and the tabs share that. Winding up starts with it out and
  unused, and so does a save from before there was a lantern.
- Lighting it during the winning trial is free, as a peek is. A won hunt has no glow and no lantern.
- Every won hunt says after how many nudges its misses had left just one place, or else how many
  places they left.
- It never upsets the rhythm, moves the chart, or changes a trial, a color or an earlier best.

## The rules

**Proved,** for every cricket and every square:

- Exactly one square silences the cricket. After that nudge it never chirps, however long you
  listen, and after any other it chirps again.
- Every trial is in the same settled rhythm until its nudge. The clockwork keeps that rhythm by
  itself, and chirps on each click.
- From the nudge on, a trial follows that cricket's own clockwork, in steps of 1% of its beat. It
  chirps each time that its swing passes the top, and at no other time.
- A trial's sounds are those chirps, a knock at the nudge, and a click on each beat until the
  cricket is hushed.
- A square's shift is the distance from the nearest click to the last chirp of eight beats, in
  either kind of trial. No two shifts get the same hue.
- The trial that's played for a square is the one that the chart measures. Its verdict is that
  square's result, and comes after eight beats, or four for a quick win. A quick miss takes four to
  eight whole beats. That it takes the fewest that will do is only tested.
- Whenever a miss's verdict shows, the last chirp that the tape is given has its square's shift.
  Drawing that chirp in the square's color is only tested.
- A quick trial has the same verdict and sounds as a full one, but for the clicks after a win.
- A hunt is won just when one of its nudges has brought quiet. Until then the chart has only the
  squares that were tried, and afterward all 240. No square counts twice, or after the win.
- A new nudge that's kept back until its trial ends leaves no trace in the chart, count or best.
- A cricket's best is its shortest win without a peek or the lantern, and no move makes it worse.
  Either is free once the winning nudge has been made. Putting the lantern out doesn't undo its use.
- Winding up moves the spot and starts a fresh hunt, but never throws away one that's under way.
- Nudging, peeking, winding up or using the lantern changes only that cricket's hunt. Lighting the
  lantern or putting it out changes no spot, nudge or best.
- When a tab's unsaved hunt is added to the saved one for the same spot, the result has the nudges
  of both and no others, unless the saved one is already won. An unsaved peek or lantern still costs
  the best. That the page does add them is only tested.
- The real spot always glows, and more misses never bring a place back.
- The lantern gives away no more than the chart does. For the same cricket, the same misses light
  the same places, wherever the spot is.
- The lantern calls a square too near the edge just at strengths 1, 2, 11 and 12. Any other dark
  square is really ruled out by the miss that's named, and what "would have been" is true. That
  every square which is ruled out goes dark, and that the miss is the earliest, are only tested.
- A won hunt says after how many misses the lantern first had one place left, or else how many
  places it still had.
- Simulating and measuring a trial never crashes.
- The page looks for a saved mute before it sends sounds to the speaker, and sends none if it finds
  one. Saving the mute, and stopping the sounds that were already sent, are only tested.

**Where the proofs stop.** Apart from Mute's, they cover the game's rules, and not the page that
uses them. So these are only tested: what's drawn and said, when a sound is really heard, that each
click reaches the right rule, that a peek is always noted, and that a trial gets the length that was
chosen. So is all saving, which means that no proof keeps a nudge or a best through a reload or a
second tab, or hides the spots afresh at a clearing.

The proofs also take the clockwork's equations as written. They don't say that a miss moves the
rhythm by the right amount, or that it has settled by the eighth beat, which repeats from then on.

**Only tested:**

- In all 230,400 trials, the rhythm has settled by the eighth beat, and each shift is within 3% of a
  beat of this oscillator's exact solution.
- Every miss chirps again within four beats. The next chirp after those is within 3 points of its
  shift, and from a beat and a half on they match it exactly. Every quick miss ends at the first
  whole beat that it may, which is the seventh at the latest.
- The lantern searches by a table, which has the true outcome of all 230,400 trials. Its
  places, its explanations and a won hunt's review of its misses match a plain version that runs
  each trial, in 48 hunts of up to 239 misses.
- The shifts go once round the wheel on a ring two squares out from every spot.
- The hints for Tin, Copper, Brass, Jade and Garnet are true of every spot.
- The page paints each square with its shift's color, and all 100 colors stay distinct on a screen.
- The dial, the words and the tape agree with the chart. So do the times that are sent to the
  speaker, in one trial of each breed. A quick trial's tape and ring end with its verdict.
- Changing Quick trials, in any tab, leaves the saved game, the rhythm and a trial's length alone.
- The sound itself. test/sound.mjs renders the built page's Web Audio in Chromium, and finds Tin's
  and Garnet's beats in the samples, within 1 ms of their times. It also checks pitch, clipping,
  muting and the final quiet. It steps the clocks itself, with audio buffers of up to 170 ms and
  frames of up to 200 ms. A frame of over 250 ms pauses the rhythm, as a hidden tab does.
- After the audio clock has stalled for up to 2 seconds, the sound trails the picture by at most
  half a second beyond its usual latency.
- Lighting the lantern after 239 misses drops no beat, though it's charged three times the time that
  it really took.
- Which tabs are heard. A plain model checks that for three tabs, through mutes, nudges, reloads,
  damaged saves and full storage. Muting never changes the saved game.
- No move replaces an unreadable save without the notice. The compiler checks that, Mute and Quick
  trials apart, all writes to storage go through one function. That it looks first is tested.
- The controls act on the cricket that's out, and each nudge is saved as it's made. A plain model
  checks that for all six crickets, in two tabs, through reloads, along with what glows, the
  review and each trial's length.
- The lantern's words, and what's put in a screen reader's live regions. The chart stays put under
  them, at eight widths from 320 to 1920 px. They're about the right square through random moves of
  the mouse and the aim, scrolls, peeks and changes of the window's size.
- What a tab shows is saved, unless it has said that it couldn't be, and no tab undoes another's
  save. Two tabs play at random for that, while the storage fills and empties.
- Spots are hidden at random. No game comes back after a clearing, and no hunt can set a best while
  its cricket is open or its lantern is lit, in two tabs that may miss the clearing.
- A phone shows what's listed above at each stage of a trial, for every cricket. At several widths
  up to 860 px, the chart stays put, nothing overlaps, and the page says all that a wide one does.
- The longest best fits every cricket's tab, in eleven windows from 320 to 1920 px wide.
- No word is split, leaves its tab or panel, or runs into another. test/large_text.mjs measures five
  screens with text of 16, 20 and 24 px, at 17 widths from 320 to 1920 px.
- The contrast of every word on those screens, and of the wave and the outline. test/contrast.mjs
  measures the pixels in Chromium's emulation of a dark theme and a light one, and not in Windows.

**Checked as it runs:** a save is refused, and a new game starts, unless it has one hunt for each
breed, every setting is a whole step on the chart, and no nudge is repeated or follows the win.

## The code

It's all in site/src, with each file's tests and styles beside it. The tests that play at random
are model, mute, saving, clearing and mouse. The scripts in test/ drive the built page in Chromium.

| Part | Files |
|-|-|
| The simulation | beat, cricket, movement, trial, outcome, forecast |
| The game's rules | hunt, shelf, playback, lantern |
| Color, motion, sound and words, as plain functions | wheel, pose, score, words |
| State, time and the speaker | game, pace, cues, speaker |
| Views | app, picker, scene, toy, works, tape, chart, controls, reading, lantern_bar |

The game and Quick trials are written through `storage.slot`, which keeps a damaged text and gives
the notice of a failed save. But each follows the other tabs for itself, since a slot stops doing
that once a save has failed.

The lantern's table is a constant in forecast. A fresh build says that it's slow to work out, and
takes about a second longer. It adds 8 KB to the download, and saves a long hunt some 14,000 trials.

The page uses Stet's look, icons and tabs. It leaves out shortcuts, since its only keys belong to
the focused chart, and tooltips, since each square's SVG title is already both its tip and its name
for a screen reader. The notice of a lost save isn't one of its toasts, since a toast that stayed
would cover the verdict and its button on a phone.
