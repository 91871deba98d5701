# Hush the Clockwork Cricket

This page is a game that you play by ear and by eye. A toy cricket chirps in time with a
metronome's click. Nudge it, and it recovers a little ahead of the click or behind it, which is its
*shift*. Each shift colors a square on a chart of the nudge's timing against its strength. The
colors wheel round one hidden square, the *spot*, where a nudge stops the chirping. There are six
crickets to hush, and the page synthesizes all their sounds.

## Start it and play

The page is written in Stet, and needs Node 22.15 or later. Run this in the project's folder, and
open the address that it prints.

    stet run --watch

The spots are hidden at random, but a first visit goes like this wherever they are.

1. The page opens silent, with the first cricket, Tin, on the windowsill.
2. Click the square at timing 30%, strength 1, in the bottom row. The sound starts, and a tape draws
   the chirps. After eight beats this *trial* ends, the square gets a color and an arrow, and the
   count says "1 nudge". The verdict gives the shift, which is 6% of a beat at most.
3. Click 30%, strength 12, in the top row, and press **Skip to the result**. The count says
   "2 nudges". The new arrow leans toward the spot, on a chart that wraps from side to side. It
   points straight down if the spot is in that column, and straight up if it's half a beat away.
4. Press **Light the lantern**. The squares where the spot could still be begin to glow.
5. Click a glowing square, and wait for its result. Each miss leaves fewer of them, so go on until
   the page says "Quiet, at last." The whole chart fills in, and Tin's card says "Hushed".
6. Press **Wind it up** to hide the spot somewhere else, and begin a new *hunt*. Win that one with
   no help, and Tin's card keeps your number of nudges as its *best*.

Pick another cricket by its card, in the row at the top. Each curls its colors more tightly than the
last. **Peek inside** shows why the toy works, and makes the spot easy to find. A hunt with a peek
or the lantern sets no best. **Quick trials** gives a result in as few as four beats, and **Mute**
silences the page.

A finger aims with one tap and nudges with a second. The sliders work too, and so do the arrow keys
and Enter on the chart. The game is saved in the browser, and shared by its *tabs*. In this file,
that word never means a cricket's card.

## What is proved

These hold for every cricket and every square.

- Exactly one square silences the cricket. After that nudge it never chirps, however long you
  listen, and after any other it chirps again.
- Every trial is in the same settled rhythm until its nudge. The clockwork keeps that rhythm by
  itself, and chirps on each click.
- From the nudge on, a trial follows that cricket's own clockwork, in steps of 1% of its beat. It
  chirps just when its swing passes the top. Simulating and measuring it never crashes.
- A trial's sounds are those chirps, a knock at the nudge, and a click on each beat until the
  cricket is hushed.
- A square's shift is the distance from the nearest click to the last chirp of eight beats. No two
  shifts get the same hue.
- The trial that's played for a square is the one that the chart measures, and has its verdict.
  When a miss's verdict comes, the last chirp that the tape is given has that shift.
- A full trial takes eight beats, and a quick win four. A quick miss takes the fewest whole beats,
  four at least, whose last chirp follows the nudge and has its square's shift.
- A quick trial has the same verdict and sounds as a full one, but for the clicks after a win.
- A hunt is won just when one of its nudges has brought quiet. Until then the chart has only the
  squares that were tried, and afterward all 240. No square counts twice, or after the win.
- A new nudge that's kept back until its trial ends leaves no trace in the chart, count or best.
- A cricket's best is its shortest win without a peek or the lantern, and no move makes it worse.
  Either is free once the winning nudge has been made. Putting the lantern out doesn't undo its use.
- Winding up moves the spot and starts a fresh hunt, but never throws away one that's under way.
- Nudging, peeking, winding up or using the lantern changes only that cricket's hunt. The lantern
  changes no spot, nudge or earlier best.
- When an unsaved hunt is added to the saved one for the same spot, the result has the nudges of
  both and no others, and an unsaved peek or lantern still costs the best. A saved hunt that's
  already won stays as it is.
- The real spot always glows, and more misses never bring a place back. For the same cricket, the
  same misses light the same places wherever the spot is, so the lantern gives away no more than the
  chart does.
- The lantern calls a square too near the edge just at strengths 1, 2, 11 and 12. Any other dark
  square is really ruled out by the miss that's named, and what "would have been" is true.
- A won hunt says after how many misses the lantern first had one place left, or else how many
  places it still had.
- The page looks for a saved mute before it sends sounds to the speaker, and sends none if it finds
  one.

The compiler also checks that all writes to storage go through one function, apart from those of
Mute and Quick trials.

## What is only tested

The proofs take the clockwork's equations as written. Apart from Mute's, they cover the game's
rules, and not the page that uses them. So the following rests on tests.

- **The clockwork.** In all 230,400 trials, the rhythm has settled by the eighth beat, which repeats
  from then on, and each shift is within 3% of a beat of the oscillator's exact solution. Every miss
  chirps again within four beats. The next chirp after those is within 3 points of its shift, and
  from a beat and a half on they match it exactly. No quick miss takes more than seven beats.
- **The colors and the hints.** The shifts go once round the wheel on a ring two squares out from
  every spot, and all 100 colors stay distinct on a screen. The first five crickets' hints are true
  of every spot, and so are the results in the example above.
- **The lantern's search.** Every square that's ruled out goes dark, and the miss that's named is
  the earliest, as in a plain version that runs each trial.
- **The controls.** Each click reaches the right rule, a peek is always noted, and a trial gets the
  length that was chosen. A plain model checks that in two tabs.
- **What's drawn and said.** The squares, the color wheel, the tape and the words agree with each
  trial, the lantern explains the right square, and the keyboard keeps its place.
- **The sound.** Tin's and Garnet's beats are within 1 ms of their times, with audio buffers of up
  to 170 ms and frames of up to 200 ms. Nothing clips, and lighting the lantern after 239 misses
  drops no beat. A plain model checks which of three tabs are heard.
- **All saving,** including that of a mute. No proof keeps a nudge or a best through a reload, or
  says that the page does add an unsaved hunt, or hides the spots afresh. Two tabs play at random
  while the storage fills, empties and is cleared, and every move is tried on a damaged save.
- **The layout and the contrast.** These are measured from 320 to 1920 px wide, with text of 16, 20
  and 24 px, and in Chromium's emulation of a dark and a light contrast theme.

## The finer rules

### Trials

- A square counts from the moment that you pick it, even if you cut its trial short or reload.
  Another tab shows the result without waiting for the trial.
- The verdict, the color, the count, the lantern's places and a win all come at the trial's end, as
  the square's ring fills and the tape's pen stops.
- Skipping goes straight to the settled rhythm. A hidden tab pauses, and so does the rhythm in a
  frame of over 250 ms.
- Quick trials is off at first, and is one choice for all six crickets, which winding up leaves
  alone. A quick trial counts as one nudge, and its hunt can set a best. Four beats will do for four
  misses in five, and for all of Tin's.
- A trial takes its length when the nudge is made, even on a square that has been tried. Changing
  the choice never loses a nudge or a best, or upsets the rhythm.
- The tape is always eight beats wide. A quick win leaves its pen at four, and a hushed cricket
  that's brought out later, or in another tab, shows all eight.

### Sound

- **Turn sound on** starts the sound without a nudge.
- Mute silences every tab, and lasts through reloads until you turn the sound on. That starts the
  sound in just that tab, and the others start at their next nudge. Muting never changes the game.

### The lantern

- There are 160 hiding places, at strengths 3 to 10. A miss on the chart rules a place out if, with
  the spot there, the same nudge would have brought quiet, or a shift more than 10 points from the
  one shown, the shorter way round the wheel. Every other place glows, and the page counts them.
- It explains the square under the mouse or the one that's aimed at, whichever moved last, and goes
  back to the aim when the mouse leaves the squares. A scroll doesn't count as a move, but the
  square under the mouse is the one that's there now.
- For a dark place it names the earliest miss that rules it out, in the order that they were picked.
- A screen reader is told the places left when they change. As the aim moves, it's told the square
  and its explanation. The mouse doesn't interrupt it.
- Each hunt remembers whether it's lit. Winding up starts with it out and unused, and so does a save
  from before there was a lantern. A won hunt has no glow and no lantern.
- It never upsets the rhythm, moves the chart, or changes a trial or a color.

### Saving

- Each move is saved as it's made, and no tab undoes another's save. The tabs share the choice of
  Quick trials too, which is saved apart, and so outlasts a damaged game.
- If a move can't be saved, a notice says so, and the game goes on in that tab. Once there's room,
  its next move saves the earlier ones too, after whatever other tabs have saved. A dismissed notice
  comes again if any tab saves the game and then this one fails to.
- Each clearing of the site's data begins a new game in every open tab, with the spots hidden afresh
  and the cricket closed up. It also turns Quick trials off and lifts a saved mute.
- A save is checked each time that it's read. It must have one hunt for each cricket, every nudge
  must be a whole step on the chart, and none may be repeated or follow the win.
- If the save can't be read, a new game begins, and a notice says so until it's dismissed or the
  page is reloaded. A tab that's already open shows the same notice, but begins the new save from
  the hunts that it has.
- If the choice of Quick trials can't be read, it's off, with no notice. An open tab keeps its own.

### Screens

- At 860 px or less, the result sits right under the chart, and the lantern, the count, the hint and
  the sliders come after it. The page still says all that a wide one does. Text that's larger than
  usual gets this layout sooner, at 1290 px for 24 px.
- A phone of 390 by 800 shows the cricket, the tape, the chart, the color wheel, the verdict and its
  button without scrolling, and one of 390 by 664 shows them from one scroll position. Wherever the
  chart and the lantern's button both show, so do the lantern's words.
- With text of any size up to 24 px, on any screen from 320 px wide, no word is cut off, runs into
  another, or leaves its card or panel. On a screen under 20 letters wide, the cards take two rows
  and the rest is stacked, so it takes more scrolling.
- In a contrast theme, the words, the tape's wave and the aim's outline take the theme's colors.
  Words have a contrast of at least 4.5 to 1, and the wave and the outline 3 to 1. The squares and
  the two pictures of the cricket keep their own colors.

## Limits

- **The page has been tried only in Chromium,** and Stet's pages are experimental.
- **The picture doesn't wait for the sound.** If the audio isn't running by the first frame, the
  beats that it misses are dropped. After a stall of up to 2 seconds, the sound may trail by half a
  second more than usual. Bluetooth, or any other device's delay, leaves the rhythm right but late.
- **A quick trial's ring can give a miss away early.** The ring of a longer trial fills more slowly,
  and only a miss takes over four beats.
- **The chart has false corners.** It's only 20 by 12, and the colors of Jade, Garnet and Midnight
  curl so tightly that four squares can seem to wheel round a corner a square away from the spot.
- **What couldn't be saved may be dropped.** A reload drops all of it, including a mute, which fails
  with no notice and holds only in its own tab. Another tab's save drops a pick, a winding up and
  the hunt that followed it, and whether the lantern is lit. It drops nudges too if it has won that
  hunt, or has other spots.
- **A browser has no lock on its storage.** If two tabs save within a few milliseconds, one of the
  two moves can be lost.
- **One damaged hunt costs the whole save,** with all six bests. The next save keeps the old text in
  the browser's storage as "shelf.unread", but the page can't restore it.
- **With the lantern out, a screen reader hears the aim only from the sliders.** The arrow keys on
  the chart announce nothing then.
- **The chart may move at a peek or a win,** on some screens.
- **The page must be at the top of its site.** In a folder, it's blank.

## The code

    stet test --scripts # needs Chromium, and takes some ten minutes
    stet prove
    stet release        # writes the site to site/dist

The code is in site/src, with each view's styles beside it. site/style.css names the layouts.

| Part | Files |
|-|-|
| The simulation | beat, cricket, movement, trial, outcome, forecast |
| The game's rules | hunt, shelf, playback, lantern |
| Color, place, motion, sound and words | wheel, grid, pose, score, words |
| The page's state, and the speaker | game, saving, timeline, pointing, cues, speaker |
| Views | app, picker, scene, toy, works, tape, chart, controls, reading, lantern_bar |

A file of tests is named for its module or its subject, and those of saving all begin with "saving".
setup.tests builds the games that they open, and player.tests has their steps. The scripts in test/
drive the built page in Chromium. The plain models, the spec functions and the numbers in claims
repeat the code on purpose, so keep them apart from it.

A fresh build says that the lantern's table, in forecast, is slow to work out. It costs about a
second and 8 KB of download, and saves a long hunt some 14,000 trials.

The page uses Stet's look and icons, and the crickets' cards are its `tabs` widget. It leaves out
shortcuts, since its only keys belong to the focused chart, and tooltips, since each square's SVG
title is already both its tip and its name for a screen reader. The notice of an unreadable save
isn't a toast, since one that stayed would cover the verdict and its button on a phone.
