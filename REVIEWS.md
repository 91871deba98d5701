# Reviews

The five bugs below have since been fixed, and so has the quick trial's tape. README.md gives the
other questions as limits.

## 2027-01-09, at 37ea152

Three bugs, each under an unusual condition. Ordinary play showed none.

**Tried,** on the built page in Chromium:

- All 230,400 squares of the 960 won charts, and the lantern's places and closing words in a random
  hunt on each, against a separate model. All agreed.
- Quick and full trials in real time, by the times given to Web Audio, with the choice changed in
  mid-trial. Nudging a square twice, winning, winding up, and a hunt of 240 nudges on a slowed CPU.
- Every square by finger and by mouse, the keys, and widths from 320 to 1400 px at three text sizes.
- Two tabs, a frozen one, Back, and storage that's full, blocked, cleared, cut short and put back.

Not tried: a real phone, speaker or screen reader, or any other browser.

### Bugs, worst first

**1. A tab can stop saving, though there's room, and lose a win with no new warning.**

- *Input:* Start with Tin's spot at 60%, strength 6. In tab A, nudge 5%, strength 1. Fill the site's
  localStorage with other keys, nudge 10%, strength 1, and dismiss "Your changes couldn't be saved
  on this device." Remove the filler. Open tab B, nudge 15%, strength 1, and close it. In A, nudge
  the spot, wait ten seconds past the win, and reload.
- *Right:* The win and its best are kept, or A says that they aren't being saved. README.md says
  that a square counts even if you reload, and that the tabs share their progress. Without tab B,
  the same steps do keep the win.
- *Seen:* A never shows B's nudge. It says "Quiet, at last." and "Best: 3 nudges", with no notice.
  After the reload Tin is "Chirping", with 2 nudges and no best. It's enough for B just to pick
  another cricket.

**2. With large text, the verdict is cut off and names spill out of their tabs.**

- *Input:* Set Chromium's font size to "Very large" (24 px), with a window 861 px wide. Nudge Tin,
  as above, at 35%, strength 6.
- *Right:* "13% behind" and its sentence can be read, and each name is inside its tab. README.md
  says that a tab holds all of its words on any screen from 320 px wide.
- *Seen:* The panel's edge cuts the verdict to "13% behi", and most lines of the sentence too. The
  verdict is cut up to about 960 px. "Midnight" runs 13 px out of its tab, and "Copper" crosses its
  own tab's edge. On a phone, "Midnight" spills at 390 px, or at 320 px with "Large" (20 px).
  Nothing spills at the usual 16 px.

**3. After the site's data is cleared, a hunt with the peek open sets a best.**

- *Input:* On a first visit, nudge once and press "Peek inside". Clear the site's data in the
  browser, without reloading. Make one miss, and then nudge the spot.
- *Right:* No best, since README.md says that a hunt with a peek sets none. Or else the new game has
  new spots, and the cricket is closed up.
- *Seen:* The count goes to "0 nudges", but the cricket stays open, and all six spots are where they
  were. The win gives "Best: 2 nudges", which lasts through a reload. A spot that was found with the
  lantern before the clearing can be used for a best in the same way.

### For the owner to decide

README.md names each of these gaps.

- **Should a quick trial's verdict be able to contradict its tape?** The figures in the open
  question are right: 46,682 of the 229,440 misses differ, by up to 16 points. In 192 of them, the
  last chirp is on the other side of the click from the verdict. With Garnet's spot at 95%, strength
  6, nudge 95%, strength 7. The tape's only chirp after the nudge is 3% ahead, and the page says "9%
  behind" and "now chirps 56 ms after each click". A player whose sound is off never gets the later
  chirps that bear that out, except in the toy's motion.
- **Should a trial wait for a slow speaker?** With the audio held back for 1.2 s, Tin's first quick
  trial lost its knock and both of its beats in step, so half of its four clicks. With nothing held
  back, five fresh browsers lost no sound.
- **Are the false corners fair?** With Midnight's spot at 60%, strength 6, the colors go right round
  the four squares at 60% and 65%, strengths 7 and 8. None is the spot, though the hint says to
  "Surround the place where they all meet." It could cost a few nudges of a best.

## 2027-01-09, second review, at c21e813

Two more bugs, both in what's shown. Neither loses a nudge or a best. The code hasn't changed since
the review above, so its three bugs are still open, and the numbers here carry on from them.

**Tried,** on the built page in Chromium, where that review didn't look:

- 4,456 random moves in three windows, with 321 wins, against a separate model of the counts, bests,
  peeks, lantern and trial lengths. They agreed after every move.
- All 239 misses of one spot for each cricket, half of them quick, with a stand-in for Web Audio.
  The settled chirps always had the gap that's stated, and each square matched its dial and verdict.
- Twenty minutes of sound in real time. Memory stayed flat, and Tin's gap stayed at 104 ms. One beat
  in 1,512 was uneven while the machine was busy, and none was in four more minutes with it idle.
- Double clicks and taps, a wide fingertip, dragging, the mouse wheel, the Tab key, contrast themes
  and the accessibility tree. A hunt from start to winding up, in 88 windows from 320 to 2560 px.
- Quitting the browser just after a winning nudge, hiding a tab in mid-trial, Back to a page that
  has to load again, and a browser with no Web Audio.

Not tried: a real phone, speaker or screen reader, or any other browser. The contrast themes were
Chromium's emulation of them.

### Bugs, worst first

**4. After a scroll, the lantern explains a square that the mouse has left.**

- *Input:* Use a window of 1366 by 657, where the lantern's words are at the bottom edge and the
  sliders are below it. With Tin's spot at 60%, strength 6, nudge 35%, strength 6, and light the
  lantern. Rest the mouse on 45%, strength 8, and scroll down 120 px with the wheel. The mouse is
  now on 45%, strength 3, which is dark.
- *Right:* "Not here. Timing 35%, strength 6 would have been 33% behind, not 13% behind." README.md
  says that the lantern explains the square under the mouse, or else the one that's aimed at.
- *Seen:* "It could be here.", still so ten seconds later. That isn't true of the aim either, and
  the words name no square, so nothing shows that they're stale. Start on 60%, strength 11, and the
  mouse ends on the real spot, with "No spot hides this near the edge." Moving the mouse by one
  pixel puts it right.

**5. In a contrast theme, the chosen cricket's name or the tape's wave can hardly be seen.**

- *Input:* Turn on forced colors, as Windows' contrast themes do. In DevTools, that's Rendering,
  "Emulate CSS media feature forced-colors". Nudge any square, in the dark scheme and the light.
- *Right:* The words and the tape can be read, since that's what a player turns the theme on for.
- *Seen:* In the dark scheme, the chosen cricket's name is black on navy, a contrast of 1.2 to 1.
  In the light one, the tape's wave and both of the chart's axis titles are near white on white,
  also 1.2 to 1. The dotted wave of the undisturbed rhythm stays clear, so it looks like the trial's
  own, and Garnet's hint is to watch that tape. The axes' numbers and the dial's words are 2.2 to 1.

### For the owner to decide

- **Should one damaged hunt cost all six bests?** With a best for each cricket, and one of
  Midnight's nudges repeated in the save by hand, all six go back to "Chirping". The notice shows,
  and README.md says that the page can't restore the old save. No play produced such a save.
- **Should a mute that can't be saved say so?** With storage full, mute, reload and nudge, and the
  sound is on again. README.md names this gap.
- **Should a screen reader be told the aim while the lantern is out?** The chart says "The arrow
  keys aim", but then they change no live region, and nothing about the chart's name. So Enter
  spends a nudge on a square that wasn't announced. The lantern does announce it, but costs the
  best. The sliders are a way round.
- **Should the site work in a folder?** Served at /cricket/, it's a blank page. That's Stet's
  default (`stet doc PAGES`), but README.md doesn't say that it must be at the top of its site.
- **May the chart move at a peek or a win?** A peek pushes it down 53 px on a phone 320 px wide, and
  26 px at 340. A win lifts it 20 px in windows of 1080 by 1080 and 1130 by 768. It never moved for
  a miss or for the lantern.
