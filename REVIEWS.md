# Reviews

## 2027-01-09, of 728673d

I drove the built page in Chromium 156, by real mouse, touch and key events, and found two bugs.
Neither is in the rules about grains and mergers, or in going back itself.

### Bugs, worst first

**1. A browser crash soon after a win loses that win's best time and medals.**

- Input: in a new profile, park at 1.3 on First Light until the world is born, and press All rings.
  The menu shows 1:23 and Swift. Ten seconds later, kill the browser with SIGKILL, and open the page
  again in the same profile.
- Right answer: the menu still shows 1:23 and Swift. README.md says that best times and medals are
  kept in the browser, and that the page says what wasn't kept. The world and an unfinished game do
  outlast such a crash.
- What it did: First Light had no time and no medals, with no notice, while Worlds listed that very
  world with its 1:23 and Swift. Opening the world and reloading didn't bring the record back. It
  was lost in all five kills from 1 to 15 seconds after a win. It was kept after a kill at 90
  seconds, and after closing the browser normally.

**2. A drag that begins just after resuming never steers, however long it's held.** This is minor,
but every Back 10 s ends in a resume.

- Input: on First Light with the moon at 1.5, press B and then P. A quarter of a second later, press
  on the sky at 1.45, and keep dragging inward for two seconds.
- Right answer: the moon follows the drag, at the latest once 0.4 seconds have passed. README.md
  says that a press or a drag chooses the orbit, and that the pointer is ignored for 0.4 seconds
  after a *button* resumes. P is a key, so there's no double click to guard against.
- What it did: the aim stayed at 1.5 for the whole drag, while the game ran. It was the same after
  the Resume button, by mouse and by touch. A drag that began after 0.6 seconds did steer.

### For the owner to decide

- Going back can't be undone, and is saved at once. So a double tap on Back 10 s takes twenty seconds
  of herding for good (0:35 to 0:15). README.md says so.
- Going back can land in the middle of a slip, with the aim still in the dust. The aim can't be
  changed while paused, so the player has to resume first, or go back again.
- A game of half an hour took 21 seconds to continue here, where README.md measured 15.
- Two known gaps behave as README.md says, and the last ticket accepts both. Changing the moon's
  gravity from 0.07 to 0.0701 stopped a kept world from opening. A game that was won in one tab was
  offered by Continue again after B in the other.

### Tried, with nothing found

- Random steering, Fast, Follow and going back on four rings, with reloads and Continue between, and
  then the result and its replay. The grains always added up, a continued game had the figures that
  it was left with, and a replay's moment was the same by two routes.
- B during a drag on the sky or the slider, with Caps Lock, behind Help, in a replay, twice quickly
  at 320 pixels, and in a game of half an hour (at most 0.2 seconds).
- The clock reads just ten seconds less from each step of the first 20 minutes. Six goings back in a
  game of 11 minutes gave the fingerprints that it had had at those steps.
- Full and refused storage, a world cut short, deleting the only world on the list's last page, two
  tabs, Watch this merger, Same layout, and killing the browser with a game paused.
- slow/balance.stet gives every figure in README.md's table.

## 2027-01-09, a second look, of 5424230

The code is as it was for the review above, so its two bugs are still open. I looked where it didn't:
at the family tree, the list of worlds, sound, the keyboard and the search for collisions. I drove
the built page in Chromium 156, and found two more bugs. Neither loses anything.

### Bugs, worst first

**1. In a small window, picking a dot in the family tree scrolls its story out of sight.**

- Input: park at 1.3 on First Light until the world is born, and open it in a window of 844 by 390,
  as on a phone on its side. Scroll until the line "Pick a dot or a row to read more" is at the top,
  with the picture under it, and tap a dot.
- Right answer: the sentence about that merger can be read, and the picture stays where it was. The
  page offers the dots for just that, and the sentence's place was in view before the tap.
- What it did: the view jumped down to the list of mergers. For all 12 dots the sentence was wholly
  off the screen, and for five only an eighth of the picture was left. So each pick means scrolling
  back. The sentence also vanished for 12 dots at 1080 by 600 with a mouse, for 6 at 1024 by 768 and
  for 4 at 320 by 568. Nothing went out of view at 1280 by 800 or 390 by 844.

**2. Sound that's turned on in another tab shows as on, but the game stays silent.** This is minor.

- Input: start First Light, turn Sound off, press Rings, reload, and press Continue. In a second
  tab, press Continue and turn Sound on. Close that tab, resume in the first, and park at 1.3.
- Right answer: the first tab's Sound button is now lit, so its mergers should chime.
- What it did: it started no note in 1,108 mergers, nor at the world's birth. With Sound turned on in
  the same tab, the same steps started 47. Sound came back with the next game, or by turning it off
  and on.

### For the owner to decide

- After a click on Back 10 s or Restart, the focus stays there. So a player who tries Space to resume
  or pause goes back ten seconds more (0:24 to 0:14), or starts over. Neither can be undone.
- Hold ↓ and tap ↑, and the moon stops, though ↓ is still held.
- On a Russian keyboard layout, the keys in the places of P and S do nothing.
- A dot in the family tree is announced as a button, but only Enter picks it, and Space doesn't.
- At 568 by 320, the ring fills a quarter of the width, and all the controls are below the fold.

### Tried, with nothing found

- 100 games of rough steering, on all five rings. At every fifth step I compared the search for
  collisions with trying every pair, and it overlooked none. No distance stopped being a number, and
  the fastest collision was 361 m/s, within the 400 that's tested. None of those games was won.
- Every row of a world's family tree. Its 962 mergers name 963 different grains, their sizes add up,
  and none is over the sticking speed. Picking, watching and scrubbing wrote nothing to storage.
- Sorting Worlds by name, grains, time, medals and date, with each portrait staying by its world.
  Wins in two tabs kept the better time and the medals of both.
- Killing the browser after deleting a world, replacing a game, going back and losing, and killing
  the browser or the tab in mid-play. Nothing came back, and at most two seconds were lost. My one
  kill after a win kept the record, so the first review's bug 1 doesn't strike every time.
- Half an hour with the pointer moving in every step, by scripted events and with the painting
  stubbed out. That saves 3.3 million characters, the worst frame that I sampled took 0.06 seconds,
  and the game went back and continued.
- Opening a world with the browser's `Math.pow`, `sin`, `cos`, `exp` or `hypot` off in the last bit.
- Double taps on Got it over other buttons, drags that end off the sky or behind Help, Caps Lock with
  R and Q, Help as a game ends, switching tabs, and a larger default font.

I counted the notes that the page started, and didn't listen to them.
