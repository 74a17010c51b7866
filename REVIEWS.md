# Reviews

## 2027-01-09, of 728673d

I drove the built page in Chromium 156, by real mouse, touch and key events, and found two bugs.
Neither is in the rules about grains and mergers, or in going back itself.

### Bugs, worst first

**1. A browser crash soon after a win loses that win's best time and medals.**

- Input: in a new profile, park at 1.3 on First Light until the world is born, and press All rings.
  The menu shows 1:23 and Swift. Ten seconds later, kill the browser with SIGKILL, and open the page
  again in the same profile.
- Right answer: the menu still shows 1:23 and Swift. README.md says that best times and medals are
  kept in the browser, and that the page says what wasn't kept. The world and an unfinished game do
  outlast such a crash.
- What it did: First Light had no time and no medals, with no notice, while Worlds listed that very
  world with its 1:23 and Swift. Opening the world and reloading didn't bring the record back. It
  was lost in all five kills from 1 to 15 seconds after a win. It was kept after a kill at 90
  seconds, and after closing the browser normally.

**2. A drag that begins just after resuming never steers, however long it's held.** This is minor,
but every Back 10 s ends in a resume.

- Input: on First Light with the moon at 1.5, press B and then P. A quarter of a second later, press
  on the sky at 1.45, and keep dragging inward for two seconds.
- Right answer: the moon follows the drag, at the latest once 0.4 seconds have passed. README.md
  says that a press or a drag chooses the orbit, and that the pointer is ignored for 0.4 seconds
  after a *button* resumes. P is a key, so there's no double click to guard against.
- What it did: the aim stayed at 1.5 for the whole drag, while the game ran. It was the same after
  the Resume button, by mouse and by touch. A drag that began after 0.6 seconds did steer.

### For the owner to decide

- Going back can't be undone, and is saved at once. So a double tap on Back 10 s takes twenty seconds
  of herding for good (0:35 to 0:15). README.md says so.
- Going back can land in the middle of a slip, with the aim still in the dust. The aim can't be
  changed while paused, so the player has to resume first, or go back again.
- A game of half an hour took 21 seconds to continue here, where README.md measured 15.
- Two known gaps behave as README.md says, and the last ticket accepts both. Changing the moon's
  gravity from 0.07 to 0.0701 stopped a kept world from opening. A game that was won in one tab was
  offered by Continue again after B in the other.

### Tried, with nothing found

- Random steering, Fast, Follow and going back on four rings, with reloads and Continue between, and
  then the result and its replay. The grains always added up, a continued game had the figures that
  it was left with, and a replay's moment was the same by two routes.
- B during a drag on the sky or the slider, with Caps Lock, behind Help, in a replay, twice quickly
  at 320 pixels, and in a game of half an hour (at most 0.2 seconds).
- The clock reads just ten seconds less from each step of the first 20 minutes. Six goings back in a
  game of 11 minutes gave the fingerprints that it had had at those steps.
- Full and refused storage, a world cut short, deleting the only world on the list's last page, two
  tabs, Watch this merger, Same layout, and killing the browser with a game paused.
- slow/balance.stet gives every figure in README.md's table.
