# Shepherd of the Dust

Shepherd of the Dust is a game for the browser, in which you steer a small moon along the edge of a
dusty ring. Each pass raises ripples and herds the dust away from the moon's orbit. Grains that meet
gently stick, and fast collisions break clumps apart. Grow one body to the target size, and you're
shown the new world with its family tree of mergers. There are five rings, and each takes about two
minutes.

## Running it

The game is written in Stet, whose pages are experimental. With Node 22.15 or later, run this
command, and then open http://127.0.0.1:8080.

    stet run --watch

## Growing a first world

1. Press **First Light**. The moon starts well outside the ring, with a red band around its orbit.
2. Tap **↓** twenty times, and leave the moon there. The page may warn that you're too close, but
   this ring can spare the grains.
3. Press **F** to run three times as fast, and watch the largest body grow.
4. When it has 950 grains, a world is born, usually at about 1:25 on the game's clock. Pick a dot in
   its family tree to read about that merger.

A world can earn three medals. **Swift** is for finishing within the ring's par time, which is 1:35
here. **Gentle** is for at most 25 fast collisions. **Thrifty** is for losing no grain, which leaves
room for no fast collision at all. To earn all three, and to win the later rings, keep the dust just
outside the red band, and follow its edge as it gives way.

## What's proved

`stet prove` proves these for every game, whatever was saved, since the page can only start a game
and take a step. Going back swaps the game for its earlier self, so they speak of the steps that
weren't taken back. They take speeds and distances as the code works them out.

- **Every grain is loose, in one clump or recorded as lost, and the total never changes.** Each
  numbered grain is in exactly one body's family tree, whether that body is in the ring or lost, and
  the three counts add up to the total.
- **A grain is lost only beyond a limit or in a fast collision that it was part of, and stays
  lost.** Each step takes away all that's beyond the limits as they then stand. A fast collision is
  counted once, and loses exactly one grain, from the lighter body. Each loss is recorded with its
  step's time and its cause, and the three causes' own counts add up to what was lost. The cause
  that's called the greatest took at least as much as the others.
- **Relative speed decides whether a collision sticks or shatters.** Two bodies stick just if their
  relative speed is at most the ring's sticking speed. Otherwise nothing merges, and each that's a
  clump breaks. Bodies collide only if their edges met during the step, and each at most once in a
  step. Every pair that's found touching does collide, and changes no other body.
- **A clump breaks only in a fast collision or at the moon's touch.** That touch breaks each clump
  that isn't already wreckage. It merges nothing, loses nothing and changes no other body.
- **The family tree contains only mergers that really took place.** A merger is recorded just when
  two bodies stick, with those bodies, their speed and that step's time. The record is in order of
  time, and is never rewritten. A body's tree has all the mergers that made it, and no others. The
  largest size ever is that of the largest recorded merger, or 1, and no body is larger.
- **A game is won just when a body has reached the target,** and is otherwise lost just when too few
  grains are left. It then stays as it ended. A medal is earned just by a win within that medal's
  limit, with time counted in whole seconds.
- **The frame rate never changes what a step does.** A step is given only the moon's aim, and always
  adds 0.02 seconds to the clock. A held key is applied once before each step. A step never panics,
  short of 2^63 fast collisions.
- **A replay has just the game that was played,** however a moment of it is reached. Both are what
  the recorded steering gives when it's played straight through. A jump lands on the step that was
  asked for, or the nearer end. Starting, playing, moving along and leaving a replay can't write to
  storage.
- **Going back gives the game just as it stood at an earlier step.** It's refused, and changes
  nothing, just when the game is over or there's no step to take back. Otherwise it's counted once,
  and playing on doesn't change the count. "Ten seconds" is 499 to 501 steps, or all of them if
  there are at most 500.
- **What's handed over to be saved has every step's steering,** and how often the game went back. So
  two games that began alike and are saved alike are the same game. Every opening checks that the
  game, played again, would be saved just as the original was.
- **A world is deleted only after a yes, and after the page has tried to save its record.** Nothing
  writes to storage but the code for worlds, the unfinished game, records and the choice of sound.
  Putting two records together gives the better time, and just the medals of both.

## What's only tested

- **The arithmetic.** This covers the moon's gravity, the layouts, each ring's limits, speeds and
  distances, and where pieces fly. Tests check that the search for collisions overlooks no pair at
  up to 400 m/s, and that a distance is always a number. One that wasn't would count as in the dark.
- **The controls, and all that's shown.** Tests play wins and losses, and read back the figures,
  medals, advice, family tree and parts of the canvas, in many windows. They use the keys, the mouse
  and a finger. A script counts the notes that the page starts, but nothing hears how they sound.
- **Turning time into steps.** Whole games that were played in different frames are compared. Tests
  also check the timeline's jumps, that a replay has no Restart or Rings, and that Back 10 s goes
  back that far, restores the aim and leaves the clock ten seconds earlier.
- **Saving.** Tests check when a game is saved, that a sound one opens and a damaged or retuned one
  doesn't, and that opening a world or pausing a replay saves nothing. They check that only the
  world that was asked about is deleted, and that the menu counts every win and every world. They
  try full storage, several tabs and a browser that's killed. A browser that refuses the page its
  storage altogether was tried only by hand.
- **That nothing else panics.** Outside a step, an index that the compiler can't show to be in range
  is checked as the page runs. Tests look for a panic with generated layouts and random presses.
- **The rings' balance.** On one layout of each ring, a simple pilot wins, even with a slip, and a
  moon that's left alone for 150 seconds doesn't. Other tests park in the dust, and herd 20 layouts
  of Snow Line.

## The rules

### The dust

Dust is lost to the heat inside the inner dotted limit, to the dark outside the outer one, and to
fast collisions. The result says how many grains each cause took. After a lost game it also gives
the largest size that any body reached, and advice about the greatest cause. A tie goes to
collisions, and then to the heat. Picking a dot in the family tree also picks its row, and the
picture stays put.

The brief left these choices open.

- The gravity is tuned for play. Bodies swing across circular orbits, and gas calms them. The moon's
  pull has a limited reach, grains don't pull on each other, and the speeds in m/s are a game's.
- Grains begin in lanes that don't touch, so nothing collides until the moon stirs them.
- A clump breaks along the seams of its latest mergers, and a harder blow opens more of them. So
  each piece is a body that once existed, and a merger that was undone is in nobody's tree.
- When two single grains meet too fast, one is ground away and the other bounces. A clump that's
  ground gives up its latest chip, and that chip its own, down to one grain.
- Wreckage passes through other bodies, and the moon, for 0.4 seconds while it flies clear.
- A body that met several others in one step hits the rest only if they still touch in the next, so
  a grain that was just grazing it can get past.

### The controls

Press or drag on the sky to choose the moon's orbit. The wheel, the slider, ↑ and ↓, and W and S do
the same. P pauses, B goes back, F is Fast, and ? lists the other keys. The view follows the moon,
unless you turn Follow off. Sound is one choice for all tabs, and a game or a replay is heard
whenever its button is lit.

The same layout, steered the same way at the same times on the game's clock, is the same game on any
screen, with Fast on or off, and through pauses. A held key goes by that clock too, so it steers
three times as quickly on Fast, and a pause lets go of it. The picture is drawn between steps, so it
moves in every frame.

In a game, Space and Enter press the button that has the focus, and pause or resume if none has. A
click or a tap on Back 10 s or Restart gives the focus to Pause, so those two take these keys only
when they're reached by Tab.

A double click acts once, because the page ignores the pointer for 0.4 seconds after a click or a
tap starts, resumes or leaves a game, or asks or answers a question. A press from that time does
nothing, however long it's held, unless it's on the sky or the slider and moves more than eight
pixels. Then it steers once the time is over, if it's still down. After a key, even one that presses
a button, the pointer steers at once.

### Going back

Back 10 s takes a running or paused game back ten seconds of its clock, or to its start. The ring,
the moon, its aim and the figures are as they were then. The game is left paused, with Fast and
Follow as they're set. It goes one step less or more than 500 where that's needed for the clock to
read just ten seconds earlier. A double click goes back twenty seconds, and a held key is one press.
It isn't offered in a replay or once the game has ended.

The game earns medals and best times as usual, and what was taken back is in no replay or family
tree. The result, won or lost, says how often the player went back, if they ever did. A press at the
very start does nothing and isn't counted. Each new game counts from none, and the count is kept
with an unfinished game and with a world.

### Watching

Watch replays a result's game, and changes nothing that's kept. Pause, Fast and Follow work, and
steering doesn't. The timeline goes to any moment, pauses there, and marks when grains were lost. ←
and → move a second, or one step with Shift. Page Up and Page Down move ten seconds, Home and End go
to the ends, and Escape goes back to the result. At the end, Play starts over.

Watch this merger begins three seconds before the picked merger, and circles each of its two bodies
while that body exists. Same layout starts a new game with the grains as they began, and it counts
like any other.

### What's kept in the browser

**One unfinished game** is kept, and Continue offers it with its ring and clock. It opens paused,
with the moon's aim as it was. It's saved as it starts, at a pause, on going back, at Rings and
every four seconds of its clock. Starting another in its place asks first, except by Restart. A game
that has ended can't be continued, a lost one lasts only until you leave its result, and the ring
behind the menu is never kept.

**Each world** is kept at birth, and Worlds lists them, newest first. Opening one shows its result
and family tree as they were. A world goes only when you delete it and confirm.

**Each ring's record** is its best time and all its medals, and the menu shows it. It counts every
kept world that Worlds can name, even one that no longer opens. It outlasts a crash of the browser,
and the deletion of its world. If there's no room for it even once that world has gone, the page
says so.

When saving fails, play goes on, the page says what wasn't kept, and nothing is dropped to make
room. With two tabs, no world is lost, and the unfinished game is the one saved last. A game that's
open in two tabs and ends in one can still be played on and saved in the other.

A game is saved as its layout and steering, with a checksum and a fingerprint of how it stood, and
opening it plays it again. If it's damaged, or no longer plays out as it did, the page says so and
offers to delete it, and it stays listed until then. **So retuning a ring stops its kept games from
opening, and so does changing a force, on every ring.** A new par or story does no harm, since a
game keeps the par that it began with.

## Limits

- The game has been tried only in Chromium.
- Going back can't be undone, and may land in mid-slip, with the aim still in the dust.
- Tapping the opposite key ends a held one. If you hold ↓ and tap ↑, the moon stops.
- The letter keys need a Latin keyboard layout.
- Enter picks a dot in the family tree, and Space doesn't.
- A window of 568 by 320 has to be scrolled to reach the controls.
- Records go by a ring's name, so one that was set when the ring had a lower target still stands,
  and its time may be out of reach.
- The fingerprint and the checksum could each miss one change in four billion.
- Opening took half a second for a usual world, and 15 seconds for a game of half an hour, so it
  shows its progress and can be canceled. In those two, the timeline reached a moment within 0.03
  and 0.1 seconds. Going back took at most 0.15 seconds in a game of a minute, and 0.2 in the long
  one.
- The page reads every world as it opens, so a record that only a world has comes a moment after the
  menu. With 100 worlds, that took half a second, and listing them took 0.2.

## Working on it

    stet prove          # proves the claims
    stet test           # runs the tests, many of them in Chromium
    stet test --scripts # also runs test/, which drives a real Chromium (needs Python 3)
    stet release        # writes the site to site/dist

Tests lie beside the code that they're about, and the page tests share helpers.tests.

| In site/src | What's there |
|-|-|
| rules/ | The simulation and most of the claims, with no page in them. Start with dust.stet. |
| rules/clock.stet, recording.stet, replay.stet, kept.stet | Steps and seconds, a game's steering, any of its moments, and what's saved of it |
| app.stet | The page, and the claims about storage |
| session.stet | Which screen is up, and the frame loop. Every screen opens by `enter`. |
| attempt.stet, helm.stet, showpiece.stet | The open game and its saving, the moon's aim, and the menu's ring |
| scene.stet, pace.stet, afterglow.stet, turning.stet | The picture between two steps, recent events, and the view's turn |
| input/ | What the keys and the pointer do, including the 0.4 seconds |
| unfinished.stet, worlds.stet, records.stet | What's kept in the browser, and how it's saved and deleted |
| opening.stet | Starting, opening and deleting, with their questions |
| menu.stet, gallery.stet, play.stet, result.stet, help.stet | The screens and the help |
| panel.stet, controls.stet, timeline.stet | The figures and controls beside a game or a replay |
| sky.stet, paint/, sound.stet | The canvas and the chimes |
| tree/ | The family tree's layout, picture and words |

The page uses Stet's look, icons, dialog, toasts and shortcuts, with extra/data_table for Worlds,
and extra/tree_view and extra/zoomable for the family tree. Worlds are kept as Storage's files and
not in `storage.records`, which would hold every world's steering in memory, and list a world that
it had failed to save. Records are files too, so that a deletion can wait until one is on disk.

### Tuning the rings

Herding has to be the way to win. "Parked" is one press at the start, tried every 0.05, and
"herding" follows the dust's edge. Each figure is out of 20 layouts, and for parking it's the best
orbit's.

| | Required | First Light | The Divide | Snow Line | The Hearth | Waking Star |
|-|-|-|-|-|-|-|
| Parked in the dust, wins in 5:00 | at most 1 | 0 | 0 | 0 | 0 | 0 |
| Parked anywhere, wins in 3:00 | at most 5, after First Light | 20 | 0 | 0 | 0 | 0 |
| Parked anywhere, all three medals | at most 5 | 0 | 0 | 0 | 0 | 0 |
| Herding, wins | at least 17 | 20, 20 | 20, 18 | 20, 20 | 20, 20 | 20, 19 |
| Herding, median seconds | at most 150 | 78, 85 | 130, 129 | 100, 108 | 96, 103 | 108, 119 |
| Herding, all three medals | at least 5 | 16, 17 | 15, 17 | 13, 13 | 20, 17 | 17, 16 |
| Herding with one slip, wins | most | 20, 20 | 20, 20 | 19, 20 | 20, 20 | 18, 19 |

Each pair is for two herders. The first keeps the red band 0.02 clear of all but a tenth of the
grains, and the second keeps it 0.005 clear of every grain. A slip is a second at the dust's edge,
and its figure is for the worst of four times. These are measured, and not proved. The tests try
only some of them, so after changing a ring or a force, measure them all, which takes three minutes:

    stet build slow/balance.stet && tmp/balance
