# Shepherd of the Dust

A game for the browser, in which you steer a small moon along the edge of a dusty ring. Each pass
raises ripples and herds the dust away from the moon's orbit. Grains that meet gently stick, and
fast collisions break clumps apart. Grow one body to the target size, and you're shown the new
world with its family tree of mergers. There are five rings, and each takes about two minutes.

It's written in Stet, whose pages are experimental. It has been tried only in Chromium.

    stet run --watch    # serves it at http://127.0.0.1:8080 (needs Node 22.15 or later)
    stet prove          # proves the claims
    stet test           # runs the tests, many of them in Chromium
    stet test --scripts # also kills a real Chromium, and counts its notes (needs Python 3)
    stet release        # writes the site to site/dist

## Playing

Press or drag on the sky to choose the moon's orbit. The wheel, the slider, ↑ and ↓, and W and S do
the same. Keep the dust just outside the moon's red band, and follow its edge as it gives way. P
pauses, B goes back ten seconds, F runs three times as fast, and ? lists the other keys. The view
follows the moon, so that the ring streams past it, unless you turn Follow off.

For 0.4 seconds after a click or a tap starts, resumes or leaves a game, or asks or answers a
question, the page ignores the pointer, so that a double click acts once. A press from that time
does nothing, however long it's held, unless it's on the sky or the slider and moves more than eight
pixels. Then it steers once the 0.4 seconds are over, if it's still down. After a key, even one that
presses a button, the pointer steers at once.

In a game, Space and Enter press the button that has the focus, and pause or resume if none has. A
click or a tap on Back 10 s or Restart gives the focus to Pause, so those two take these keys only
when they're reached by Tab.

Sound is one choice for all tabs, and a game or a replay is heard whenever its button is lit.

The game moves in steps of 0.02 seconds, and a frame decides only how many are taken. So the same
layout, steered the same way at the same times on the game's clock, is the same game on any screen,
with Fast on or off, and through pauses. A held key goes by that clock too, so it steers three times
as quickly on Fast. A pause lets go of it. The picture is drawn between steps, so it moves in every
frame.

**Each fast collision grinds away one grain,** which comes from the lighter of the two bodies. Dust
is also lost to the heat, inside the dotted limit near the star, and to the dark, outside the far
one. The game ends when what's left is too little for a world. A world can earn three medals: for
its time, for at most 25 fast collisions, and for losing no grain by any cause, which leaves room
for no fast collision at all. Best times and medals are kept in the browser.

The result says how many grains each cause took. After a lost game it also gives the largest size
that any body reached, and advice about the greatest cause. A tie goes to collisions, then the heat.
Picking a dot in the family tree tells of that merger and picks its row, and the picture stays put.

## Going back

**Back 10 s,** or B, takes the game back ten seconds of its clock, or to its start if less has
passed. The ring, the moon, its aim and the figures are as they were then. It works while the game
is running or paused, and leaves it paused, with Fast and Follow as they're set. Each press goes
back ten seconds more, so a double click goes back twenty, and a held key is one press. At the very
start it does nothing, and it isn't offered in a replay or once the game has ended.

Ten seconds is 500 steps. But rounding can leave the clock a hair short of a whole second, so that
500 steps before the first instant of 0:45 it read 0:34. At such an instant it goes one step less or
more, and the clock always reads just ten seconds earlier.

The game earns medals and best times as usual. Its result, won or lost, says how often the player
went back, if they ever did. A press that did nothing isn't counted, and each new game starts from
none. The count is kept with an unfinished game and with a world. What was taken back is gone, so
it's in no replay or family tree.

## Keeping and watching

**Continue.** One unfinished game is kept in the browser, and the menu offers it with its ring and
clock. It opens paused, with the moon's aim as it was. It's saved as it starts, at a pause, on going
back, at Rings and every four seconds of its clock. Starting another in its place asks first, except
by Restart. A game that has ended can't be continued, and the ring behind the menu is never kept.

**Worlds.** Each world is kept at birth, and Worlds lists them, newest first. Opening one shows its
result and family tree as they were. A world goes only when you delete it and confirm, and best
times and medals stay. A lost game lasts only until you leave its result.

**Records.** The menu gives each ring's best time and all its medals, counting every kept world
that Worlds can name, even one that no longer opens. A record outlasts a crash of the browser, and
the deletion of its world. If the browser has no room for it even once that world has gone, the page
says so.

**Watch** replays a result's game, and changes nothing that's kept. Pause, Fast and Follow work, and
steering doesn't. The timeline goes to any moment, pauses there, and marks when grains were lost. ←
and → move a second, or one step with Shift. Page Up and Page Down move ten seconds, Home and End go
to the ends, and Escape goes back to the result. At the end, Play starts over. Watch this merger
begins three seconds before the merger that's picked in the family tree, and circles each of its two
bodies while that body exists. Same layout starts a new game with the grains as they began, and it
counts like any other.

**When keeping fails,** play goes on, the page says what wasn't kept, and nothing is dropped to make
room. A kept game that's damaged, or no longer plays out as it did, is never shown: opening it says
so, and offers to delete it. With two tabs, no world is lost, and the unfinished game is the one
saved last. Each tab's game is its own, so one that's open in two tabs and ends in one can still be
played on and saved in the other.

What's saved is a game's layout and steering, with a checksum, and a fingerprint of how the game
stood. Opening it plays it again and compares the fingerprints. **So retuning a ring stops its kept
games from opening, and so does changing a force, on every ring.** They stay listed until they're
deleted. A new par or story does no harm, since a game keeps the par that it began with.

## Limits

Opening takes longer for a longer game. That was half a second for a usual world, and 15 seconds for
a ring that was left alone for half an hour, so it shows its progress and can be canceled. In those
two, the timeline reached a moment within 0.03 and 0.1 seconds. Listing 100 worlds took 0.2 seconds.
Going back took at most 0.15 seconds in a game of a minute, and 0.2 in one of half an hour.

Records go by a ring's name, so one that was set when the ring had a lower target still stands, and
its time may be out of reach. The page reads every world as it opens, so a record that only a world
has comes a moment after the menu. That took half a second with 100 worlds.

- Going back can't be undone, and may land in mid-slip, with the aim still in the dust.
- Tapping the opposite key ends a held one: hold ↓ and tap ↑, and the moon stops.
- The letter keys need a Latin keyboard layout.
- Enter picks a dot in the family tree, and Space doesn't.
- A window of 568 by 320 has to be scrolled to reach the controls.

## How the rings are tuned

Herding has to be the way to win. "Parked" is one press at the start, tried every 0.05, and
"herding" follows the dust's edge. Each figure is out of 20 layouts, and for parking it's the best
orbit's.

| | Required | First Light | The Divide | Snow Line | The Hearth | Waking Star |
|-|-|-|-|-|-|-|
| Parked in the dust, wins in 5:00 | at most 1 | 0 | 0 | 0 | 0 | 0 |
| Parked anywhere, wins in 3:00 | at most 5, after First Light | 20 | 0 | 0 | 0 | 0 |
| Parked anywhere, all three medals | at most 5 | 0 | 0 | 0 | 0 | 0 |
| Herding, wins | at least 17 | 20, 20 | 20, 18 | 20, 20 | 20, 20 | 20, 19 |
| Herding, median seconds | at most 150 | 78, 85 | 130, 129 | 100, 108 | 96, 103 | 108, 119 |
| Herding, all three medals | at least 5 | 16, 17 | 15, 17 | 13, 13 | 20, 17 | 17, 16 |
| Herding with one slip, wins | most | 20, 20 | 20, 20 | 19, 20 | 20, 20 | 18, 19 |

Each pair is for two herders. The first keeps the red band 0.02 clear of all but a tenth of the
grains, and the second keeps it 0.005 clear of every grain. A slip is a second at the dust's edge,
and its figure is for the worst of four times. These are measured, and not proved. The tests try
only some of them, so after changing a ring or a force, measure them all, which takes three minutes:

    stet build slow/balance.stet && tmp/balance

## The rules that it keeps

These are proved, mostly in site/src/rules, apart from what's called only tested. The page can't
write a game's fields. It can only start a game and take a step by `Game.advance`, so the rules
about grains and mergers hold whatever was saved. Going back swaps the whole game for its earlier
self, so "stays lost" and "never rewritten" are about the steps that weren't taken back.

Two gaps apply throughout. The proofs take speeds and distances as the code works them out, and that
arithmetic is only tested. So is everything that the page shows: its figures, words and pictures.

- **Every grain is loose, in one clump or recorded as lost, and the total never changes.** Each
  numbered grain is in exactly one body's family tree, whether that body is in the ring or lost. The
  counts of loose, clumped and lost grains add up to the total.
- **A grain is lost only beyond a limit or in a fast collision that it was part of, and stays
  lost.** Each loss is recorded with its time and its cause. A fast collision loses exactly one
  grain, from the lighter body, and a collision that sticks loses none. Each step takes away all
  that's beyond a limit, using the ring's own inner limit as it stands at that time. That each
  ring's limits are set rightly is only tested, as is that a distance is always a number. One that
  wasn't would count as in the dark.
- **Relative speed decides whether a collision sticks or shatters.** Two bodies stick just if their
  relative speed is at most the ring's sticking speed. Otherwise nothing merges, and each of them
  that's a clump breaks. No collision changes another body. Bodies collide only if their edges met
  during the step, and each at most once in a step. Every pair that's found touching does collide.
  That the search overlooks no pair is only tested, at speeds of up to 400 m/s.
- **A clump breaks only in a fast collision or at the moon's touch.** Drifting moves a body and
  leaves its grains as they were.
- **The family tree contains only mergers that really took place.** A merger is recorded just when
  two bodies stick, with those two bodies, their speed and the time on the clock in that step. The
  record is in order of time, and is never rewritten. A body's tree has the recorded mergers that
  made it, all of them and no others.
- **Touching the dust only scatters it.** The moon's touch records no merger and no loss. It breaks
  each clump that it touches, apart from wreckage, and changes no other body. Where the pieces fly
  is only tested.
- **A game is won just when a body has reached the target,** and is otherwise lost just when too few
  grains are left. No step follows the one that ends a game, so it stays as it ended. A medal is
  earned just by a win within that medal's limit, with time counted in whole seconds. Each fast
  collision is counted once.
- **Putting two records together gives the better time, and just the medals of both.** A world is
  never deleted before the page has tried to save its record. That the saving works, and that the
  menu counts every win and every world, is only tested.
- **The frame rate never changes what a step does.** A step is given only the moon's aim, and always
  adds 0.02 seconds to the clock. A held key is applied once before each step. That frames add up to
  the right number of steps, and that the page steers at the right ones, is only tested, by
  comparing whole games that were played in different frames.
- **The three causes add up to what was lost,** and each counts just its own losses. The one that's
  called the greatest took at least as much as the others. The largest size ever is that of the
  largest recorded merger, or 1, and no body in the ring or lost is larger.
- **However a moment of a replay is reached, it's that moment of the game that was played.** The
  game in play, and a replay after any steps and jumps, are just what the recorded steering gives
  when it's played straight through. A jump lands on the step that was asked for, or the nearer end.
  Turning a time into a step is only tested.
- **Going back gives the game just as it stood at an earlier step,** as if the later steps had never
  been taken. It's refused, and changes nothing, just when the game is over or there's no step to
  take back. Otherwise it's counted once, and playing on doesn't change the count. "Ten seconds" is
  499 to 501 steps, or all of them if there are at most 500. That the button and B go back that far,
  restore the aim and leave the clock ten seconds earlier is only tested.
- **What's handed over to be saved has every step's steering,** and how often the game went back. So
  two games that began alike and are saved alike are the same game. Every opening checks that the
  game, played again, would be saved just as the original was. The rest is only tested: when a game
  is saved, writing it and reading it back, that a sound one opens, and that a damaged or retuned
  one doesn't. The fingerprint and the checksum could each miss one change in four billion.
- **Watching saves nothing.** Starting, playing, moving along and leaving a replay can't write to
  storage. That opening a kept world and pausing a replay save nothing is only tested, and so is
  that a replay has no Restart or Rings.
- **Delete removes a world only after a yes.** Nothing else writes to storage but the code that
  keeps worlds, the unfinished game, records and the choice of sound. That this code removes no
  world, that the yes was for the world that goes, and what two tabs do are only tested.

`Game.advance` is proved never to panic, short of 2^63 fast collisions. Elsewhere, such as in laying
out a ring, reading a family tree and drawing, an index that the compiler can't show to be in range
is checked at run time. Tests look for a panic there with generated layouts and random presses.

The moon's gravity, the layouts, the advice, the saved records and the controls are only tested.
Page tests play a quick win, a late win and two kinds of loss, and read back the figures, the
medals, the tree and parts of the canvas. A simple pilot wins each ring in a test, even with a slip,
and a moon that's left alone for 150 seconds wins none, though those try just one layout of each
ring. Other tests park in the dust, and herd 20 layouts of Snow Line. Others continue, reopen and
watch games, with damaged saves, full storage and several tabs, and others go back. Others press
early by mouse and finger, and pick the tree's dots in many windows. One script kills the browser
after a win, and another counts the notes that the page starts. No test hears how they sound, and a
browser that refuses the page its storage altogether was tried only by hand.

## Where the brief was silent

- The gravity is tuned for play. Bodies swing across circular orbits, and gas calms them. The moon's
  pull has a limited reach, grains don't pull on each other, and the speeds in m/s are a game's.
- A clump breaks along the seams of its latest mergers, and a harder blow opens more of them. So
  each piece is a body that once existed, and a merger that was undone is in nobody's tree.
- When two single grains meet too fast, one is ground away and the other bounces.
- A clump that's ground gives up its latest chip, and that chip its own, down to one grain.
- Wreckage passes through other bodies, and the moon, for 0.4 seconds while it flies clear.
- A body has at most one collision in a step. If it met several bodies, it hits the others only if
  they still touch in the next, so a grain that was just grazing it can get past.
- Grains begin in lanes that don't touch, so nothing collides until the moon stirs them.

## The code

| In site/src | What's there |
|-|-|
| rules/ | The simulation and its claims, with no page in them. Start with dust.stet. |
| rules/recording.stet, replay.stet, kept.stet | A game's steering, going back or to any moment, and what's saved |
| session.stet | The game that's being played or watched, and the frame loop |
| unfinished.stet, worlds.stet, records.stet | What's kept in the browser |
| opening.stet | Starting, opening and deleting, with their questions |
| settling.stet, grip.stet | The 0.4 seconds after a click, and which presses steer |
| pace.stet | Turns frames into the game's steps, and gives the picture between two steps |
| sky.stet, paint/ | The canvas |
| menu.stet, gallery.stet, play.stet, result.stet | The screens. A replay uses play.stet, with timeline.stet. |
| tree/ | The family tree's layout, picture and words |

The page uses Stet's look, icons, dialog, toasts and shortcuts, with extra/data_table for Worlds,
and extra/tree_view and extra/zoomable for the family tree. Worlds are kept as Storage's files and
not in `storage.records`, which would hold every world's steering in memory, and list a world that
it had failed to save. Records are files too, so that a deletion can wait until one is on disk.
