# Reviews

## 2027-01-08, at 5ea557a

Two bugs, both seen in the built page in Chromium. Each needs a table of one's own and an exact aim,
which typing round numbers can give. Neither was seen on the fourteen levels as they come.

I tried shots straight into the corners and pegs of every level's cushion, bent in thousands of ways,
and 1,400 random sessions of bends, arranging, undo, My win and saves, against a plain model of the
last win. In the page I tried two tabs, deleting a table that's open in another, Back, a tab of the
build before My win, full storage, a save cut short, odd names in links, half-typed numbers, typing
in the lists, six window sizes, and freehand lines on the fullest table (under 0.1 s a move).

### Bugs

**1. A ball goes through the rails, off the table and back on, and scores.**

- Input: on Telescope, Make a table, and set Bounces to 1. Add an amber fan, and type X 630, Y 200 and
  Aim 135. Give the pocket Y 560 and then X 270. Take Peg 4 to -80, by Shift+Right eight times.
- Right answer: "0 of 17". The new fan's middle ball can't get to that pocket in a straight line, since
  the small cushion is in its way, and a ball runs to the first thing in its way (README.md).
- What it did: "1 of 17". That ball's path is one solid, straight line. It's counted as bouncing at
  (600, 230), where it doesn't turn, and then crosses the cushion, the floor and another rail.
- It can make a false win. Remove the two other fans, and set First and Last to 135: "7 of 7", and
  Share gives a link. In a fresh browser that link is won at -80, with the balls rolling through the
  wood. At -79 and -81 it shows "0 of 7".
- In the rules alone, balls also left copies of The Bulge and The Gate. An upright shot does it too:
  on Telescope with the pegs at 0, 70, 60, 30, a ball from (450, 510) at -90 runs on to (450, 60).

**2. An allowed move panics.**

- Input: on The Bulge, Make a table. Add a blue fan, and type X 430, Y 260 and Aim 45. Take Peg 2
  toward -110, by Shift+Left eleven times.
- Right answer: the peg gets to -110, which is on its track and clear of every piece, and the paths
  are drawn.
- What it did: the eleventh press shows "Something went wrong.", from the panic "the cushion goes all
  the way round the table" (rules/shot.stet:157). The peg stays at -100, and each further Shift+Left
  does the same. If the peg is bent first, typing the Aim panics instead. Nothing saved is lost.
- A hand-made link to that fan and cushion shows the same error, and not the message for a bad link.
- In the rules alone, with three bounces, copies of The Pillar and The Gate panicked too. One is The
  Pillar with the pegs at -20, -20, 90, 180, 20, and a ball from (360, 380) at -45.

### For the owner to decide

- **README.md's open question is easy to run into.** Win First Bend at 152, Make a table, Reset, and
  add a pillar. The page itself puts it at (500, 220), in the win's way, so My win moves nothing
  until the pillar is moved.
- **After a failed save, a tab's work can be lost even once there's room again,** as README.md allows.
  I made a table with storage full, freed the storage, and made another in a second tab. The first
  tab saved nothing more, and a reload lost its table. Its notice says only that changes couldn't be
  saved.
- **A damaged save empties My tables with no message.** With the last 20 characters cut from a save
  of two tables, it said "There are none yet". The text is kept under "tables.unread" at the next
  save, where a player can't get at it. I found no way for the page itself to damage a save.
- **Undo keeps only the last 1,000 steps.** Each arrow key on a piece is a step, so holding the keys
  down can push earlier changes, and wins, out of the history.

## 2027-01-08, second review, at 766ac10

One new bug, seen in the built page in Chromium. The code hasn't changed since the review above, so
its two bugs are still open.

I looked where that review didn't. I tried tabs that load at the same moment, a frozen tab, blocked
and cleared storage, 1,000 tables, plain HTTP, and links with huge numbers or deep nesting. I tried a
pen, a second finger or mouse button, keys during a piece's drag and behind dialogs, a double click on
Delete, odd numbers in the fields, and 31 window sizes by mouse and by touch, playing and arranging.
By a meter, the sound of a win plays, doesn't clip and can be muted. I didn't try a real phone or
another browser.

### Bug

**3. Links that are opened together lose tables, and a link that's loading can undo another tab's win.**

- Input: win First Bend at 152, Make a table, and Share. Make a table and Share again, for a second
  link. In a browser with nothing saved, open both at once in two background tabs, as one would a
  folder of bookmarks. I opened them by two calls of DevTools' `Target.createTarget`.
- Right answer: each tab shows its link's table, and My tables lists both. README.md says that a
  link's table joins My tables, and that nothing done with one table changes another.
- What it did: one tab shows level 1, with no message, and My tables has only the other table. The
  link has left that tab's address bar, so a reload doesn't bring it back. Opening it again does.
- It happened 10 times in 10 with two links, and 10 in 10 with three. With two links 0.1 s apart it
  was 5 in 10, and at 0.3 s or 1 s apart it was 0 in 8.
- It can lose the player's own work too, though the timing has to be close. On an unbent copy of First
  Bend, drag the peg to 152, open a link in a background tab, and let go while that tab is starting
  (0.09 s later here, 3 times in 3). The peg should stay at 152. It ends up at 0, with no remembered
  win, nothing to undo and no message.
- That's easier to hit with repeated moves. While arranging, keep pressing Left on a selected fan as
  the link loads. In 6 tries of 6 the fan was deselected and Undo's whole history was lost.

### For the owner to decide

- **A reload can change which table a tab shows.** Open The Gate in one tab, and then a link in
  another. Go back, move a peg on The Gate, and reload: that tab now shows the link's table. The move
  is saved.
- **On a table of one's own, the chalk can be far from every bounce.** Copy First Bend at 152, and give
  its fan Balls 2, First -70 and Last 45. One ball banks off the bottom rail, and it's "2 of 2". The
  ellipse is about 100 units from both bounces, where README.md says "a little off". No one ellipse
  with those foci could fit both.
