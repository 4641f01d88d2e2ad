# Draw the Cushion

A billiards puzzle in which you can't aim. Each level fixes a fan of shots, and you bend the edge of
the table until they all bank into their pocket. The fourteen levels lead through the ellipse, the
parabola and the hyperbola to two bounces, two colors, and a whole elliptical table.

- **Drag a brass peg,** or the wood beside it to slide its whole stretch. Or **draw freehand** across
  the dotted tracks, and the pegs jump to your line, each as near as the obstacles let it.
- A solid path scores, and a dashed one doesn't. Let go when they're all solid, and the balls are
  released.
- Every win on a level of one bounce chalks in the curve that you've found, one for each fan. Its
  foci are the pocket's center, and the fan's cue or the point that it aims at. A parallel fan has a
  parabola, with its focus at the pocket and its axis along the shots. Each bounce lies on one such
  curve, and the middle one of those is chalked, or one of the two middle ones. A pocket is wide, so
  on a level the other bounces may stand a little off it. On a made or shared table, they can be far
  from it.
- For small moves, turn on **Fine**, hold Shift, or Tab to a peg and use the arrow keys.
- **Hint** chalks one answer. A win without it earns a star. Progress is kept in the browser.
- **My win,** or the W key, puts the pegs back where they last won this table.
- On a phone, the table takes all the room that it can. If My win, the levels, My tables, the level's
  words, the sound and the help don't fit beside it, they're under **More**. In a low window the words
  scroll. First Bend, where a newcomer starts, gives up a little of the table to show its words whole.

It's written in Stet, whose pages are experimental. It has been tried only in Chromium, and its
sound hasn't been checked by ear.

    stet run --watch    # serves the page, and needs Node 22.15 or later
    stet prove          # proves the claims
    stet test           # runs the tests, some of them in Chromium
    stet test --scripts # also has real tabs save at the same moment

## My win

Every level, shared table and table of your own remembers the last cushion with which it stood won,
whether by a drag, a key, Undo, Redo or a change to its pieces. Passing through a win in the middle of
a drag doesn't count. The memory is saved, and tabs on the same table share it. A new table, a copy
or a save from before My win starts with none, unless it's won as it stands. No link holds it.

**My win** puts every peg back exactly, while playing or arranging. It's one step to undo, is saved,
ends any roll and releases no balls. It's disabled when there's no win, when the cushion is already
there, and during a drag. Under More, pressing it closes More. These always hold:

- My win never moves a piece or changes a medal. So on a table that has been changed since, the count
  may fall short.
- If a piece has since been put where the winning cushion would touch it, or leave it on the wrong
  side, no peg moves. The piece is ringed in red, a notice says why, and the win is kept. My win works
  again once the piece is out of the way.
- A table's remembered win is only ever a cushion with which you won that table, and only a later win
  there replaces it.

## Tables of your own

**Make a table** copies the open table, with its cushion as it stands, into **My tables**, where it
can be opened, copied, renamed (1 to 40 characters) and, after confirming, deleted. It keeps the
original's rails, pegs and tracks, has no Hint and earns no medal. Every other rule of play holds.

**Arrange** lets you add, select, move and remove pieces, and type their numbers, in whole units of
a room of 1000 by 700 and in degrees clockwise from east. Drag a piece, or choose it under
**Piece**, Tab to the table and use the arrow keys or Delete. **Aim** turns a fan. A table has:

- one to four fans, amber or blue, of 2 to 24 balls. Any fan can be turned. A new one spreads from
  one cue, between a first and a last direction.
- at most one pocket of each color, of radius 18 to 40.
- up to six posts and two pillars, of radius 10 to 60.
- exactly 1, 2 or 3 required bounces.

Pieces stay in the room, never overlap (a fan counts as its cue balls), and keep a level's distance
from the cushion, both as it stands and unbent. A change that breaks a rule is refused, with the
reason, and a dragged piece stays at its last allowed spot. Each change is saved, ends any roll, and
is one step in the same history as the bends. Reset only unbends.

**Share** works only if the table is won as it stands, and isn't won unbent, and otherwise says which
is wrong. It copies and shows a link of at most 2,000 characters, which holds the table, its name and
the winning cushion. The link's table opens unbent and plays like a level, with the maker's cushion
as its Hint. It joins My tables, marked as shared, with its medal, and can be copied or deleted. The
same link resumes it, and different tables never share progress, whatever their names. A link that's
cut short, can't be read, or holds a table that Share wouldn't have given is refused, and nothing
saved changes. That includes a link whose win went through the rails. If its table is in My tables
already, it still opens from there, with its medal and its remembered win. That cushion and its Hint
don't score.

## Tabs and saves

Nothing done with one table or level, in any tab, loses or changes another. However close the timing,
a tab keeps its moves, wins, selection and history while another opens or changes a different one.
If two tabs move on the same table at the same instant, either move may stand.

A reload keeps the tab's own level or table, unless that's been deleted. A new tab with no link starts
on whatever was opened last, in any tab. A reload doesn't count as opening.

Each level and each table is saved under its own key. Older saves, which had one key for all the
levels and one for all the tables, are still read, and count wherever there's no newer save.

## The rules, and how they're kept

The proofs are about the code in rules/ and tables/. Three gaps apply to the whole table below:

- **The page is only tested.** That covers passing on the player's moves and the time, saving each
  move once it's finished and never in the middle of a drag, and painting what the rules work out.
- **The measuring is only tested.** That covers where a line crosses the cushion, the cushion's
  direction there, the room round each piece, and a path's length. So where a proof says that a ball
  scores or a table is won, it means by the paths that the game has worked out.
- **No proof rules out a panic,** which drops the move and shows "Something went wrong."

A *shape* is a place for every peg. It's *allowed* if each peg is on its track and the cushion is
clear of every piece.

| Rule | Proved | Only tested |
|-|-|-|
| A bounce leaves the cushion at the angle it arrived. | A path starts at its cue, and turns only by reflecting off the cushion. That keeps the ball's speed along the cushion and reverses its speed into it, to within 1e-10. | That each direction is a vector of length 1, as the proof supposes. On random tables, the two angles agree to 0.0001 degrees, except in a corner. |
| A ball runs to the first thing in its way. | Each straight run ends at the nearest crossing of the cushion that was found, or at the first post or pocket if that comes sooner. A ball that starts outside a post or a pocket meets it at its rim, and never passes through it. | That every crossing is found. That no ball starts inside a post or a pocket. |
| On every allowed table, each ball has a path, and it never leaves the cloth. | Every bounce is checked, and is taken just when the check finds that the rebound stays on the cloth. One that's taken has a cushion ahead of it. | That the check is right, and that a ball has a cushion ahead of its cue. On every level's rails, bent at random, balls are aimed exactly at each corner and along the cushion, and stay on the cloth. |
| Balls ignore one another. | Each path is what its ball would do alone on the table, as the table is now. | |
| A ball scores only in its own pocket, after exactly the required bounces. | A shot scores just when its path ends that way, within the rim of a pocket that's on the table. No path stops at a cushion with a bounce to spare, unless that bounce fails the check for staying on the cloth. The score counts those shots, and a level is solved just when they all do. | |
| The played shot follows the previewed path. | A rolling ball has a steady speed, and is just as far along its own path as it has traveled, through every bounce. No move changes a path under a rolling ball: a new shape ends the roll, or wins and starts a new one. | That no straight run has a negative length. On every level, that each path is painted, and each ball on it, in its color and on time. |
| Success releases all the balls, in a glowing pattern. | Letting go of a solved table's cushion starts a roll, and so does an arrow key that moves a peg and leaves the table solved. The roll has several waves, each with a ball for every shot, and there are as many shots as the fans call for. | That the roll lasts until its last ball has faded. On three levels, each ball's glow and tail, in its color. On one, the ring that spreads from the pocket. |
| The cushion goes round obstacles. | The pegs are always on their tracks. The cushion is checked for obstacles on every bend and whenever a save is opened, and that check leaves out no post, pocket, cue or pillar. | The check measures a polygon that's close to the curve. On random tables, the curve itself comes at most half a unit nearer. |
| The pegs jump to a freehand line. | Given the shape that a line asks for, each peg gets to its place, unless its own next step isn't allowed. | Which shape a line or any other drag asks for, and that the game bends toward it. |
| A move can be taken back. | No move changes a level or a shared table, or any table's rails, pegs and tracks. A bend gets to any shape that's allowed, and otherwise takes no peg the wrong way or too far. Canceling a drag puts the cushion or the piece back exactly. Undo and Redo bring back the pieces that the history holds, and its shape if that's allowed. Reset unbends the cushion if that's allowed, and moves no piece. | That the history holds the right shapes and pieces: a step for each change, with every win on the way among them. That those three buttons are enabled when they should be, and that each level's unbent shape is allowed. |
| My win puts every peg back, and never moves a piece or changes a medal. | It puts every peg back and ends any roll, unless a drag is under way, the pegs are there already, or that shape is no longer allowed. Then no peg moves, and there's no step to undo. It never moves a piece or starts a roll. Once there's a win to go back to, no save changes the medal. | That the page gives it the open table's win, that it's one step to undo, when the button is disabled, and the notice about a piece in the way. |
| A table remembers its last win, and only a later win there replaces it. | Saving a table that's solved makes its cushion the remembered win, and saving one that isn't keeps the win that it had. With no win on record, only the saved cushion can count, and only if it wins. A hint, a new name or a save of another table leaves the win on record alone, and deleting a table forgets it. | That passing through a win in the middle of a drag doesn't count, that each move is saved under the right table, that tabs share the win, that a new table or a copy has none on record, and that older saves open. |
| A table of one's own keeps the rules for pieces. | In play it always has the allowed numbers and sizes of pieces and bounces. It has passed the checks for the room's edge, for overlaps, and for the cushion both bent and unbent. Outside a drag, the pieces that the panel or a key asks for are taken just when they pass those checks, which ends any roll. If they don't pass, there's a reason to show. | What each change or drag asks for, and that the reason is the right one. Finding a spot for a new piece, and giving a reason when there's no spot, there are too many, or a typed number is too large or isn't whole. |
| A link that opens isn't won unbent, and can be won. Its Hint shows a win. | Its unbent cushion is allowed and doesn't win, and its maker's cushion is allowed and wins. That's checked each time a link is opened. | That Hint chalks the maker's cushion. That a cut or forged link is refused, and nothing saved changes. That each of the fourteen levels can be shared. |
| A link gives exactly the table that was shared. | A table that's written into a link is read back with the same name, pieces and winning cushion. It plays as the maker's does, and starts unbent. | That Share uses the open table as it stands, and builds the address. That the longest link leaves 300 of the 2,000 characters for the page's address. |
| Nothing done with one table, in any tab, loses or changes another. | Adding, saving, hinting, renaming or deleting a table leaves every other in My tables as it was. Adding one again changes nothing, and a save never brings back a deleted table or rearranges a shared one. Reading the saves back gives each table and level its own save, or else its older one. | That the page gives each table its own id, and writes only that table's key, or that level's. That each kind of save leaves another tab's work alone, even if it arrives late. In real tabs, that links which are opened together all keep their tables, and that one which is loading costs another tab no move. |
| A reload keeps the tab's own level or table. | | With three tabs that open, delete and reload at random, what each of them and a new tab shows. |
| Tabs on the same table share one cushion, and its pieces. | | With two tabs taking random turns on a level, each shows the other's moves, and neither undoes them. On a table of one's own, a tab follows the other's bends, pieces, renaming and deletion. |
| A win without the hint earns a star. | Only saving a solved table earns a medal. The first win earns a star just when no hint is on record, and no later win or hint changes the medal. Saving a move never forgets a hint, and saving a move or a hint never touches another level. | That the page records each hint and each win, with reloads, two tabs and full storage. That no two levels share a name. |
| Every win on a level of one bounce chalks one curve for each fan. | A solved table of one bounce has as many curves as fans, and any other table has none. | That each is painted. |
| Each chalked curve has its true foci, and passes through a bounce of its fan. | | Its foci, and that it's the middle curve, on random wins of the levels and on randomly arranged tables. |
| A ball's own path is drawn solid only if that ball scores. Different balls' paths may cover one another. | | On random tables, a miss has clear gaps all along it, even where it doubles back. Where it crosses itself, a gap or two may be narrower. Every kind of miss is painted that way. |
| On a phone, held either way, the table, the bounces, the count and the buttons for play are in sight together. The page doesn't scroll, and the table doesn't move under a finger. | | Every level, before and after a win, in windows from 320 by 568 up. The fullest table too, as it's arranged and played. |

Some things are checked at run time, by a panic. The main ones are that a ball has a cushion ahead
of its cue, that the cushion has a direction there, that a blocked bend ends on an allowed shape, and that
the pieces that undo brings back keep the rules.

The tests compare the shots on randomly bent and arranged tables with a slow, plain model of the
cushion. Page tests win every level with the mouse, read pixels back from the canvas, and try touch,
keys, interrupted drags, two tabs, bad saves and bad links.

## Where the brief is silent

- The straight rails are cushions too, and a bounce off one counts.
- A ball that has used up its bounces stops at the next cushion. A post stops any ball.
- **A ball whose bounce would take it off the cloth stops there, and misses.** That only happens to a
  ball that's aimed exactly at a corner, or along a rail from its corner. Any other ball that meets a
  corner bounces off one of its sides, and then off the other if that's in its way. Each counts as a
  bounce, and rounding picks the first side, the same way each time.
- A ball drops once its center crosses the rim of any pocket, even too early or in the wrong color.
- Each level saves one shape. Its history keeps the last 1,000 steps, and ends with a reload or a
  change of level.
- Coming back to a win by undo, redo, My win, a dropped drag or a reload releases no balls. Replay
  does, and so does a click on the table.
- Each arrow key that leaves the table won is a win. So after stepping a peg out of a win, My win goes
  back to the last step that still won.
- A run of arrow keys on one peg is one step to undo. A win ends the run, as does a dropped drag.
- A drag is dropped by Escape, or if the window loses the focus, is resized or is turned.
- A tab that takes another tab's cushion forgets its own undo history.
- If a save fails, a notice says so, and covers a phone's buttons until it's dismissed. If another
  tab saves meanwhile, this one neither follows it nor saves again until it's reloaded.
- No level is locked. A level's first win settles its medal, and opening its hint before then costs
  the star for good.
- A change to the pieces releases no balls, even if it leaves the table won. Each arrow key on a
  piece is one change, and so is each typed number.
- While arranging, pegs and rails can still be dragged, but there's no freehand line.
- Pieces may touch, except for a cue and a post. A fan's own cue balls may overlap each other.
- A new piece goes on the free spot nearest the middle of the room, at its smallest size if need be.
- A parallel fan's place is its first cue, and turning it leaves its cues where they are. A converging
  fan's place is the point that it aims at, and turning it swings its cues round that point.
- A new table is called "My table 1", or the next free number. Names may repeat. They're trimmed, and
  counted in Unicode code points.
- A link leaves the address bar once it's been opened. Deleting the open table, in any tab, goes back
  to the tab's latest level.

## The code

In site/src, rules/ has the geometry and the game, with no vars or views. levels/ has the levels,
and tables/ has My tables and their links. paint/ draws the canvas, session.stet has the page's
state, saves.stet and drawer.stet keep it in the browser, and the other files are its controls.

It uses Stet's look, icons, dialog, menus, tooltips, shortcuts and undo. The list of levels isn't
widgets/tabs, since it's a grid and the arrow keys are for pegs. A win or a refusal isn't a toast,
since its words should stay until they've been read. My tables isn't extra/data_table, since it's a
list of names with no columns.
