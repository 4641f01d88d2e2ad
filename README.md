# Draw the Cushion

This is a billiards puzzle in which you can't aim. Each level fixes a fan of shots, and you bend the
edge of the table until they all bank into their pocket. It's for curious players, who find the
ellipse, the parabola and the hyperbola by hand over fourteen levels, and can then make and share
tables of their own.

## Run it, and win First Bend

You need Stet, and Node 22.15 or later.

1. Run `stet run --watch` in this folder, and open the address that it prints. The page shows First
   Bend, with "1 of 7 lined up".
2. Click the brass peg on the top rail, and press Shift+Up fifteen times. You could drag it up
   instead.
3. The count reaches "7 of 7", the balls are released, and an ellipse is chalked along their
   bounces.

`stet prove` proves the claims, and `stet test` runs the tests, some of them in Chromium.
`stet test --scripts` also has real tabs save at the same moment.

Stet's pages are experimental. This one has been tried only in Chromium, and never on a real phone.
Its sound hasn't been checked by ear.

## The rules, and what's proved of them

Each part below gives its rules, and then says what's proved. **Anything else is only tested.** The
proofs have three gaps in common:

- **The page is only tested.** It passes on the player's moves and the time, enables the buttons,
  saves each finished move under the right table, and paints what the rules work out.
- **The measuring is only tested.** That means where a line crosses the cushion, the cushion's
  direction there, the room round each piece, and a path's length. The tests compare shots on random
  tables with a slow, plain model. Where a proof says that a ball scores, it means by the path that
  the game worked out.
- **No proof rules out a panic,** which drops the move and shows "Something went wrong." A few things
  are checked that way on every call, such as that a ball has a cushion ahead of its cue.

### Shots

- A ball runs straight to the first thing in its way, and ignores other balls. It leaves a cushion at
  the angle it arrived. The straight rails are cushions too.
- A post stops a ball, and so does a cushion once its bounces are used up. It drops when its center
  crosses the rim of any pocket.
- It scores only in its own pocket, after exactly the required bounces. Its path is then drawn solid,
  and is otherwise dashed, though paths may cover one another.
- A ball that meets a corner bounces off one side, and then off the other if that's in its way. Each
  counts as a bounce, and rounding picks the first side, the same way each time.
- No ball leaves the cloth. If a bounce would take it off, it stops there and misses. That only
  happens when it's aimed exactly at a corner, or along a rail from its corner.

It's proved that each path is what its ball would do alone on the table as it is now. It turns only
by reflection, to within 1e-10, and each run ends at the nearest cushion, post or pocket that was
found. A ball scores just as the rule says, and a table is solved just when they all do. A bounce
that's due is taken just when a check finds that it stays on the cloth. It's only tested that this
check is right, that every crossing is found, that directions have a length of 1, and that no ball
starts inside a post or a pocket.

### Bending and undoing

- You can drag a peg, or the wood beside it to slide its whole stretch. If you draw freehand across
  the dotted tracks, the pegs jump to your line, each as near as the obstacles let it.
- For small moves, turn on **Fine**, hold Shift, or Tab to a peg and use the arrow keys.
- The pegs stay on their tracks, and the cushion stays clear of every piece. Such a shape is *allowed*.
- Escape drops a drag, and so does a window that loses the focus, is resized or is turned.
- Each drag is one step to undo, and so is **Reset**, which only unbends. So is a run of arrow keys
  on one peg, which ends at a win or a dropped drag.
- The history ends with a reload or a change of table. It keeps the last 1,000 steps, so holding an
  arrow key on a piece can push earlier changes and wins out of it.

It's proved that the cushion always has an allowed shape, by a check that leaves out no piece. A bend
gets to any allowed shape that it asks for, and otherwise takes no peg the wrong way or too far. A
freehand line leaves no peg short of a step that's allowed. Dropping a drag puts everything back
exactly. Undo, Redo and Reset get to their shape if it's allowed, with the right pieces. No move
changes a level, a shared table, or any table's rails and tracks. It's only tested which shape a drag
asks for, that the game bends toward it, and that the history holds the right steps. The check
measures a polygon, and in the tests the curve itself comes at most half a unit nearer.

### Winning

- A table is won when every shot scores and nothing is being dragged. Letting go of the cushion then
  releases the balls in a glowing pattern, and so does each arrow key on a peg that leaves it won.
- Undo, Redo, My win, a dropped drag, a reload and a change to the pieces release no balls. **Replay**
  does, and so does a click on the table.
- The balls follow the previewed paths, and a new shape ends their roll.
- No level is locked. **Hint** chalks one answer. A level's first win settles its medal, and earns a
  star unless its hint has ever been opened before then.
- A win on a table of one bounce chalks a curve for each fan. Its foci are the pocket's center, and
  the fan's cue or the point that it aims at. A parallel fan has a parabola, with its focus at the
  pocket and its axis along the shots.
- Each bounce lies on one such curve, and the middle one is chalked, or one of the two middle ones. A
  pocket is wide, so on a level the other bounces may stand a little off it. On a made or shared table
  they can be far from it.

It's proved that a winning release or arrow key starts a roll, whose waves each have a ball for every
shot. Each ball keeps a steady speed along its own path, which never changes under it. Only a solved
table earns a medal, the star goes by the hint on record, and nothing changes the medal afterward.
The right number of curves is chalked, but their foci, and that each is the middle one, are only
tested.

### My win

- Every level and table remembers the last cushion with which it stood won, whether by a drag, a key,
  Undo, Redo or a change to its pieces. Only a later win there replaces it. Passing through a win in
  the middle of a drag doesn't count, but each arrow key that leaves the table won does.
- That win is saved, and no link holds it. A new table, a copy or a save from before My win has none,
  unless it's won as it stands.
- **My win,** or the W key, puts every peg back there, while playing or arranging. It's one step to
  undo, is saved, and ends any roll. It's disabled when there's no win, when the pegs are there
  already, and during a drag.
- It never moves a piece or changes a medal, so on a table that has been changed the count may fall
  short.
- If a piece is now in the winning cushion's way, or on its wrong side, no peg moves. The piece is
  ringed in red, a notice says why, and the win is kept for when the piece is gone. The page may
  itself put a new piece in such a spot.

It's proved that saving a solved table makes its cushion the remembered win, and that saving an
unsolved one, a hint or a new name leaves that alone. With none on record, only the saved cushion can
count, and only if it wins. My win puts every peg back unless it's disabled or blocked, and otherwise
moves none. It never moves a piece, starts a roll or changes a medal.

### Tables of your own

**Make a table** copies the open table, with its cushion as it stands, into **My tables**. There it
can be opened, copied, renamed and, after confirming, deleted. It keeps the original's rails, pegs and
tracks, has no Hint and earns no medal. It's called "My table 1", or the next free number. Names may
repeat, are trimmed, and have 1 to 40 Unicode code points.

**Arrange** lets you add, select, move and remove pieces, and type their numbers. Those are whole
units of a room of 1000 by 700, and degrees clockwise from east. Drag a piece, or choose it under
**Piece**, Tab to the table and use the arrow keys or Delete. Pegs and rails can still be dragged, but
there's no freehand line.

- A table has one to four fans, amber or blue, of 2 to 24 balls, and needs exactly 1, 2 or 3 bounces.
- It has at most one pocket of each color, of radius 18 to 40, and up to six posts and two pillars, of
  radius 10 to 60.
- Pieces stay in the room, and keep a level's distance from the cushion, both as it stands and unbent.
  They never overlap, and may touch unless they're a cue and a post. A fan counts as its cue balls,
  which may overlap each other.
- A change that breaks a rule is refused with the reason, and a dragged piece stays at its last
  allowed spot. Any other is saved, ends any roll, and is one step in the same history as the bends.
  Each arrow key is one change, and so is each typed number.
- A new piece goes on the free spot nearest the middle of the room, at its smallest size if need be. A
  new fan spreads from one cue, between a first and a last direction.
- **Aim** turns any fan. A parallel fan's place is its first cue, and its cues stay where they are. A
  converging fan's place is the point that it aims at, and its cues swing round that.

It's proved that a table in play keeps those numbers and sizes, and has passed the checks for the
room, for overlaps and for the cushion. Outside a drag, a change is made just when it passes them. It's
only tested what each change asks for, where a new piece goes, and that the reason given is right.

### Links

- **Share** works only if your table is won as it stands and isn't won unbent, and otherwise says which
  is wrong. It copies and shows a link of at most 2,000 characters, 300 of which are left for the
  page's address.
- The link's table opens unbent and plays like a level, with the maker's cushion as its Hint. It joins
  My tables, marked as shared, with its medal, and can be copied or deleted. The link then leaves the
  address bar.
- The same link resumes it, and different tables never share progress, whatever their names.
- A link is refused if it's cut short, can't be read, or holds a table that Share wouldn't have given.
  Nothing saved changes. That includes a link whose win went through the rails. If its table is in My
  tables already, it still opens from there with its medal and its remembered win, though that cushion
  and its Hint don't score.

It's proved that a link is read back with the same name, pieces and winning cushion, and that it
plays as its maker's table does. That its cushion wins, and that it isn't won unbent, are checked each
time a link is opened.

### Saves and tabs

- Each level and table saves one shape in the browser, under its own key, and never in the middle of a
  drag. Older saves had one key for all the levels and one for all the tables, and still count
  wherever there's no newer save.
- A reload keeps the tab's own level or table, and doesn't count as opening it. A new tab with no link
  starts on whatever was opened last in any tab. If a tab's table is deleted in any tab, or its save
  is damaged, the tab goes back to its latest level.
- Choosing what's open already leaves its game as it is, but counts as opening it.
- Tabs on the same table share its cushion, pieces, name and win. A tab that takes another's move
  forgets its own history. If both move at the same instant, either move may stand.
- Nothing done with one table, in any tab, loses or changes another, however close the timing. A tab
  keeps its moves, wins, selection and history meanwhile.
- **A failed save is the exception to those two rules.** A notice says that it failed, and covers a
  phone's buttons until it's dismissed or a save works. The tab tries again as it next saves. But if a
  table's save has failed, and another tab then saves any table, this one neither follows nor saves
  its tables until it's reloaded. The same goes for levels. The unsaved work is then lost, even if
  there's room again, and the notice doesn't say so.
- A saved table that breaks the rules stays listed, and can't be opened or copied. A level ignores a
  saved shape that it doesn't allow.
- A save that can't be read is left out with no message, which costs one level or table, or all those
  of an older save. Its text is kept in the browser's storage, where the page doesn't show it.

It's proved that saving a move or a hint, and adding or renaming a table, leave every other level and
table as it was. Adding a table again changes nothing, and a move never brings back a deleted one or
rearranges a shared one. Reading the saves back gives each its own save, or else its older one. Which
keys the page writes or removes, and all that tabs do to each other, are only tested.

### Small screens

On a phone, held either way, the table takes all the room that it can. The table, the bounces, the
count and the buttons for play are in sight together, the page doesn't scroll, and the table doesn't
move under a finger. If My win, the levels, My tables, the level's words, the sound and the help don't
fit, they're under **More**, which My win closes. In a low window the words scroll, but First Bend
gives up a little of the table to show its words whole. All of this is only tested, in windows from
320 by 568 up.

## The code

It's all in site/src.

| Where | What it holds |
|-|-|
| rules/ | The geometry and the game are here, with no vars or views. |
| levels/, tables/ | These have the levels, and My tables with their links. |
| saves/ | This keeps them in the browser, and knows which is open. Start with saves.stet. |
| session.stet | This has the game in play, which moves.stet and table_actions.stet act on. |
| paint/ | This draws the canvas. The other files beside app.stet are the page's controls. |
| helpers/, tabs/ | These have the page tests' helpers, and the tests of several tabs. |

The page uses Stet's look, icons, dialog, menus, tooltips, shortcuts and undo. The list of levels isn't
widgets/tabs, since it's a grid and the arrow keys are for pegs. A win or a refusal isn't a toast,
since its words should stay until they've been read. My tables isn't extra/data_table, since it's a
list of names with no columns.
