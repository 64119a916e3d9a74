# Wrapped at Every Border

This is a conveyor puzzle that you play in a browser. You lay out belts and machines so that every gift
arrives unwrapped at the right door, and then you try to do it for less money. Each country on the way
admits only parcels in its own color, and no machine can see past a parcel's outermost layer, so a parcel
has to carry its directions under its paper. There are ten floors to win, and you can design your own
and send them to friends.

## Start it

The game is written in Stet, whose pages are experimental, and it has only been tried in Chromium. With
Stet and Node 22.15 or later, run this in the project's folder, and open http://127.0.0.1:8080.

    stet run --watch

### Win floor 1

1. Click "Start sorting".
2. Drag along the dashed line, from chute 1 to door A. That lays the belts.
3. Under the floor, pick the red wrapper, above "Wrap", and click the second belt after the chute. Now
   Rubria will let the parcels in.
4. Pick the unwrapper, above "Unwrap", and click the second belt after the crossing into Rubria.
5. Click "Run the batch". The page says "All 3 delivered, for $22.", and you have three stars.

You can pause and scrub through a run, and pick any parcel in the manifest to follow its layers, or to see
why it came back. Each floor has a hint, and `?` lists the keys, which are enough to play with.

### Design a floor and share it

1. On the front page, under "Your floors", click "Start a blank floor".
2. Under the floor, pick chute 1 and click a square at the left edge. Then pick door A, and click five
   squares to the right of the chute.
3. Click "Add a parcel", and then "Play".
4. Drag from the chute to the door, and click "Run the batch". The page says "All 1 delivered, for $4."
5. Click "Share", and then "Copy the link". Whoever opens it gets your floor, and your $4 to match.

A link starts with the site's address, so a friend can open it only if they can reach your site.
`stet release` writes the site to site/dist, which works from any folder of a static host.

## What is proved, and what is only tested

How parcels travel and what they cost are proved for every floor, layout and batch, and so are the main
rules of building, designs and links. What the page draws, how it takes your input and what it keeps in
the browser are only tested.

    stet prove           # checks the proofs
    stet test --scripts  # runs the tests, and needs Chromium

### Proved

The rules for trips, the timetable and prices are stated apart from the code, with their own numbers, in
[laws.stet](site/src/rules/laws.stet), [timetable.stet](site/src/rules/timetable.stet) and
[tariff.stet](site/src/rules/tariff.stet). Working out a trip is proved to end without a panic. The other
proofs say nothing of a call that panics, as it would if a sum overflowed.

- **Trips.** Each parcel of a batch gets the one trip that the rules under [Parcels](#parcels) allow. So it
  never enters a country in the wrong paper, and it's delivered if, and only if, it ends bare at its own
  door. It's returned only when those rules say so, and the cause that it's given is true.
- **Crossings.** A parcel that's refused as it leaves a crossing is refused by the country on the sign, and
  the barrier is down from the tick before it arrives until the tick after.
- **Timing.** Parcels keep to [the timetable](#the-timetable), and the search for a parcel's time to set out
  always ends.
- **Money.** At each tick, the bill is what [the prices](#the-bill) come to for the pieces, and for the sheets
  and returns so far. A parcel from a chute is charged a sheet just where it gains a layer. A run has a
  score if, and only if, it delivers every parcel, and that score is the whole bill. It earns the stars
  that the rules give, and a cheaper one never earns fewer. Par is the bill for the hint's layout.
- **Bests.** Recording a layout changes only that floor's best, and only to a lower bill for delivering the
  whole batch. Merging two sets of bests gives each floor the lower one. No best is negative, and neither
  step raises or drops one. Given a best, a saved layout is offered and replaced just when
  [Bests](#bests) says.
- **Building.** No piece stands where it may not, even in a layout that's read from storage. In play, a click
  or a drag never changes the ground, the fixtures or the stock, and a drag's path reaches its square
  without skipping any. Given the side that was last dragged out of a switch, its new exits are worked out
  as the rules say. A layout that's turned into its saved list of pieces, and back, has the same pieces.
- **Moving.** Given its two squares, a move places its pieces or is refused just as [Moving](#moving) says. It
  changes no other square, and it never loses a piece, makes one or changes its paper, so it's free.
- **Designs.** Whether it's edited or read from a save or a link, a design keeps the limits on its size and its
  parcels. Its chutes are 1 to 4 and in yards, no chute or door is there twice, and every parcel has its
  chute and its door. Two designs file their bests under the same id if, and only if, they're the same
  puzzle.
- **Edits.** Apart from erasing and building, an edit removes just the pieces that can no longer stand. Apart
  from placing a chute and changing the batch, it removes just the parcels whose chute or door has gone.
  Resizing gives the size that it's asked for, and leaves every square and piece inside that as it was.
- **Links.** Any text that opens as a link gives a floor that keeps those rules of designs, has a parcel, and
  comes with a layout that delivers every parcel for exactly its par. If a design's link opens, it gives
  that design's puzzle and title. A saved link opens only as the puzzle that it's filed under, and another
  takes over if, and only if, its par is lower or the saved one no longer opens.
- **Deleting.** The page deletes a floor only after the player has confirmed a deletion.

Three more things are checked each time that they happen. A layout that's recorded for a best has to be
on that puzzle's floor. A link's design is packed again as it's opened, and is refused unless that gives
the same bytes. When the site is built, each hint's layout has to deliver its whole batch.

### Only tested

- **The page.** Tests check that it gives the rules the right puzzle, layout and tick, and they compare what
  it draws and says with answers that were worked out by hand. That includes the signs of crossings that
  refuse nobody, barriers lifting, and the reason that's given for a refused move.
- **Input.** Tests check which pieces a click, a drag or a key builds, and where, at each zoom. They cover
  Undo, remembering a switch's last drag and putting the changed switch on the floor, and a move's two
  squares, its preview and calling it off. They also cover panning, double clicks, and the floor's staying
  put while it's held. The fingers are Chromium's simulated ones.
- **The designer.** Tests check its gestures and fields, what it says went, and when it offers "Share". They
  cover what each edit but resizing does to the design, such as a chute taking its parcels along. Edits,
  like moves, are also compared with a plain model.
- **Saves.** Tests check when a best is recorded, that nothing else changes one, and that the layout on offer
  is for the best that's shown. They cover saving as text, two tabs, full storage, an earlier version's
  saves, and finding and reading damaged ones. They check that opening, editing or deleting a floor leaves
  the others alone, that the floor that's deleted is the one that was asked about, and that nothing else
  erases a save.
- **Links.** Tests check that a won design's link does open, with its author's layout and within the limit,
  that the player is offered the tools for that layout, and that a link that's cut short doesn't open.
  Links are compared with bytes that were written by hand from [the format](#a-links-format).
- **The ten floors.** Tests check that they're read from their drawings, that each parcel starts in a chute,
  that each par can be reached with drags and clicks, and that none has a design's id.
- **The built site.** Scripts [serve it from a folder](site/test/served-from-a-folder.mjs),
  [kill Chromium after a win](site/test/killed-after-a-win.mjs),
  [fill or block its storage](site/test/shared-with-no-room.mjs) and
  [pan with a mouse](site/test/panned-with-a-mouse.mjs).

## The rules

### Parcels

- A country admits only parcels whose outermost layer is its own color. That's checked on the way in, and
  once inside, a parcel may be in any paper or none. A yard isn't a country, and admits anything.
- A wrapper adds a layer on the outside, and an unwrapper takes the outside one off. Nothing else changes
  the paper, so layers come off in exactly the reverse of the order they went on.
- A parcel leaves each square the way that the square sends it. A switch decides from the outermost layer
  alone. It can pick out bare gifts, but it can't read their addresses.
- A parcel is delivered only when it reaches its own door with no wrapping left. Every parcel's fate is
  listed.
- A parcel is returned if a border refuses it, which comes before whatever is behind the border. It's also
  returned if it runs out of belt, is led into a gap or a chute, reaches a door that can't take it, meets
  an unwrapper when it's bare, or meets a wrapper when it has the most layers, which is five.
- A parcel is returned if it would come back to a square in the same paper, or pass its 300th square.

A crossing that faces a square of a country has that country's sign and barrier. Any other has those of
the country that it stands in, or in a yard is a "Free port", with no barrier. A barrier stays down for a
parcel that's refused there.

### The timetable

A parcel moves one square in each tick. Once it has set out, it never shares a square with another, or
moves onto one as another leaves it. Its turn comes two ticks after the one before it sets out, and its
chute holds it until the first tick from then on when its whole way is clear. Its fate is known from the
tick after its last stop, and a batch ends at the first tick when every fate is known.

### The bill

A belt costs $1, an unwrapper $4, a wrapper $5, a switch $8, a sheet of paper $2 and a return $25.
Delivering everything earns one star, a bill at most a fifth over par earns two, and par earns three. Par
is the bill for the layout in the floor's hint, and a cheaper one may exist.

### Building

No piece can stand on a gap or on a fixture, which is a chute, a door or a crossing. A wrapper can stand
only in a yard, with a paper that's in stock. Belts merge, but don't cross.

A drag lays belts. A click places the machine in hand, and a second click turns it, or swaps a switch's
exits. Undo goes back 200 steps, and clearing the floor asks nothing.

Dragging belts out of a switch aims its two exits. When a drag leaves it by a new side, the side that was
last dragged out of it stays an exit. The other exit moves, and takes the same parcels as before. Clicking
the switch, to swap its exits or to change its paper, doesn't change which side stays. If no drag has left
it since it was placed or moved, or since the last Undo, Redo or replacing or reopening of the layout, it
gives up the exit that's of less use.

### Moving

With "Move", whose key is `M`, drag any piece to another square. Only where the drag starts and ends
matters, and the piece shows under the pointer on the way.

- On an empty square, it keeps its facing, and leaves its old square empty.
- On another piece, the two trade places, and each square keeps its direction. If either is a switch,
  both keep their own exits instead.
- If either piece couldn't stand on its new square, nothing changes, and the page says why.
- A click, or a drag from a square with no piece, changes nothing.

A piece keeps its paper, and a move is free. It's saved, calls back a run and is one step of Undo, unless
it leaves the layout as it was, as a trade of two belts does. Escape, a second finger or a change of tools
calls it off.

With the keys, Enter picks up the piece under the cursor, the arrows carry it, and Enter puts it down.
Until then, Shift with an arrow lays no belt and Delete erases nothing. Pressing on the floor, or taking
the focus from it, calls the move off too.

### Zooming and pressing

Every floor opens whole, in play or in the designer, and can be zoomed until a square is at least 44
pixels on a screen that's 360 wide. Use the buttons under it, two fingers, Ctrl with the wheel, or `+`,
`-` and `0`. Two fingers, the wheel or the middle button pan it, but never out of sight, and it follows
the keyboard's cursor. None of this changes the layout, the run or what Undo does.

One finger builds. A second calls off the first one's drag, and nothing is built until both have lifted.
A drag that leaves the frame stops at the last square that shows.

The end of a run never moves the floor under a finger or a held button. A win counts at once, but the
verdict, the stars and the best above the floor wait until it's let go.

Opening a floor never changes it. For half a second after a click or a tap opens any screen, as "Design"
and "Play" do too, a press within 50 pixels of it is taken for the rest of a double click, and does
nothing. Any other press counts, however quick.

### Bests

A best is the lowest bill for delivering a whole batch. The layout that earned it is kept, and "Back to my
best" restores that as one step of Undo. The kept layout is offered only if it's undamaged, and delivers
every parcel for exactly the best that's shown. While it's on offer, only a lower bill replaces it. A best
that has none to offer, such as one from an earlier version, keeps its stars, and gains a layout from the
first run that equals or beats it.

Two floors are the same puzzle when their size, ground, fixtures, stock and batch match. A best and its
kept layout belong to the puzzle, so every design and friend's floor with that puzzle shows them, and they
outlast any edit or deletion. The ten floors stand apart, even from an exact copy.

### Designing

A design starts blank, or as a copy of one of the ten floors, a friend's or your own. A copy has the
floor's title, and no layout. A blank one is 8 by 5, all yard, with every paper in stock.

- Its title has 1 to 40 characters, which can't all be spaces. A character is a Unicode code point, so a
  combining mark, or each part of a joined emoji, counts as one. A title that's empty or too long is
  dropped on leaving its field, and the one from before comes back.
- Its size is from 3 by 3 to 16 by 10. Resizing keeps the top left and all that's inside the new size, and
  new squares are gaps. A typed size waits for Enter or for leaving its field. Escape drops it, and one
  that's out of range is refused. The field's arrows resize at once.
- Its squares are painted by dragging, as gap, yard or a country. Lands may touch without a crossing, and
  that border is drawn and checked too.
- Chutes 1 to 4 go in yards, and doors A to E and crossings go on any ground. Each goes where a click or a
  drag ends, in place of whatever is there. Placing a chute or a door again moves it, with its parcels.
  Clicking a crossing again turns it. The eraser takes fixtures and pieces, and leaves the ground.
- Its stock is any of the four papers, or none.
- It has up to 12 parcels, in order, each with a chute, a door and up to five layers of any paper. Without
  parcels it can be built on, but not run.

An edit removes whatever can no longer stand: pieces, fixtures, and the parcels of a chute or a door that
went. The page says what went, and one Undo brings it all back. Designing and playing share one history,
in which a typed size, or a spell of typing in the title, is one step. The keys work as in play.

### Sharing

Once a design has a best with a kept layout, that best is its par and it can be shared. Until then the
page says what's missing, and shows no par or stars.

A link opens its floor for play, empty, with the author's title and par, and their layout as its hint. It
earns no best, and changes no design. If the hint has a switch for a paper that no parcel could wear, the
player is offered that switch too, since par might otherwise be out of reach.

The floor is listed under "From friends" until it's deleted, which also deletes the player's layout there.
Another link to the same puzzle opens the same entry. If its par is lower, its par, title and hint take
over, and otherwise nothing changes.

A link that's cut short, can't be read, breaks a rule of designing, has no parcels, or whose layout
doesn't deliver them all, is refused whole, and nothing is saved.

### Saving

Layouts, bests, friends' floors and designs, even unfinished ones, are saved in the browser, and outlast
its being killed. After a crash they come back a moment after the page opens, and a move that's made in
that moment wins over them.

**Earlier versions.** What an earlier version saved still opens, and is never changed. Its layout stands in
until this version has saved that floor, even as empty, and is ignored from then on. Of its best and this
version's, the lower counts.

**Tabs.** Tabs share what's saved, and a tab that's behind doesn't save over another's work. If it missed a
save, it catches up at your next move, and tells you that the move wasn't made. If it fell behind because
its own save failed, it says that it can't save that floor, until it's reloaded. A tab whose floor is
deleted in another says that it's gone, and needs a reload before a friend's link opens that floor again.
If a layout or a design has gone without the tab's hearing of it, the next change saves it again.

**Damage.** A damaged save keeps every best, piece, square, paper and parcel that can be read and can still
stand, so it starts empty if nothing can be read. The page says so each time that it opens, until the save
is replaced. A best that's negative or isn't a whole number is damaged, and other edited bests are
believed. A design whose title is lost is "Untitled floor", and one whose size is lost gets the least that
holds its squares. A friend's floor can't be trusted in part, so a damaged one is listed as unreadable
until its link is opened again, and the player's layout and best wait for that.

**Full or blocked storage.** The page warns, and a win that couldn't be saved still counts in that tab until
it's reloaded, so its design can be shared with that bill and layout. It's saved at that floor's next win,
if there's room by then. On one of the ten floors, its best alone also goes with any other floor's win. A
design's or a friend's floor's saved best is replaced only along with its kept layout, so what could be
shared before still can be after a reload.

## Limits

- With storage full, a layout, design or friend's floor that wasn't saved is lost on leaving the floor.
- Of two saves at the same instant, from two tabs, one may be lost.
- Old puzzles' bests and kept layouts are never cleared, even when no floor has that puzzle any more.

## A link's format

A link is the site's address, `?shared#`, and then these bytes in URL-safe base64, without padding. It
has no par, which is worked out by running its layout. The longest has 784 characters after the address.

| Bytes | What they hold |
|-|-|
| 1 | The format's version, which is 1 |
| 2 | The width, and then the height |
| 1 | The stock: the sum of 1 for red, 2 for green, 4 for blue and 8 for gold |
| 1 | The number of parcels |
| 1 for each square | 0 for a gap. Otherwise 16 × (1 + its country's *paper*, which is none in a yard) + its *fixture* |
| 8 for each parcel | Its chute's column and row, from 0; its door, from 0 for A; and five *papers*, from the inside out, with any nones last |
| 1 for each square | The *piece* there in the author's layout |
| 1 | The title's size in bytes |
| The rest | The title, in UTF-8 |

- Squares go a row at a time, from the top left.
- A *paper* is 0 for none, 1 red (Rubria), 2 green (Verdania), 3 blue (Azuria) or 4 gold (Aurelia).
- A *way* is 0 for up, 1 right, 2 down or 3 left.
- A *fixture* is 0 for none, 1 to 4 for that chute, 5 to 9 for doors A to E, or 10 + *way* for a crossing.
- A *piece* is 0 for none, 4 + *way* for a belt, 8 + *way* for an unwrapper, or 8 + 4 × *paper* + *way*
  for a wrapper. A switch is 32 + 16 × the *paper* that it picks out + 4 × that paper's *way* + the
  others' *way*.

## The code

The page starts in site/src/app.stet. Apart from tests, each folder there imports only those above it in
this table.

| Folder | What it has |
|-|-|
| rules/ | The game, with no page in it. Start with trip.stet and laws.stet |
| levels/ | The ten floors, drawn as text, each with the layout that sets its par |
| saves/ | The keys and formats of what's kept in the browser. wins.stet saves a win, and undoable.stet saves a layout or a design |
| art/ | The SVG drawings, and the motion of parcels |
| parts/ | What any screen may use, such as the dialog, the wording and the playback of a run |
| workbench/ | What playing and designing share: the frame, the header, the rack of tools, the zoom and the pointers |
| play/ | The screen for playing one floor |
| design/ | The designer, and sharing |
| friends/ | Opening a link, and keeping its floor |
| home/ | The front page, which also deletes floors |
| testing/ | The page tests' helpers, for what a player does and for what's in storage |

A test goes in the folder of the code that it's about. Tests of saving a layout are in saves/worksheet.tests,
of saving a win in saves/wins.tests, and of saving a design in design/desk.tests. What damage or a crash
leaves of layouts and bests is in saves/damage.tests and saves/crash.tests. The tests' sample floors are in
rules/samples.tests, and the scripts are in site/test.

Of Stet's parts, it uses the look, data_table, sortable, undo, icons, dialog, toasts, tooltips,
shortcuts, gestures, and zoomable's rules and buttons. It leaves out the Zoomable view, which pans by one
finger and by the arrows, since here those build. It leaves sortable out of Move, since that shifts a
list's other rows along, and a move leaves every other square alone. It leaves out panes, since the floor
already scales to the room that it has. The bill's four lines are a description list, with nothing to
sort, and not a data_table. "Design" and "Play" are the look's segmented buttons, since each leads to a
whole screen with its own address. "Columns" and "Rows" are number fields, and not a combobox, since
there's nothing to search.
