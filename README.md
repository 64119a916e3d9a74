# Wrapped at Every Border

A conveyor puzzle for the browser, in ten floors. Each country admits only parcels in its own color,
and no machine can see past a parcel's outermost layer. Lay out belts, wrappers, unwrappers and
switches so that every gift arrives bare at the right door, and then try to do it for less. Then design a
floor of your own, and send it to a friend by link.

    stet run --watch     # serves it at http://127.0.0.1:8080
    stet test --scripts  # needs Node 22.15 or later, and Chromium
    stet prove
    stet release         # writes site/dist, which works from any folder of a static host

It's written in Stet, whose pages are experimental. This one has only been tried in Chromium.

## Playing

Drag across the floor to lay belts. Pick a machine and click to place it, and click it again to turn
it. Drag belts out of a switch to aim its two exits, and click it to swap them. Then run the batch.
You can pause and scrub through a run, and pick any parcel in the manifest to follow its cutaway.
Each floor has a hint, and `?` lists the keys, which are enough to play with.

When a drag leaves a switch by a new side, the side that was last dragged out of it stays an exit. The
other exit moves, and takes the same parcels as before. Clicking the switch, to swap its exits or to
change its paper, doesn't change which side that is. If no drag has left it since it was placed or
moved, or since the last Undo, Redo or replacing or reopening of the layout, it gives up the exit
that's of less use.

Every floor opens whole, and can be zoomed until a square is at least 44 pixels on a screen that's 360
wide. Use the buttons under it, two fingers, Ctrl with the wheel, or `+`, `-` and `0`. Two fingers,
the wheel or the middle button pan it, but never out of sight, and it follows the keyboard's cursor.
One finger builds. A second calls off the first one's drag, and nothing is built until both have
lifted. None of this changes the layout, the run or what Undo does. A drag that leaves the frame
stops at the last square that shows.

The end of a run never moves the floor under a finger or a held button. A win counts at once, but the
verdict, the stars and the best above the floor wait until it's let go.

Opening a floor never changes it. For half a second after a click or a tap opens a floor, or any other
screen, a press within 50 pixels of that click is taken for the rest of a double click, and does
nothing. "Design" and "Play" each open a screen. Any other press counts, however quick.

### Moving a piece

With "Move", whose key is `M`, drag any piece to another square. Only where the drag starts and ends
matters, and the piece shows under the pointer on the way.

- On an empty square, it keeps its facing, and leaves its old square empty.
- On another piece, the two trade places, and each square keeps its direction. If either is a switch,
  both keep their own exits instead.
- On a gap, a chute, a door or a crossing, it goes back, and the page says why. So it does if it, or the
  piece that it would trade with, is a wrapper that would end up outside a yard.
- A click, or a drag from a square with no piece, changes nothing.

A piece keeps its paper. A move never loses a piece or makes one, so it's free, and it changes no square
but those two. It's saved, calls back a run and is one step of Undo, unless it leaves the layout as it
was, as a trade of two belts does. Escape, a second finger or a change of tools calls it off.

With the keys, Enter picks up the piece under the cursor, the arrows carry it, and Enter puts it down.
Until then, Shift with an arrow lays no belt and Delete erases nothing. Pressing on the floor, or taking
the focus from it, calls the move off too.

## Designing

Under "Your floors", start a design, blank or as a copy of any floor: one of the ten, a friend's or your
own. A copy has the floor's title, and no layout. A blank one is 8 by 5, all yard, with every paper in
stock. A design has:

- A title of 1 to 40 characters, which can't all be spaces. A character is a Unicode code point, so a
  combining mark, or each part of a joined emoji, counts as one. A title that's empty or too long is
  dropped on leaving its field, and the one from before comes back.
- A size from 3 by 3 to 16 by 10. Resizing keeps the top left, and never removes anything that's inside
  the new size. New squares are gaps. A typed size waits for Enter or for leaving its field, and is one
  step of Undo. Escape drops it, and one that's out of range is refused. The field's arrows resize at once.
- Squares that are painted by dragging, as gap, yard or a country. Lands may touch without a crossing,
  and that border is drawn and checked too.
- Chutes 1 to 4, in yards only, and doors A to E and crossings on any ground. Each goes where a click or
  a drag ends, in place of whatever is there. Placing a chute or a door again moves it, with its parcels.
  Clicking a crossing again turns it. The eraser takes fixtures and pieces, and leaves the ground.
- A stock of any of the four papers, or none.
- Up to 12 parcels, in order, each with a chute, a door and up to five layers of any paper.

An edit removes whatever can no longer stand: pieces, fixtures, and the parcels of a chute or a door
that went. The page says what went, and one Undo brings it all back. Designing and playing share one
history, in which a spell of typing in the title is one step. Zoom, fingers and keys work as in play.

A design without parcels can be built on, but not run. Once it has a best, with its kept layout, that
best is its par and it can be shared. Until then the page says what's missing, and shows no par or stars.

Two floors are the same puzzle when their size, ground, fixtures, stock and batch match. A best and its
kept layout belong to the puzzle, so every design and friend's floor with that puzzle shows them, and
they outlast any edit or deletion. So a deleted friend's floor that's opened again is empty, but has its
best. The ten floors stand apart, even from an exact copy.

## Sharing

A link opens its floor for play, empty, with the author's title and par, and their layout as its hint.
It earns no best, and changes no design. The floor is listed under "From friends" until it's deleted,
which also deletes the player's layout there. Another link to the same puzzle opens the same entry. If
its par is lower, its par, title and hint take over, and otherwise nothing changes. If a friend's floor is
deleted in another tab, this tab needs a reload before its link opens it again.

A link that's cut short, can't be read, breaks a rule of designing, has no parcels, or whose layout
doesn't deliver them all, is refused whole, and nothing is saved.

If the hint has a switch for a paper that no parcel could wear, the player is offered that switch too,
since par might otherwise be out of reach.

### A link's format

A link is the site's address, `?shared#`, and then these bytes in URL-safe base64, without padding. It
has no par, which is worked out by running its layout. The longest has 784 characters after the address.

| Bytes | What they hold |
|-|-|
| 1 | The format's version, which is 1 |
| 2 | The width, and then the height |
| 1 | The stock: the sum of 1 for red, 2 for green, 4 for blue and 8 for gold |
| 1 | The number of parcels |
| 1 for each square | 0 for a gap. Otherwise 16 × (1 + its country's *paper*, which is none in a yard) + its *fixture* |
| 8 for each parcel | Its chute's column and row, from 0; its door, from 0 for A; and five *papers*, from the inside out, with any nones last |
| 1 for each square | The *piece* there in the author's layout |
| 1 | The title's size in bytes |
| The rest | The title, in UTF-8 |

- Squares go a row at a time, from the top left.
- A *paper* is 0 for none, 1 red (Rubria), 2 green (Verdania), 3 blue (Azuria) or 4 gold (Aurelia).
- A *way* is 0 for up, 1 right, 2 down or 3 left.
- A *fixture* is 0 for none, 1 to 4 for that chute, 5 to 9 for doors A to E, or 10 + *way* for a crossing.
- A *piece* is 0 for none, 4 + *way* for a belt, 8 + *way* for an unwrapper, or 8 + 4 × *paper* + *way*
  for a wrapper. A switch is 32 + 16 × the *paper* that it picks out + 4 × that paper's *way* + the
  others' *way*.

## What's saved

Your layouts and best bills are saved in the browser, and outlast its being killed. After a crash
they come back a moment after the page opens, and a move that's made in that moment wins over them.

What an earlier version saved still opens, and is never changed. Its layout stands in until this
version has saved that floor, even as empty, and is ignored from then on. Of its best and this
version's, the lower counts.

From a damaged save, every piece and best that can be read is kept, and the rest are left out. A piece
that can't stand on its square is damaged, and so is a best that's negative or isn't a whole number.
Other edited bests are believed. If nothing can be read, as when the text isn't JSON, the floor or the
bests start empty. Either way the page says so, each time that it opens, until the save is replaced.

The layout that earned each floor's best is kept, and "Back to my best" restores it, as one move that
Undo takes back. Only a lower bill replaces it, and clearing the floor asks nothing. It's offered only
if it's undamaged, and delivers every parcel for exactly the best that's shown. A best that has no such
layout, such as one from an earlier version, keeps its stars, and gains one from the first run that
equals or beats it.

Tabs share what's saved, and a tab that's behind doesn't save over another's work. If it missed a
save, it catches up at your next move, and tells you that the move wasn't made. If it fell behind
because its own save failed, it says that it can't save that floor, until it's reloaded.

Designs, even unfinished, and friends' floors are saved by the same rules. A damaged design keeps every
square, paper, parcel and piece that can be read and can still stand. If its title is lost it's "Untitled
floor", and if its size is lost it's the least that holds its squares. A friend's floor can't be trusted
in part, so a damaged one is listed as unreadable until its link is opened again, and the player's layout
and best wait for that. A tab whose floor is deleted in another says that it's gone. If it missed the
deletion of a design, its next edit saves that again, as with any save that has gone.

With storage full or blocked, the page warns, and a win that couldn't be saved still counts in that tab
until it's reloaded. So its design can be shared, with that bill as par and that layout as the hint. It's
saved at that floor's next win, if there's room by then. A design's or a friend's floor's saved best is
replaced only along with its kept layout, so what could be shared before still can be after a reload.

There are three limits:

- With storage full, the page warns, and the layout, design or friend's floor that wasn't saved is lost
  on leaving the floor.
- Of two saves at the same instant, from two tabs, one may be lost.
- Old puzzles' bests and kept layouts are never cleared, even when no floor has that puzzle any more.

## The rules

From the brief:

- A country admits only parcels whose outermost layer is its own color.
- Wrappers come off in exactly the reverse of the order they went on.
- A switch decides from the outermost layer alone.
- A delivery counts only when a parcel reaches its own address with no wrapping left.
- Every parcel's fate is listed.

Decided here:

- Wrappers stand only in the post office's yards. A yard isn't a country, and admits anything.
- A color is checked on the way into a country. Once inside, a parcel may be in any paper, or none.
- A crossing that faces a square of a country has that country's sign and barrier. Any other has those
  of the country that it stands in, or in a yard is a "Free port", with no barrier. A barrier stays down
  for a parcel that's refused there.
- A switch can pick out bare gifts, but it can't read their addresses.
- A parcel holds five layers at most. It's returned if it meets a wrapper when it's full, or an
  unwrapper when it's bare.
- A parcel is returned if a border refuses it, which comes before whatever is behind the border, or
  if it runs out of belt, is led into a gap or a chute, or reaches a door that can't take it.
- A parcel is returned if it would come back to a square in the same paper, or pass its 300th square.
- Belts merge, but don't cross. A parcel's turn comes two ticks after the one before it sets out,
  and its chute then holds it until its way is clear.
- A belt costs $1, an unwrapper $4, a wrapper $5, a switch $8, a sheet of paper $2 and a return $25.
- Delivering everything earns one star, a bill at most a fifth over par earns two, and par earns
  three. Par is the bill for the layout in the floor's hint, and a cheaper one may exist.

## What's proved

These hold for every floor, layout and batch. The rules for trips, the timetable and prices are stated
apart from the code, with their own numbers, in [laws.stet](site/src/rules/laws.stet),
[timetable.stet](site/src/rules/timetable.stet) and [tariff.stet](site/src/rules/tariff.stet).

A trip:

- A parcel never enters a country unless its outermost layer is that country's color.
- A wrapper adds one layer on the outside, an unwrapper takes the outside one off, and nothing else
  changes the paper. No parcel has more than five layers.
- A parcel leaves each square the way that the square sends it, for the next square in that
  direction, and a switch goes by the outermost layer alone.
- A parcel counts as delivered if, and only if, it ends at its own door with no wrapping.
- A parcel never goes over a gap or into a chute, is never on one square twice in the same paper, and
  never passes its 300th square.
- The rules allow just one trip for a parcel, and that's the one that it gets. So it's returned when
  they say so and only then, and the cause that it's given is true.
- Working out a trip always ends, without a panic. A batch has one trip, with its fate, for each
  parcel.

A crossing:

- A parcel that's refused as it leaves a crossing is refused by the country on its sign, and the barrier
  is down from the tick before it arrives until the tick after. How other crossings are signed, and that a
  barrier does lift for other parcels, are only tested.

The timetable:

- From its chute to its last stop, a parcel never shares a square with another, or moves onto one as
  another leaves it.
- Each parcel sets out at the first tick that allows that, from its turn on. The search for that tick
  always ends.
- A parcel moves one square in each tick, and its fate is known from the tick after its last stop,
  and no sooner. A batch ends at the first tick when every fate is known.

The money:

- At each tick, the bill is the prices above for every piece, for each sheet that has gone on so far,
  and for each return so far. For a parcel that starts in a chute, a sheet is charged just where it
  gains a layer.
- A run has a score if, and only if, every parcel was delivered, and the score is the whole bill.
- A score earns the stars that the rules give it, and a cheaper one never earns fewer. Par is the bill
  for the hint's layout.
- Recording a layout changes a best only if it delivers that floor's whole batch, for less than any
  best that's there. The best is then that bill, and the other floors' are left alone. So recording
  never raises a best or drops one.
- Merging two sets of bests gives each floor the lower of the two, and drops none. No best is negative.
- A kept layout is offered if, and only if, it's undamaged and delivers every parcel for exactly the
  best. A run replaces it if, and only if, the run earns the best and no kept layout is on offer.
  Reading it, and telling whether it's damaged, are only tested.

Building:

- No piece stands on a gap or a fixture, and no wrapper stands outside a yard or has paper that's out
  of stock. That includes a layout that's read from storage.
- In play, a click or a drag never changes the ground, the fixtures or the stock.
- A drag's path reaches the square that it's pulled to, without skipping any.
- When a drag leaves a switch by a new side, the exit that was last dragged out keeps its parcels, and
  the others take the new side. Only working out those exits is proved. Remembering the last drag, and
  putting the changed switch on the floor, are only tested.
- A layout that's turned into its saved list of pieces, and back, has the same pieces.

Moving a piece, given the squares where the move starts and ends:

- A move never loses a piece, makes one or changes its paper, so the machines cost what they did.
- It changes no square but those two.
- It's refused if, and only if, the piece or the one that it would trade with can't stand on its new
  square, and then nothing changes. Which reason is given is only tested.
- Otherwise the piece goes to the empty square as it is, or the two trade places, facing as the rules
  above say.

Designing:

- Every design, whether it's edited or read from a save or a link, keeps the limits above on its size and
  its parcels. Its chutes are 1 to 4 and in yards, no chute or door is there twice, and every parcel has
  its chute and its door.
- An edit removes just the pieces that can no longer stand, unless it's erasing or building.
- An edit removes just the parcels whose chute or door has gone, unless it's placing a chute or changing
  the batch. That a chute takes its parcels along is only tested.
- Resizing gives the size that it's asked for, and leaves every square and piece inside that as it was.
  That the fields ask for the size that was typed is only tested.
- Two designs file their bests under the same id if, and only if, they're the same puzzle. That none of
  the ten floors has such an id is only tested.
- The page deletes a floor only after the player has confirmed a deletion. That it deletes the floor that
  it asked about, and that nothing else erases a save, are only tested.

Links:

- Any text that opens as a link gives a floor that keeps those same rules of designing, has a parcel, and
  comes with a layout that delivers every parcel for exactly its par. That the player is offered the
  tools for that layout is only tested.
- If a design's link opens, it gives that design's puzzle and title. That a won design's link does open,
  with the author's own layout and within the limit, and that one that's cut short doesn't, are only
  tested.
- A saved link is opened only as the puzzle that it's filed under. Another takes over from it if, and
  only if, its par is lower or the saved one no longer opens.

### Where the proofs stop

- Apart from confirming a deletion, they're about the rules, and not about the page. That the page
  passes them the right puzzle, layout and tick, and draws their answers, is only tested.
- They limit what a click, a drag or an edit can do, but apart from Move and resizing, they don't say
  that it does what was asked. Which pieces get built, and what any other edit does to the title, size,
  ground, fixtures, stock and batch, are only tested.
- Nothing is proved about keeping layouts and bests in the browser. When the page records a best, and
  that nothing else in it changes one, are only tested. So is that the page offers a kept layout for
  the same best that it shows.
- Apart from a single trip, they say nothing of a call that panics, as it would if a sum overflowed.

## What's checked as it runs

- A layout that's recorded for a best has to be on that puzzle's floor.
- A link's design is packed again as it's opened, and refused unless that gives the same bytes.
- When the site is built, each hint's layout has to deliver its whole batch.

## What's only tested

- Reading the floors from their drawings, that each parcel starts in a chute, and that each floor's
  par can be reached with drags and clicks.
- Which two squares a drag or the keys give a move, what shows on the way, calling it off, and that a
  moved switch counts as newly placed. Moves are also compared with a plain model.
- What gestures build, undo, and saving as text, including from two tabs of which one is behind.
- That the floor stays put while it's held through the end of a run.
- That the second press of a double click or tap does nothing on the floor that the first opened.
- The designer's gestures, fields and Undo, what it says went, and when it offers "Share". Edits are
  compared with a plain model, and links with bytes that were written by hand from the format above.
- Saving designs and friends' floors, and that opening, editing or deleting one leaves the others alone.
- Sharing a win that couldn't be saved, by page tests, and by [a script](site/test/shared-with-no-room.mjs)
  that fills Chromium's storage or blocks it.
- Opening an earlier version's saves, and reading damaged ones.
- That saves outlast a crash, by page tests that imitate one, and by
  [a script](site/test/killed-after-a-win.mjs) that kills Chromium.
- Zooming and panning, and that a click or a drag builds under the pointer at each zoom. The fingers
  are Chromium's simulated ones, and [a script](site/test/panned-with-a-mouse.mjs) tries the mouse.
- All that the page draws and says. Page tests read back the manifest with every kind of fate, the
  bill with its counts of pieces, the bests, the cutaway and parts of the floor, and compare them with
  answers that were worked out by hand.
- That the built site works at the top of a static host and in a folder, by
  [a script](site/test/served-from-a-folder.mjs) that plays it in Chromium.

## The code

| In site/src | What it has |
|-|-|
| rules/ | The game, with no page in it. Start with trip.stet and laws.stet |
| levels/ | The floors, drawn as text, each with the layout that sets its par |
| art/ | The SVG drawings, and the motion of parcels |
| saves/ | What's kept in the browser: layouts, wins and designs |
| parts/ | What any screen may use, such as the dialog |
| workbench/ | What playing and designing share, such as the zoom and the pointer |
| play/ | The screen for playing one floor |
| design/ | The designer, a design's save and history, and sharing |
| friends/ | Opening a link, and keeping its floor |
| home/ | The front page |

Of Stet's parts, it uses the look, data_table, sortable, undo, icons, dialog, toasts, tooltips,
shortcuts, gestures, and zoomable's rules and buttons. It leaves out the Zoomable view, which pans by one
finger and by the arrows, since here those build. It leaves sortable out of Move, since that shifts a
list's other rows along, and a move leaves every other square alone. It leaves out panes, since the floor
already scales to the room that it has. The bill's four lines are a description list, with nothing to
sort, and not a data_table. "Design" and "Play" are the look's segmented buttons, since each leads to a
whole screen with its own address. "Columns" and "Rows" are number fields, and not a combobox, since
there's nothing to search.
