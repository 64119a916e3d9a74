# Reviews

## 2027-01-09, of 3c01832

Tried on the released site in Chromium, with its mouse, keys and simulated fingers:

- 750 random moves, Undos, Redos and Escapes on 25 random floors, with 125 runs. Every layout, fate and
  bill matched a separate model. With twelve trips of 300 squares on a 16 by 10 floor, a move took 90 ms.
- Links that are cheaper, dearer, repeated, empty or given tracking parameters, and one whose floor is
  deleted in another tab.
- Damaged designs, full storage, and killing the browser and then opening a link first.
- Odd titles, the designer's fields by the keys, shortcuts under a dialog, and the four extreme floor
  sizes in windows from 320 to 2560 wide.

### Bug: typing a width into "Columns" erases columns that should stay

**Input.** Under "Your floors", copy floor 10, which is 15 by 9. Put the focus on "Columns", without
opening its list, and press Down to make it 16. Then type `15`.

**Right answer.** The floor is as it was copied, since only the empty 16th column goes. README.md says
that resizing keeps the top left, that an edit removes what can no longer stand, and that the page says
what went and one Undo brings it all back.

**What it did.** The floor is 15 wide, but its 11th to 15th columns are gaps. Doors A to D, a crossing,
35 squares and 9 of the 10 parcels are gone, and that's saved. The notice, with "Put back", shows only
between the two keystrokes. One Undo gives a floor that's 10 wide and still lacks them all, and it takes
a second to bring them back. After a reload they're lost for good.

### For the owner to decide

- **Full storage.** As README.md says, a layout, design or friend's floor that couldn't be saved is lost
  on leaving it. The only warning is "Your changes couldn't be saved on this device", and the back arrow
  leaves without asking. Old puzzles' kept layouts are never cleared to make room.
- **A title that's typed past 40 characters** is dropped whole on leaving the field, and the old title
  comes back. That leaves a step of Undo that does nothing.
- **A crossing that stands in a yard and leads into Rubria** is signed "Free port" and has no barrier,
  though Rubria refuses a bare parcel as it leaves the crossing.
- **A piece that's dragged off the frame with Move** lands on the nearest square at the edge, and doesn't
  go back.
- **A friend's floor that's deleted in another tab** stays at "No such floor" if the first tab is sent to
  the same link again without a reload, though the dialog says "Its link will still open it".

Two small things in the drawing: with 12 parcels at 1366 by 800, the manifest cuts off the end of "Went
round in circles" until it's scrolled sideways, and at 360 wide, a title of 40 letters with no space runs
out of the dialog that asks about deleting it.

## 2027-01-09, a second review, of b0fa4dd

The program hasn't changed since the review above, so its findings stand. Tried on the released site in
Chromium, and nothing was wrong but what's listed below:

- 1,200 random steps in the designer, with its brushes, sizes, stock, parcels, Undo and Redo, and parcels
  reordered by the mouse and the keys. Every save, and every choice that a list showed, matched a
  separate model.
- 1,500 links with a byte or two changed. The same 174 opened as in a separate model, with the same pars.
- 6,700 random clicks, drags and keys in two tabs, with no error. Undoing a design's edit during its run.
- A crash after a deletion, two crashes in a row, four tabs reopened at once, the browser's Back button,
  and storage that's blocked, or full and then freed.
- Sharing from a folder, titles with control characters or from an input method, a second finger on ten
  places off the floor, short windows, and 100 designs, with which the front page took 0.6 s.

### Bug: double-clicking a floor's card changes the floor that it opens

**Input.** At 1366 by 800, start a blank floor, with chute 1 at (0, 1), door A at (5, 1) and one parcel.
Win it for $4 with a drag from the chute to the door. Go back to the front page, scroll to the bottom,
and double-click the middle of its card, with 150 ms between the presses.

**Right answer.** The design opens as it was left, with its best of $4, and can be shared. The player
asked only to open it, and hadn't yet seen the floor.

**What it did.** Square (3, 4) is painted as Rubria, and that's saved, with no notice. It's now another
puzzle, so "Share" is disabled and its card says "Win it to share it". Undo takes it back only until the
floor is left. After that, the best comes back only if the player finds the square and repaints it.

The ten floors do it too, by a double click or a double tap, wherever the card lay over a square. On floor
1 with the $22 layout, one double click added a belt, for $23. Another, over (2, 1), put a belt in place
of the wrapper, and after a reload all three parcels came back, for $87. That floor's best isn't harmed.

### For the owner to decide

- **A design can't be shared while storage is full or blocked,** though a link needs no storage and would
  be a way to rescue it. After a win the page says "The layout for your best of $4 is missing. To share
  this floor, win it again for that much or less". Winning again changes nothing until there's room.
- **On a phone, the floor jumps at a design's first win.** At 360 wide it drops 57 pixels, which is more
  than a square. A finger that was down on (2, 1), and then slid to the right, laid belts up to (2, 0).
- **Two wins at the same instant,** on different floors in two tabs, lost one of the bests in 10 tries of
  10, with no warning. README.md gives this as a limit, and it took a script to time them so.
