# Reviews

## 2027-01-09, of 3c01832

Tried on the released site in Chromium, with its mouse, keys and simulated fingers:

- 750 random moves, Undos, Redos and Escapes on 25 random floors, with 125 runs. Every layout, fate and
  bill matched a separate model. With twelve trips of 300 squares on a 16 by 10 floor, a move took 90 ms.
- Links that are cheaper, dearer, repeated, empty or given tracking parameters, and one whose floor is
  deleted in another tab.
- Damaged designs, full storage, and killing the browser and then opening a link first.
- Odd titles, the designer's fields by the keys, shortcuts under a dialog, and the four extreme floor
  sizes in windows from 320 to 2560 wide.

### Bug: typing a width into "Columns" erases columns that should stay

**Input.** Under "Your floors", copy floor 10, which is 15 by 9. Put the focus on "Columns", without
opening its list, and press Down to make it 16. Then type `15`.

**Right answer.** The floor is as it was copied, since only the empty 16th column goes. README.md says
that resizing keeps the top left, that an edit removes what can no longer stand, and that the page says
what went and one Undo brings it all back.

**What it did.** The floor is 15 wide, but its 11th to 15th columns are gaps. Doors A to D, a crossing,
35 squares and 9 of the 10 parcels are gone, and that's saved. The notice, with "Put back", shows only
between the two keystrokes. One Undo gives a floor that's 10 wide and still lacks them all, and it takes
a second to bring them back. After a reload they're lost for good.

### For the owner to decide

- **Full storage.** As README.md says, a layout, design or friend's floor that couldn't be saved is lost
  on leaving it. The only warning is "Your changes couldn't be saved on this device", and the back arrow
  leaves without asking. Old puzzles' kept layouts are never cleared to make room.
- **A title that's typed past 40 characters** is dropped whole on leaving the field, and the old title
  comes back. That leaves a step of Undo that does nothing.
- **A crossing that stands in a yard and leads into Rubria** is signed "Free port" and has no barrier,
  though Rubria refuses a bare parcel as it leaves the crossing.
- **A piece that's dragged off the frame with Move** lands on the nearest square at the edge, and doesn't
  go back.
- **A friend's floor that's deleted in another tab** stays at "No such floor" if the first tab is sent to
  the same link again without a reload, though the dialog says "Its link will still open it".

Two small things in the drawing: with 12 parcels at 1366 by 800, the manifest cuts off the end of "Went
round in circles" until it's scrolled sideways, and at 360 wide, a title of 40 letters with no space runs
out of the dialog that asks about deleting it.
