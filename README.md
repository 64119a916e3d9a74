# Wrapped at Every Border

A conveyor puzzle for the browser, in ten floors. Each country admits only parcels in its own color,
and no machine can see past a parcel's outermost layer. Lay out belts, wrappers, unwrappers and
switches so that every gift arrives bare at the right door, and then try to do it for less.

    stet run --watch    # serves it at http://127.0.0.1:8080
    stet test           # needs Node 22.15 or later, and Chromium
    stet prove
    stet release        # writes site/dist, which works from any folder of a static host

It's written in Stet, whose pages are experimental. This one has only been tried in Chromium.

## Playing

Drag across the floor to lay belts. Pick a machine and click to place it, and click it again to turn
it. Drag belts out of a switch to aim its two exits, and click it to swap them. Then run the batch.
You can pause and scrub through a run, and pick any parcel in the manifest to follow its cutaway.
Each floor has a hint, and `?` lists the keys, which are enough to play with. Your layouts and best
bills are saved in the browser.

## The rules

From the brief:

- A country admits only parcels whose outermost layer is its own color.
- Wrappers come off in exactly the reverse of the order they went on.
- A switch decides from the outermost layer alone.
- A delivery counts only when a parcel reaches its own address with no wrapping left.
- Every parcel's fate is listed.

Decided here:

- Wrappers stand only in the post office's yards. A yard isn't a country, and admits anything.
- A color is checked on the way into a country. Once inside, a parcel may be in any paper, or none.
- A switch can pick out bare gifts, but it can't read their addresses.
- A parcel holds five layers at most. It's returned if it meets a wrapper when it's full, or an
  unwrapper when it's bare.
- A parcel is returned if it would come back to a square in the same paper, or pass its 300th square.
- Belts merge, but don't cross. A chute holds each parcel until its way is clear.
- A belt costs $1, an unwrapper $4, a wrapper $5, a switch $8, a sheet of paper $2 and a return $25.
- Delivering everything earns one star, a bill at most a fifth over par earns two, and par earns
  three. Par is the bill for the layout in the floor's hint, and a cheaper one may exist.

## What's proved

These hold for every floor, layout and parcel. [laws.stet](site/src/rules/laws.stet) states the
rules of a trip.

- A parcel never enters a country unless its outermost layer is that country's color.
- A wrapper adds one layer on the outside, an unwrapper takes the outside one off, and nothing else
  changes the paper. No parcel has more than five layers.
- A parcel leaves each square the way that the square sends it, and a switch goes by the outermost
  layer alone.
- A parcel counts as delivered if, and only if, it ends at its own door with no wrapping.
- A parcel is only returned for one of the causes in the rules, and the fate that it's given is true.
- Working out a trip always ends, and a batch has one trip, with its fate, for each parcel.
- A run has a score if, and only if, every parcel was delivered.
- No piece stands on a gap or a fixture, and no wrapper stands outside a yard or has paper that's out
  of stock. That includes a layout that's read from storage.

The proofs say nothing of a call that panics, and they take on trust which square lies in each
direction.

## What's only tested

- The amounts on the bill, the stars, and the timetable that keeps parcels apart.
- That each floor's par can be reached with drags and clicks.
- What gestures build, undo, and saving, including from two tabs.
- All that the page draws and says. Page tests read back the manifest, the bill, the cutaway and
  parts of the floor, and compare them with answers that were worked out by hand.

## The code

| In site/src | What it has |
|-|-|
| rules/ | The game, with no page in it. Start with trip.stet and laws.stet |
| levels/ | The floors, drawn as text, each with the layout that sets its par |
| art/ | The SVG drawings, and the motion of parcels |
| play/ | The screen for one floor, and its state |
| home/ | The front page |

Of Stet's parts, it uses the look, data_table, undo, icons, dialog, toasts, tooltips and shortcuts.
It leaves out zoomable, since a drag on the floor lays belts and can't also pan, so the larger floors
have small squares on a phone. It leaves out panes, since the floor already scales to the room that
it has. The bill's four lines are a description list, with nothing to sort, and not a data_table.
