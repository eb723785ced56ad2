# Out of the Mold

A puzzle about getting a mooncake out of its wooden mold in one piece, with as few sections as you can. There are nine cakes, from a full moon to a crab, and you can draw your own and send them as links.

- **Saw.** Tap a corner of the cake to cut a seam from there to the rim. Drag either end to move it, or tap its corner again to take it away.
- **Aim.** A section's fan shows the directions that its carved surface permits. Drag the arrow into it.
- **Order.** Drag the list to choose which section goes first.
- **Open.** Hooked pastry tears off, and the edge that did it turns red. A slider replays the opening.

The buttons beside the board do all of that from a keyboard, though drawing a cake needs a pointer. Molds, scores and drawn cakes are kept in the browser.

It's made of HTML and SVG, and written in Stet. Stet's pages are experimental, and this one has been tried only in Chromium.

    stet run --watch    # serves it at http://127.0.0.1:8080, and needs Node 22.15 or later
    stet test           # some of the page's tests need Chromium
    stet prove
    stet release        # writes the site to site/dist

## The rules

1. **Every edge of the cake belongs to exactly one section.**
2. **A section releases only if its whole path clears the cake and the sections still in place.**
3. **Any damage is shown at the edge that actually caused it.**

The brief left these open:

- A seam is straight, and ends at one of 72 pegs on the rim. A pull is one of the same 72 directions, 5° apart. A mold has 1 to 12 sections, and always keeps one seam. A cake has 3 to 80 corners.
- Gliding along an edge or brushing past a corner does no harm.
- A fan is only about the carved surface. A section that's aimed within it can still jam, or hit the cake with a sawn side.
- Pastry gives way and wood doesn't, so the opening goes on after a tear, and ends at a jam. A jammed section tears whatever it reaches before it stops.
- If two faces have the same pastry in their path, the one that gets there first is blamed. Nothing is blamed for pastry that has already gone.
- "Needs at least" counts only what the cake's shape demands. All nine cakes can be done in that many. A drawn cake with a deep pocket may need more, or be impossible, and then there's no hint.
- Hints are free, and a mold that they lead to counts like any other.

## What's proved

The proofs are about site/src/rules, where every verdict is worked out in whole numbers.

- Each of the cake's edges is carved into exactly one section, in every mold that can be made (mold.stet).
- The quick test for whether one sliding edge runs into another is exact. It says yes just when the front of one meets the back of the other at some point along the way, however far off (sweep.stet).
- A section is released just when none of its faces runs into the cake or a later section, and a cake comes out whole just when that's so for every section (opening.stet). That the faces really enclose a section's wood is only tested.
- A direction is in a fan just when no carved face would push into the pastry against it (opening.stet).
- A tear is only ever blamed on a face of the section being pulled, which really runs into the cake (damage.stet). Which of those faces took which pastry is only tested.

Two more rules are checked on every call. A mold is refused if a seam crosses the cake or another seam, and a hint is offered only from a mold that comes out whole. The check for crossings is itself only tested.

## What's only tested

- That going by edges agrees with going by areas. A separate, plain model checks that on random molds, and the sections are checked to fill the block.
- The shapes and sizes of the scraps, and where a jammed section stops, which use floating point.
- That no mold can beat "Needs at least". It's compared with trying every set of corners, on small random cakes.
- That a cake's outline never touches itself, and how a hand-drawn line becomes one.
- Everything on the page: gestures and their interruptions, Undo, saving, links, and the figures and drawings, which are compared with answers worked out by hand.

## The code

site/src/rules has the geometry and the rules. Beside it are the page's state (bench, trial, studio, hints and pantry) and the plain functions that turn the pointer into changes (gesture and sketch). site/src/views draws it all.

It uses Stet's look, icons, dialogs, toasts, shortcuts, extra/sortable and extra/undo. It leaves extra/zoomable and extra/gestures, since the board always fits its frame and every drag on it is an edit. It has no table for extra/data_table, as its one list is ordered by hand.
