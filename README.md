# Out of the Mold

A puzzle about getting a mooncake out of its wooden mold in one piece, with as few sections as you can. There are nine cakes, from a full moon to a crab, and you can draw your own and send them as links.

- **Saw.** Tap a corner of the cake to cut a seam from there to the rim. Drag either end to move it, or tap its corner again to take it away.
- **Aim.** A section's fan shows the directions that its carved surface permits. Drag the arrow into it.
- **Order.** Drag the list to choose which section goes first.
- **Open.** Hooked pastry tears off, and the edge that did it turns red. A section that jams slides back, and the opening goes on. A slider replays it all.
- **Ask.** "What next?" offers one step for your own mold, and "Do it" takes it. Hint gives away the seams of another.

The buttons beside the board do all of that from a keyboard, and in the studio the arrow keys move a pen. Molds, scores, drawn cakes and the drawing that's under way are kept in the browser.

It's made of HTML and SVG, and written in Stet. Stet's pages are experimental, and this one has been tried only in Chromium.

    stet run --watch     # serves it at http://127.0.0.1:8080, and needs Node 22.15 or later
    stet test --scripts  # the scripts in test/, and some of the page's tests, need Chromium
    stet prove
    stet release         # writes the site to site/dist

## The rules

1. **Every edge of the cake belongs to exactly one section.**
2. **A section releases only if its whole path clears the cake and the sections still in place.**
3. **Any damage is shown at the edge that actually caused it,** and can be seen there whether the mold is open or closed.
4. **"Your seams will do" is said only if some order and arrows bring the cake out whole, and a section is called stuck only if it is.**
5. **Following the steps of "What next?" never goes in circles.**
6. **A step is only ever shown or taken on the mold that it was worked out for.**
7. **Every section is pulled exactly once, in the player's order.**
8. **A mold that jams never counts as unbroken, and earns no score.**
9. **Nothing that can't be seen takes a click from a link or button that can.**
10. **A drag that begins on a corner or an edge never replaces the drawing, and a drag with the pen is never taken for a tap.**

The brief left these open:

- A seam is straight, and ends at one of 72 pegs on the rim. A pull is one of the same 72 directions, 5° apart. A mold has 1 to 12 sections, and always keeps one seam. A cake has 3 to 80 corners.
- Gliding along an edge or brushing past a corner does no harm.
- A fan is only about the carved surface. A section that's aimed within it can still jam, or hit the cake with a sawn side.
- If two faces have the same pastry in their path, the one that gets there first is blamed. Nothing is blamed for pastry that has already gone.
- A tear that's too small to see still counts, and its face is marked like any other.
- The shorter an edge, the wider its red mark, on a mold and in the studio. On the closed mold, marks go over the fans, hints and steps. The corners, the rings at the seams' ends, the arrowheads' outlines and the sections' numbers show through them.
- A jam is blamed on the nearest wood in the way. In a tie, a seam that the section is leaning on comes before a corner.
- "Needs at least" counts only what the cake's shape demands. All nine cakes can be done in that many. A drawn cake may need more, or be impossible, and then there's no hint.
- A drawn cake is *confirmed* if the search behind Hint finds a mold for it, or the player's best on that outline is its "Needs at least". Only a confirmed cake, or one of the nine, is called "Ready to bake" or asked "Can you get it down to 4?". The search runs by itself, in the studio and on the workbench, and gives no seam away.
- If the search finds nothing, a cake that isn't confirmed has a caution, and can still be baked. **A caution doesn't mean that the cake can't be done,** even in that many sections, since the search only makes guesses. Once the player has freed the cake, the caution no longer says that it may be impossible.
- Until its search ends, an unconfirmed cake has neither a promise nor a caution. The studio says "Looking for a mold…" then, and while a drag is changing an outline that could be baked.
- Sections slide away behind the shelf and the panel. A press on an open mold only closes it.
- A mold's Undo starts afresh when you leave its cake. A look at the studio counts as leaving, for any cake but the Full Moon.
- An edit, in this tab or another, leaves the choice on the section that's shown as chosen. If that section goes, the first stands in for it, until the next edit or until Undo or Redo brings it back.
- Tabs share each cake's mold, and the studio's one drawing. When a tab changes either, the others show that, and their Undo starts afresh.
- A drawn cake is known by its outline. Any visit to its link puts it on the shelf, even by Back after it was thrown away, but only baking it again renames it.
- Hints and steps are free, and a mold that they lead to counts like any other, once it's opened.
- If Hint finds nothing, it adds that the cake may need more sections, unless the cake is confirmed.

### The studio

- At 80 corners, a tap or a drag on an edge changes nothing, adds no step to Undo, and says that there's no room. Corners can still be moved or taken away, and a drag in the open still draws a new outline.
- Once the pen has moved while it's down, that's a drag, however short, and even if it comes back to where it began. An arrow key that would take it past the dashed ring doesn't move it. A mouse or a finger may stray by three steps of the grid, and still tap.
- Reshape replaces the drawing that's under way, without asking. Undo brings that back, but not after a reload.
- A hand-drawn loop that overshoots may leave a slit, which can make the cake impossible. It has to be taken out by hand.

### Jams

The opening goes on after a jam, as it does after a tear, until every section has had its turn.

- A section that jams is tugged three times, and slides back to where it started, all within its turn. It isn't tried again.
- **It's then still in place, so by rule 2 a later section can jam on it.** Mending the first jam may mend those too.
- It tears whatever it reaches before it stops. That pastry stays torn off, and its scraps lie where they were pushed, in nobody's way.
- A jam is marked in red from the moment that it happens, and the mark stays on the closed mold. Two sections that jam on each other may share one mark. If the mold is closed before the last turn is over, it has no verdict, and keeps the marks made so far only if something has jammed by then.
- The verdict is "Torn!" if any section tore the cake, and otherwise "Jammed!". It tells the tears, then the first jam, and then names the other sections that jammed, in opening order.

### What next?

A section is *stuck* if, whatever the order and arrows, it or one before it doesn't release. "Earliest" means in the player's opening order.

| If | The step |
|-|-|
| the cake comes out whole | removes the earliest seam whose going leaves nothing stuck. If there's none, the answer is to open the mold. |
| it doesn't, but nothing is stuck | gives the earliest section that doesn't release the smallest turn that frees it there, clockwise in a tie. If there's none, it moves up the earliest later section that some arrow would release in that place. |
| something is stuck | is the smallest swing of one seam that leaves nothing stuck. Ties go to the earliest section, then clockwise. |
| there's no such swing | moves or saws one seam, so that fewer of the cake's edges are in stuck sections. |

- **That last search may miss.** "No small change turned up." doesn't mean that the cake can't be done. The search takes the best single change that it finds, never looks two changes ahead, and never moves a seam past its neighbors. From Start over the steps free each of the nine cakes, though not always perfectly. On a letter C they often run out, even where Hint has a mold.
- A swing is measured the short way round the rim. Once in a while that takes the peg past another seam, as a drag can and the buttons can't.
- A seam that a step saws is like any other: the new section goes last, and both halves point outward.
- The answer names every stuck section, and goes once the mold or the cake changes. Asking changes nothing, except that it closes an open mold. "Do it" is one ordinary edit.
- An answer takes the place of the panel's general advice, but not of a verdict. It's put away while the mold is open, and comes back when it's closed.
- An answer is worked out in a worker. If that can't be loaded, the page says so and offers no step.
- Steps are marked in solid violet, and stuck sections with a violet mesh. N asks, and T takes the step.
- A "Torn!" or "Jammed!" verdict ends by saying whether the seams will do. A cake that's called hopeless has no such ending, and "What next?" is off.

## What's proved

The files named here are in site/src/rules, where every verdict is worked out in whole numbers. The proofs are about calls that return, so they don't rule out a panic. None of them says what a view draws. They take the 72 directions from the code's own table, and that those are 5° apart is only tested.

A *face* is one straight edge of a section. It's carved, sawn, or part of the rim.

**Cakes and molds**

- A cake is a closed loop, in which only neighboring edges have a point in common (cake.stet). It turns right or goes straight on at its outermost corner, which puts the wood to the left of every edge.
- A mold has 1 to 12 sections. No seam meets another, or any edge of the cake but the two at its corner (mold.stet). This holds because `Mold.of` checks every mold that's made, and that check is proved to miss no touch. That it doesn't refuse a sound mold, or `Cake.new` a sound outline, is only tested.

**Rule 1**

- Each of the cake's edges is carved into exactly one section, in every mold that can be made (mold.stet).

**Rule 2**

- A section's outline is closed. It has the section's carved edges, both of its sawn sides and the rim between them, and nothing else (mold.stet).
- The quick test for whether one sliding edge runs into another is exact. It says yes just when the front of one meets the back of the other at some point along the way, however far off (sweep.stet).
- A section is released just when none of its faces runs into the cake, a later section, or an earlier one that jammed. A cake comes out whole just when that's so for every section (opening.stet and damage.stet). The proofs compare edges. That comparing the solid shapes would give the same answer is only tested.
- A direction is in a fan just when no carved face would push into the pastry against it. The faces that are picked for the dashed marks are just those that would, for the section's own arrow (opening.stet).

**Rule 3**

- An opening has a tear or a jam just when the cake doesn't come out whole, and has one by the end of the first pull that's at fault (damage.stet).
- A section jams just when a later one, or an earlier one that jammed, is in its way. It stops at the exact distance where it first meets any of them, and the section and edge that are blamed are ones that it touches there (jam.stet). Turning that distance into a length to draw, and the choice in a tie, are only tested.
- A tear is only ever blamed on a face of the section being pulled, and one that would run into the whole cake if nothing stopped it (damage.stet). That the face gets there before its section jams, and that the pastry hasn't already gone, are only tested.
- If a section doesn't jam, each piece that it tears off is blamed on the face that reaches the piece's middle first, by the code's own floating-point measure (damage.stet). Only tested: that the measure is right, which face is blamed when the section jams, that one face is first across the whole piece, that no pastry is missed, and the percentage in the verdict.

**Rules 4 and 5**

- The sections that an answer lists as stuck are just those that no order or arrows release. It lists none just when some order and arrows bring the cake out whole (stuck.stet and steps.stet).
- The words "Your seams will do" begin an answer, or the ending that's picked for a verdict, only if that's so (site/src/words.stet and site/src/verdict.stet).
- No run of steps leads back to a mold that it has been through. No step leaves more edges in stuck sections. Once the seams will do, they go on doing so, and there's always another step until the cake comes out whole (steps.stet). A step that removes a spare seam may leave a mold that tears or jams, until later steps mend it.
- Only tested: that the names and marks on the page are those of the listed sections, that a step is the smallest or earliest one and does what its words say, and that the steps free the nine cakes. So is all of rule 6, for which each answer carries its mold, and the page shows it only while that mold is on the bench.

**Rules 7 and 8**

- An opening has exactly one pull for each section, in the mold's order, whatever tears or jams (damage.stet). That the page plays each of them is only tested.
- If any section jams, the cake doesn't come out whole (damage.stet), and the verdict counts it as a failure (site/src/verdict.stet). That the verdict then reads "Jammed!" or "Torn!", and not "Unbroken!", is only tested. So is that the mold earns no score.

**The goal**

"No mold" means none that this game can make, with straight seams and 72 directions.

- No mold frees a cake with fewer sections than "Needs at least". If the cake has no such figure, or it's over 12, then no mold frees it at all. An edge is only called *trapped*, for the studio to mark, if any section that had it would run into the cake (fewest.stet, and site/src/words.stet).
- Given that figure, "Perfect!" is only said of a mold that comes out whole, and that no other beats (site/src/verdict.stet).
- A drawn cake is confirmed only if its saved best is that figure, or some mold of that very cake comes out whole with that many sections. A search of another cake counts neither for it nor against it (site/src/prospect.stet). A player who frees an unconfirmed cake with sections to spare is told how many it took, and isn't asked for fewer (site/src/verdict.stet).
- Only tested: that a cake is confirmed whenever it should be, that the saved best is right and is that cake's, that the promises and cautions on the page go by that, that the page passes on the figure for the right cake, that the figure is as high as the cake's shape demands, that every trapped edge is found, and that each of the nine cakes can be done in that many.

The search gives only a mold that comes out whole, for a hint or to confirm a cake, which is checked on every call. That the search finds one is only tested.

## What's only tested

- Whole openings, against a plain model that shares no geometry with the rules, on random molds. It checks which sections are stopped, where each jam is and against which edge, when the first tear begins, and which face takes each of a lattice of crumbs, or the very tip of a needle. The sections are also checked to fill the block.
- The shapes and sizes of the scraps, that the replay reaches every tear and jam, and that a jammed section slides back without its scraps.
- "Needs at least", against trying every set of corners on small random cakes.
- Stuck sections, against trying every order and arrow on small random molds, and each step, against a slow model of the table above.
- Sawing, sliding, swinging and joining, and how a hand-drawn line becomes an outline.
- That each red mark can be seen, and leaves the handles in view, by the pixels of random molds on a desktop and a phone (test/marks.mjs).
- Rule 9, by asking Chromium what's under the mouse at each link and button, as the nine cakes are opened in six sizes of window (test/clicks.mjs).
- Rule 10, with random strokes on outlines of every size, and short random walks of the pen.
- Everything on the page: gestures and their interruptions, the pen, which section is chosen, Undo, saving, two tabs at once, scores, the shelf's stars, links, when the search runs, when an answer comes and goes, the wording, when each mark appears, and the figures and drawings, which are compared with answers worked out by hand.

## The code

site/src/rules has the geometry and the rules. Beside it are the page's state (bench, trial, studio, pen, search, hints, coach and pantry) and the plain functions that turn the pointer into changes (gesture and sketch) or decide what's said (verdict, prospect and words). site/src/views draws it all. The scripts in test/ drive the built site in Chromium, to ask what a page test can't.

site/src/rules/proofs has the lemmas, none of which is ever run. The longest argument is the one for "Needs at least". Read it in the order stacking, winding, pocket, seams, ways_out and fewest.

It uses Stet's look, icons, dialogs, toasts, shortcuts, extra/sortable and extra/undo. It leaves extra/zoomable and extra/gestures, since the board always fits its frame and every drag on it is an edit. It has no table for extra/data_table, as its one list is ordered by hand.
