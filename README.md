# Out of the Mold

This is a puzzle about getting a mooncake out of its wooden mold in one piece. Ears and fins catch in solid wood, so you saw the mold into sections and slide them away one at a time, using as few as you can. There are nine cakes on the shelf, from a full moon to a crab. You can also draw your own in the studio, with the pointer or with a pen that the arrow keys move, and send them as links.

## Starting it

The game is a web page, written in Stet. With Stet and Node 22.15 or later, run this here, and visit http://127.0.0.1:8080.

    stet run --watch

Stet's pages are experimental, and this one has been tried only in Chromium.

## Freeing a cake

The mold is a round block of wood with the cake in its middle.

- A **peg** is one of 72 places round the block's rim.
- A **seam** is a straight cut from a corner of the cake to a peg. The seams divide the block into **sections**, each named for a wood, such as Pear or Cherry.
- A **face** is one straight edge of a section. It's carved to fit the cake, sawn along a seam, or part of the rim.
- A section's **arrow** shows which way it will be pulled, and its **fan** shows the directions that its carved faces permit. Dotted marks show the faces that keep the arrow out of the fan.
- A section **tears** the cake if it runs into pastry, and **jams** if it runs into a section that's still in place. It **releases** if it does neither.

You do four things, with the pointer or with the buttons, which also work from a keyboard.

1. **Saw.** Tap a corner of the cake to cut a seam there. Drag either end to move it, or tap its corner again to take it away.
2. **Aim.** Drag each arrow into its fan.
3. **Order.** Drag the list to choose which section goes first.
4. **Open.** Each section takes its turn, and any edge that does harm turns red. A slider replays it all.

"What next?" offers one step for your own mold, and "Do it" takes it. Hint gives away the seams of another mold.

### An example

On a first visit, pick the Evening Star, and press Split and then "Open the mold". The verdict is:

> Torn! Pear and Cherry tore off 13% of the cake, with the edges marked in red. No order or arrows will do. Change a seam.

Now press "What next?" and then "Do it", four times over. These are the answers:

> 1. No order or arrows can release Pear and Cherry. Saw the marked seam.
> 2. No order or arrows can release Cherry. Move Pear's seam as marked.
> 3. Your seams will do. Turn Pear to 20°.
> 4. Your seams will do. Turn Cherry to 235°.

Open the mold again, and the cake comes out whole:

> Perfect! Unbroken, with 3 sections. No mold could do it with fewer.

## The rules

These ten always hold. A section is *stuck* if, whatever the order and arrows, it or one before it doesn't release.

1. **Every edge of the cake belongs to exactly one section.**
2. **A section releases only if its whole path clears the cake and the sections still in place.**
3. **Any damage is shown at the edge that actually caused it,** and can be seen there whether the mold is open or closed.
4. **"Your seams will do" is said only if some order and arrows bring the cake out whole, and a section is called stuck only if it is.**
5. **Following the steps of "What next?" never goes in circles.**
6. **A step is only ever shown or taken on the mold that it was worked out for.**
7. **Every section is pulled exactly once, in the player's order.**
8. **A mold that jams never counts as unbroken, and earns no score.**
9. **Nothing that can't be seen takes a click from a link or button that can.**
10. **A drag that begins on a corner or an edge never replaces the drawing, and a drag with the pen is never taken for a tap.**

The rest settle what the brief in SPEC.md left open.

### Cakes and molds

- A cake has 3 to 80 corners. A mold has 1 to 12 sections, and always keeps one seam.
- An arrow has 72 directions, 5° apart, as the pegs do.
- A section that's aimed within its fan can still jam, or hit the cake with a sawn face.

### Tears and jams

- Gliding along an edge or brushing past a corner does no harm.
- The opening goes on after a tear or a jam. Sections slide away behind the shelf and the panel, and a press on an open mold only closes it.
- If two faces have the same pastry in their path, the one that gets there first is blamed. Nothing is blamed for pastry that has already gone.
- A jam is blamed on the nearest wood in the way. In a tie, a seam that the section is leaning on comes before a corner.
- A section that jams is tugged three times and slides back, all within its turn, and isn't tried again. **It's then still in place, so a later section can jam on it.** Mending the first jam may mend those too.
- It tears whatever it reaches before it stops. That pastry stays torn off, and lies where it was pushed, in nobody's way.
- The verdict is "Torn!" if any section tore the cake, and otherwise "Jammed!". It tells the tears, then the first jam, and then names the other sections that jammed, in opening order. It ends by saying whether the seams will do.

### Red marks

- Every tear is marked, even one that's too small to see. A jam is marked from the moment that it happens, and two sections that jam on each other may share one mark.
- The shorter an edge, the wider its mark, on a mold and in the studio.
- Marks stay on the closed mold, over the fans, hints and steps. The corners, the rings at the seams' ends, the arrowheads' outlines and the sections' numbers show through them.
- A mold that's closed before the last turn is over has no verdict. It keeps the marks made so far only if something has jammed by then.

### The goal and Hint

- The *goal*, shown as "Needs at least", counts only what the cake's shape demands. All nine cakes can be done in that many, but a drawn cake may need more, or be impossible.
- A cake is *hopeless* if it needs more than 12 sections, or has a *trapped* edge, whose wood has no straight way out. It can't be baked and gets no caution, and its verdict doesn't say whether the seams will do. "What next?" is off, but Hint is off only if an edge is trapped.
- Hint searches for a mold that meets the goal. The same search runs by itself for a drawn cake, in the studio and on the workbench, and gives no seam away.
- A drawn cake is *confirmed* if the search finds a mold, or the player's best on that outline meets the goal. Only a confirmed cake, or one of the nine, is called "Ready to bake" or asked "Can you get it down to 4?".
- Until its search ends, an unconfirmed cake has neither a promise nor a caution. The studio says "Looking for a mold…" then, and while a drag is changing an outline that could be baked.
- If the search finds nothing, there's no hint. An unconfirmed cake then has a caution, and Hint adds that it may need more sections, but it can still be baked. **A caution doesn't mean that the cake can't be done,** even in that many sections, since the search only guesses. Once the player has freed the cake, the caution no longer says that it may be impossible.
- Hints and steps are free, and a mold that they lead to counts like any other, once it's opened.

### What next?

"Earliest" means in the player's opening order. To *swing* a seam is to move it to another peg.

| If | The step |
|-|-|
| the cake comes out whole | removes the earliest seam whose going leaves nothing stuck. If there's none, the answer is to open the mold. |
| it doesn't, but nothing is stuck | gives the earliest section that doesn't release the smallest turn that frees it there, clockwise in a tie. If there's none, it moves up the earliest later section that some arrow would release in that place. |
| something is stuck | is the smallest swing of one seam that leaves nothing stuck. Ties go to the earliest section, then clockwise. |
| there's no such swing | moves or saws one seam, so that fewer of the cake's edges are in stuck sections. |

- **That last search may miss,** so "No small change turned up." doesn't mean that the cake can't be done. It takes the best single change that it finds, never looks two changes ahead, and never moves a seam past its neighbors. From Start over the steps free each of the nine cakes, though not always perfectly. On a letter C they often run out, even where Hint has a mold.
- Removing a seam may leave a mold that tears or jams, until later steps mend it.
- A swing is measured the short way round the rim. That can take the peg past another seam, as a drag can and the buttons can't.
- A seam that a step saws is like any other: the new section goes last, and both halves point outward.
- Asking changes nothing, except that it closes an open mold, and "Do it" is one ordinary edit. The N key asks, and T takes the step.
- The answer names every stuck section. Those get a violet mesh, and the step is marked in solid violet.
- An answer replaces the panel's general advice, but not a verdict. It's put away until an open mold is closed, and goes once the mold or the cake changes.
- An answer is worked out in a worker. If that can't be loaded, the page says so and offers no step.

### The studio

- The pen can't go past the dashed ring. Once it has moved while it's down, that's a drag, however short, and even if it comes back. A mouse or a finger may stray by three steps of the grid, and still tap.
- At 80 corners, a tap or a drag on an edge changes nothing, adds no step to Undo, and says that there's no room. A tap in the open does nothing, silently. Corners can still be moved or taken away, and a drag in the open still draws a new outline.
- Reshape replaces the drawing that's under way, without asking. Undo brings that back, but not after a reload.
- A hand-drawn loop that overshoots may leave a slit, which can make the cake impossible. It has to be taken out by hand.

### Saving, tabs and Undo

- The browser keeps molds, scores, drawn cakes and the studio's one drawing, and its tabs share them. When a tab changes a mold or the drawing, the others show that, and their Undo starts afresh.
- A mold's Undo also starts afresh when you leave its cake. A look at the studio counts as leaving, for any cake but the Full Moon.
- An edit, in any tab, leaves the choice on the section that's shown as chosen. If that section goes, the first stands in for it, until the next edit or until Undo or Redo brings it back.
- A drawn cake is known by its outline. Any visit to its link puts it on the shelf, even by Back after it was thrown away, but only baking it again renames it.

## What's proved, and what's only tested

Rules 1, 5 and 7 are proved of the code that decides them. Rules 2, 3, 4 and 8 are proved in part, and rules 6, 9 and 10 are only tested.

The proofs are about calls that return, so they don't rule out a panic. They take the 72 directions from the code's own table, and none says what the page draws. So everything on the page is only tested: its gestures, Undo, saving, tabs, scores, links and wording, and what it shows and when.

| Rule | Proved | Only tested |
|-|-|-|
| 1 | Each of the cake's edges is carved into exactly one section, in every mold. | The sections fill the block. |
| 2 | A section's outline is closed, and has just its own faces. The test for one sliding edge running into another is exact. A section releases just when none of its faces runs into the cake, a later section, or an earlier one that jammed. A cake comes out whole just when all release. | Comparing solid shapes gives the same answer as comparing edges. |
| 3, jams | A section jams just when one that's still in place is in its way. It stops exactly where it first meets any, and touches the blamed section and edge there. | That distance is drawn right, ties go the right way, and the section slides back without its scraps. |
| 3, tears | A tear is only blamed on a face of the section being pulled that would run into the whole cake if nothing stopped it. Unless the section jams, each piece is blamed on the face that reaches its middle first, by the code's own floating-point measure. | That measure is right, and one face is first across the whole piece. If the section jams, the right face is blamed, and gets there in time. No pastry is missed or taken twice. The scraps and the percentage are right. |
| 3, showing | An opening has a tear or a jam just when the cake doesn't come out whole, and has one by the end of the first turn that's at fault. | The replay reaches them all. Each red mark can be seen, and leaves the handles in view. |
| 4 | An answer lists just the stuck sections, and lists none just when some order and arrows bring the cake out whole. "Your seams will do" begins an answer, or a verdict's ending, only if that's so. | The page names and marks the listed sections. |
| 5 | No run of steps returns to a mold, and no step leaves more edges in stuck sections. Once the seams will do, they go on doing so, and there's always another step until the cake comes out whole. | A step is the smallest or earliest, and does what it says. The steps free the nine cakes. |
| 6 | Nothing is. | An answer shows only while its own mold is on the workbench. |
| 7 | An opening has exactly one turn for each section, in order, whatever tears or jams. | The page plays each turn. |
| 8 | If any section jams, the cake doesn't come out whole, and the verdict counts it as a failure. | It reads "Jammed!" or "Torn!", and the mold earns no score. |
| 9 | Nothing is. | The mouse reaches each control as the nine cakes open, in six sizes of window. |
| 10 | Nothing is. | It holds for random strokes, and random walks of the pen. |

These subjects lie outside the ten. "No mold" means none that this game can make.

| Subject | Proved | Only tested |
|-|-|-|
| Cakes | A cake is a closed loop, in which only neighboring edges meet. It turns right or goes straight on at its outermost corner, which puts the wood to the left of every edge. | No sound outline is refused, and a hand-drawn line becomes the right one. |
| Molds | A mold has 1 to 12 sections. No seam meets another, or any edge of the cake but the two at its corner. That's checked whenever a mold is made, by a check that's proved to miss no touch. | No sound mold is refused, edits do what they should, and the directions are 5° apart. |
| Fans | A direction is in a fan just when no carved face would push into the pastry against it. The faces picked for the dotted marks are just those that would, for the section's arrow. | The page draws them so. |
| The goal | No mold frees a cake with fewer sections than its goal, or frees a hopeless one. An edge is only called trapped if any section that had it would run into the cake. Given that goal, "Perfect!" is only said of a mold that comes out whole, and that no other beats. | The goal is as high as the shape demands, and the page uses the right cake's. Every trapped edge is found. The nine cakes meet their goals. |
| Confirming | A drawn cake is confirmed only if its saved best meets the goal, or some mold of that very cake does and comes out whole. A search of another cake counts neither for it nor against it. A player who frees an unconfirmed cake with sections to spare is told how many it took, and isn't asked for fewer. | A cake is confirmed whenever it should be, its saved best is right, and the promises and cautions go by that. |
| The search | It gives only a mold that comes out whole, which is checked on every call. | It finds one. |

Openings, steps, goals and stuck sections are also compared with slow, plain models on random input, which is small for the last two. The model of an opening shares no geometry with the rules.

## The code

    stet test --scripts  # needs Chromium
    stet prove
    stet release         # writes the site to site/dist

The rules are in site/src/rules.

- `cake`, `mold` and `sawing` make cakes and molds, and change them.
- `sweep`, `release` and `jam` say what a section runs into and where it stops, in whole numbers.
- `opening` takes the sections through their turns, and `tearing` slices off their pastry in floating point.
- `ways_out` and `fewest` find the goal, `goal` decides whether a cake is hopeless, and `solver` searches for Hint's mold.
- `stuck`, `steps` and `loosening` answer "What next?".
- proofs/ has the lemmas, which never run. Read the longest argument, for the goal, in the order stacking, winding, pocket, seams, ways_out and fewest.

The page is in site/src.

- `bench`, `trial`, `studio`, `pen`, `search`, `hints`, `coach` and `pantry` keep its state.
- `gesture` and `sketch` turn the pointer into changes.
- `appraisal` says whether an outline can be baked, and `prospect` whether a cake is confirmed.
- `verdict`, `review` and `words` choose what's said, and views/ draws it all.

A file's tests are beside it. They share the steps in player.tests, and the cakes and molds in samples.tests and rules/shapes.tests. The scripts in test/ drive the built site, to check rule 9 and the red marks' pixels.

The page uses Stet's look, icons, dialogs, toasts, shortcuts, extra/sortable and extra/undo. It leaves extra/zoomable and extra/gestures, since the board always fits its frame and every drag on it is an edit. It has no table for extra/data_table, as its one list is ordered by hand.
