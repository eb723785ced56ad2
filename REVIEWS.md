# Reviews

## 2027-01-09, at 35394f6

There are two small bugs. No verdict, score or saved mold was found to be wrong.

A mold is written as in TICKET.md: each section's seam corner, its peg in degrees and its pull in degrees, in opening order.

### What was tried

All of it was on the built page, in Chromium.

- About 2,500 random molds, on the nine cakes and on random ones, against a model written for this review. The rows, red edges, share lost, first jam and whether a score was earned all agreed. So did "Your seams will do" and the stuck sections, which were checked on up to a quarter of them.
- About 8,400 random clicks, drags, keys, reloads and Backs across two tabs. Nothing panicked, and the board always had as many sections as the saved mold.
- The ticket's cases 1, 4, 5 and 6, Replay, reduced motion, and a phone held both ways.
- "What next?" from an unsplit mold, on letter Cs and stars of up to 80 corners. The slowest answer that was timed took about 0.1 s.
- Odd names in links, full storage, Undo while a row is being moved, Back while "Throw away" is asking, and the pen.

### Bugs

**1. A small drag with the pen deletes the corner that it was meant to move.**

- Input: visit `?name=Brick&outline=-30,-30 30,-30 30,30 -30,30`, press Reshape, and put the focus on the moon. Press Right and Down six times each, which puts the pen on the corner (30,30). Press Space, Shift+Right, and Space.
- Right answer: the corner moves to (31,30). The studio says that the pen moves "a little with Shift. Enter taps, and Space starts and ends a drag", and that a drag reshapes. Only a tap takes a corner away.
- What it did: the corner was deleted, and the triangle `-30,-30 30,-30 -30,30` was saved as the drawing. Two or three presses of Shift+Right do the same, and so do two right and two down. Four move it to (34,30). Undo brings the corner back.

**2. On the closed mold, a short edge that tore the cake shows no red.**

- Input: visit `?outline=0,-30 10,-30 10,-32 30,-32 30,30 0,30 -30,30 -30,-30`. Press Split, "Open the mold" and, after the verdict, "Close the mold".
- Right answer: Pear's edge from (10,-30) to (10,-32) is red, as Cherry's edge is. The verdict still says "Pear and Cherry tore off 6% of the cake, with the edges marked in red". SPEC.md says that any damage is shown at the edge that caused it, and README.md that even a tiny tear's face "is marked like any other".
- What it did: only Cherry's edge can be seen in red. Pear's mark is in the document, but a screenshot shows just the two white corner dots there. It does show while the mold is open. Freehand drawing makes such edges: one of five traced cakes had one about this short.

### For the owner to decide

- **One fault can be reported as two jams.** On the Full Moon, open (0,-58) 0 100; (58,0) 90 85; (0,58) 180 270. It says "Pear ran into Cherry… Cherry jammed too.", with one red line. Cherry only jams because Pear slid back, and turning Pear to 90° frees the cake. README.md says that this can happen, but the verdict doesn't say what Cherry ran into, so a player may go and mend a section that's fine.
- **"What next?" can run out on a cake that can be done.** On `42,42 -9,59 -53,27 -53,-27 -9,-59 42,-42 32,-32 -7,-44 -40,-20 -40,20 -7,44 32,32`, three steps from the unsplit mold end at "No small change turned up." That's with 4 sections, beside "Needs at least 5", though the page's own search has found a mold with 5. README.md allows it, but the answer doesn't point to Hint.
- **"Do it" can break a mold that works, with no warning.** On the Full Moon, (0,-58) 0 45; (58,0) 90 135; (0,58) 180 270 gets "This mold works, but Cherry's seam can go." After "Do it", opening it tears off 9% of the cake, since the arrows are left for later steps.
- **A mouse drag of up to 10 pixels also deletes a corner in the studio,** in a window of 1400 by 900. That's the allowance for a shaky tap, but it's also about three steps of the grid.

## 2027-01-09, second review, at 8cff1ef

There are three more bugs, and most players with a mouse will meet the first. No verdict, score or saved mold was found to be wrong. The code hasn't changed since the review above, so its two bugs still stand.

### What was tried

This review looked where the first didn't. All of it was on the release build, in Chromium, in a window of 1400 by 900 unless another is named.

- What a click would land on after each of the nine cakes is freed, in five sizes of window.
- Whether each red mark can be seen on the closed mold, by the pixels of 648 random molds with about 4,300 marks.
- "What next?" followed to its end from 180 random molds of 2 to 12 sections. Each of about 2,350 steps did what its words said, none went in circles, and every fan on the way agreed with a model written for this review.
- "What next?" and Hint on cakes of about 80 corners, with up to 12 sections. The slowest took under half a second. Hint and "Solve it" on all nine cakes.
- 108 freehand tracings that stop short or overshoot, and the studio at its limit of 80 corners.
- The site served from a subfolder, with Copy link. Huge and malformed numbers in links.
- A saved text that's cut short, storage that's denied, a worker that fails and then loads, Back from another site after a second tab's edits, and a cake thrown away in another tab.
- Two fingers, a canceled touch, double clicks, keys behind a dialog, and reordering twelve rows by mouse and by keyboard.

### Bugs

**1. After an opening, a click on the shelf often closes the mold and doesn't change the cake.**

- Input: on a first visit, press Split and "Open the mold", and wait for "Perfect!". Click "Evening Star" on the shelf with a mouse.
- Right answer: the Evening Star comes to the workbench. Its link is in plain view, with nothing drawn over it.
- What it did: the mold closed, and the Full Moon stayed. A second click worked. The seven links from Evening Star to Autumn Crab are all covered, by a section that has slid away and can't be seen. With the molds that "Solve it" gives, the middle of some link is covered on 7 of the 9 cakes at 1400 by 900 and at 1366 by 768, and on 4 at 1920 by 1080. A finger's tap did get through, on a phone's screen.

**2. At 80 corners, dragging an edge can replace the whole drawing with a triangle.**

- Input: visit `?outline=` with the 78 corners `-39,-30 -38,-30 … 38,-30` and then `38,30 -39,30`, and press Reshape. It says "80 of 80 corners". Press on the bottom edge at (0,30), drag down to (0,55) and across to (25,55), and let go.
- Right answer: the edge is reshaped, or else the drawing stays as it is, since there's no room for another corner. The studio says "Drag a corner or an edge to reshape it", and that only a drag "in the open" draws a new outline. With 79 corners, such a drag does reshape the edge.
- What it did: all 80 corners went, and the triangle `25,55 0,55 0,30` was saved as the drawing. Undo brings them back, but not after a reload. A straight drag changes nothing. Each drag of an edge adds a corner, so enough reshaping reaches this limit.

**3. On the closed mold, a fan can hide the whole of a jam's mark.**

- Input: on the Jade Rabbit, open (30,-7) 90 95; (-21,-43) 355 20; (-32,-68) 300 320; (-52,15) 205 245. After the verdict, press "Close the mold".
- Right answer: Walnut's jam is still red, on the edge from (-32,-68) to (-39,-58). TICKET.md and README.md both say that a jam's mark stays on the closed mold.
- What it did: the verdict says "Walnut jammed too.", but no red can be seen there, as Walnut's fan covers it. It does show while the mold is open. This is like bug 2 above, but on one of the nine cakes and an edge of ordinary length. It's rare: fewer than one in 100 of the random molds had a mark that was nine-tenths hidden or more.

### For the owner to decide

- **Reshape replaces a drawing that hasn't been baked, without asking.** Draw something, pick a drawn cake from the shelf, and press Reshape. Undo brings the drawing back, but after a reload it's gone for good. "Throw away" does ask.
- **Start over can't be undone after a look at another cake,** or at the studio. Undo starts afresh on the way back, and the mold is gone. README.md names only another tab's change as doing that.
- **A plain circle can be called impossible.** Draw a circle by hand from (0,-50), drifting in to a radius of 44 and going 40° past the start. The overlap becomes a hairline slit, and the studio says "No mold can free this cake", with the slit in red. That's true of the outline, but isn't what was meant. It also happened to 5 of 36 tracings of the nine cakes that overshot by 4%.
- **The pen can't tap out a corner one step from another.** In an empty studio, Enter, Right, Enter leaves no corners, since the second tap counts as one on the first corner.
- **A toast covers the main button.** After "Copy link", "Open the mold" or "Bake it" is under it for about five seconds. With the mouse resting there, it hadn't gone after 20.
- **A jam's mark looks just like a tear's.** In bug 3's mold, while it's open, one of Maple's carved edges is red for a tear and another for Walnut's jam. The verdict says that Maple tore the cake "with the edges marked in red", which reads as both.
- **Hints can't be put away.** After Start over, or a visit to another cake, their seams are still on the board and the button still says "Solve it". A reload clears them.
- **The steps can run out on the nine cakes too,** from a mold of the player's own. That was 3 of the 180 runs, on the Temple Cat and the Autumn Crab.

Noticed, and not counted as a bug: on a phone 320 pixels wide, "Draw a cake" covers the end of the title.
