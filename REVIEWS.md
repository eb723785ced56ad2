# Reviews

## 2027-01-09, at 35394f6

There are two small bugs. No verdict, score or saved mold was found to be wrong.

A mold is written as in TICKET.md: each section's seam corner, its peg in degrees and its pull in degrees, in opening order.

### What was tried

All of it was on the built page, in Chromium.

- About 2,500 random molds, on the nine cakes and on random ones, against a model written for this review. The rows, red edges, share lost, first jam and whether a score was earned all agreed. So did "Your seams will do" and the stuck sections, which were checked on up to a quarter of them.
- About 8,400 random clicks, drags, keys, reloads and Backs across two tabs. Nothing panicked, and the board always had as many sections as the saved mold.
- The ticket's cases 1, 4, 5 and 6, Replay, reduced motion, and a phone held both ways.
- "What next?" from an unsplit mold, on letter Cs and stars of up to 80 corners. The slowest answer that was timed took about 0.1 s.
- Odd names in links, full storage, Undo while a row is being moved, Back while "Throw away" is asking, and the pen.

### Bugs

**1. A small drag with the pen deletes the corner that it was meant to move.**

- Input: visit `?name=Brick&outline=-30,-30 30,-30 30,30 -30,30`, press Reshape, and put the focus on the moon. Press Right and Down six times each, which puts the pen on the corner (30,30). Press Space, Shift+Right, and Space.
- Right answer: the corner moves to (31,30). The studio says that the pen moves "a little with Shift. Enter taps, and Space starts and ends a drag", and that a drag reshapes. Only a tap takes a corner away.
- What it did: the corner was deleted, and the triangle `-30,-30 30,-30 -30,30` was saved as the drawing. Two or three presses of Shift+Right do the same, and so do two right and two down. Four move it to (34,30). Undo brings the corner back.

**2. On the closed mold, a short edge that tore the cake shows no red.**

- Input: visit `?outline=0,-30 10,-30 10,-32 30,-32 30,30 0,30 -30,30 -30,-30`. Press Split, "Open the mold" and, after the verdict, "Close the mold".
- Right answer: Pear's edge from (10,-30) to (10,-32) is red, as Cherry's edge is. The verdict still says "Pear and Cherry tore off 6% of the cake, with the edges marked in red". SPEC.md says that any damage is shown at the edge that caused it, and README.md that even a tiny tear's face "is marked like any other".
- What it did: only Cherry's edge can be seen in red. Pear's mark is in the document, but a screenshot shows just the two white corner dots there. It does show while the mold is open. Freehand drawing makes such edges: one of five traced cakes had one about this short.

### For the owner to decide

- **One fault can be reported as two jams.** On the Full Moon, open (0,-58) 0 100; (58,0) 90 85; (0,58) 180 270. It says "Pear ran into Cherry… Cherry jammed too.", with one red line. Cherry only jams because Pear slid back, and turning Pear to 90° frees the cake. README.md says that this can happen, but the verdict doesn't say what Cherry ran into, so a player may go and mend a section that's fine.
- **"What next?" can run out on a cake that can be done.** On `42,42 -9,59 -53,27 -53,-27 -9,-59 42,-42 32,-32 -7,-44 -40,-20 -40,20 -7,44 32,32`, three steps from the unsplit mold end at "No small change turned up." That's with 4 sections, beside "Needs at least 5", though the page's own search has found a mold with 5. README.md allows it, but the answer doesn't point to Hint.
- **"Do it" can break a mold that works, with no warning.** On the Full Moon, (0,-58) 0 45; (58,0) 90 135; (0,58) 180 270 gets "This mold works, but Cherry's seam can go." After "Do it", opening it tears off 9% of the cake, since the arrows are left for later steps.
- **A mouse drag of up to 10 pixels also deletes a corner in the studio,** in a window of 1400 by 900. That's the allowance for a shaky tap, but it's also about three steps of the grid.
