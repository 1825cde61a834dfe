# Reviews

## 2027-01-08, at "Say how long "Finish now" pauses"
Three bugs, all small. No line crossed itself, left the dough or was refused, and no icing was lost or reordered.

### What was tried
- **The planner,** in a throwaway native build: 4,500 cookies with strokes like a hand's, 1,500 taps on the ready-made ones, 1,800 lattices, mazes and sieves, 2,000 crackers, and taps on marked lobes. A cookie of 200 strokes is planned again in 0.2 s, and 1,000 dabs are matched in 0.5 s.
- **The page,** in Chromium with a software GPU: double clicks, a drag that ends over the panel, Undo back through a new cookie and a blank slate, the tour, and a narrow and a wide window.
- **The proved rules, on the page:** four saved SVGs had no crossing and were as long as their captions said. A painted one's 48 paths agreed with its list, none was under 5 mm, and its bag to match ran out at the bead's end. Leftover icing came through a new cookie and an Undo unchanged.

### Bugs
Each was seen on the page. Places are in millimeters from the slate's top left.

1. **One thin strip of dough is counted as 38 lobes.**
   - Input: choose "Heart" and "Cut holes". Drag straight from (100, 100) to (200, 140), and then from (100, 108) to (200, 148). Press "Finish now".
   - Right: the slits leave one unbroken strip, 0.4 mm wide, so there should be one sign and "1 lobe is out of reach", as there is for a strip 1 mm wide. README.md says that the shape is measured to 0.1 mm, and has no limit for thin dough.
   - Seen: "One unbroken bead, 5.41 m long. 38 lobes are out of reach.", with a pile of overlapping signs all along the slit. Strips from 0.2 to 0.8 mm wide gave 3 to 38 lobes, by their slope. Widening a slit with a second stroke can leave such a strip.
2. **A patch in the middle of a cookie is left bare, with no mark.**
   - Input: press "Blank slate" and "Broad". Draw the square (80, 45), (220, 45), (220, 185), (80, 185), moving 2 mm at a time. Cut nine holes, each by a drag 5 mm straight down, from x = 120, 162 and 204 at y = 85, 127 and 169, a row at a time. Tap (148, 104), and press "Finish now".
   - Right: no neck is in the way, so SPEC.md has the line fill it. README.md has the bead come within its own width, 6.5 mm, of every unmarked place that the coin would fit.
   - Seen: "One unbroken bead, 2.46 m long.", and a bare patch about 15 mm across round (139.5, 110.5). That place is 7.4 mm from the icing, and 11 mm from the saved line. It's rare: 1 of the 2,000 crackers. With the Fine nozzle, 7 of 150 lattices of ropes had a bare patch 7 to 8 mm across.
3. **Dough at the slate's border casts a shadow to the edge of the window.**
   - Input: in a wide window, drag from (150, 115) to (-10, 130), or cover the whole slate with dough.
   - Right: the shadow ends a few millimeters from the cookie, as it does elsewhere.
   - Seen: a gray band runs straight out across the cloth. A full slate darkens nearly all of the cloth. It only affects the picture.

### For the owner to decide
- **Should "Finish now" finish when the bag is short?** On the heart, with "New bag" and 400 cm loaded, it stops at "The bag is empty. Load a color to go on." The ticket says "the whole bead", and README.md has this as its open question.
- **Should a scribble count as a loop?** Painting back and forth through (20, 45), (115, 50), (20, 62), (115, 72) and (20, 85) gives two thin wedges, and leaves much of what was scribbled over unpainted. It ends within 5 cm of its start, so it's filled as a loop. Ending 15 mm lower gives the full 18 mm brush.
- **Are a star's points lobes?** A plain five-pointed star 19 cm across has no neck, but gets signs on three of its points and "3 lobes are out of reach". That follows README.md's rule for corners.
- **Should Undo end the tour when it brings back a cookie that was drawn by hand?** Today the tour sweeps it away again. Undo also keeps only 1,000 steps, which README.md doesn't say, and each cookie of the tour takes one. A reload loses the drawing without a warning, as README.md does say.

## 2027-01-08, a second review of the same code
Three more bugs, all small. Again, no line was refused and no icing was lost. The bugs above weren't tried again.

### What was tried
- **The planner,** in a throwaway native build: 10,500 cookies, which were surprises, ready-made ones with cuts, tiny ovals and disks with scattered holes. Each was also spliced from a start on every one of its small contours. No contour was left out, and no bead was pinched. On 3,000 rings about two passes wide, curved necks kept to README.md's 0.3 mm.
- **Paint, on the page:** 150 random steps of painting, cutting, tapping, changing nozzle or cookie, and Undo. The 76 SVGs saved along the way, and the lists of the painted ones, were compared with a separate model of the paint. No wrong color ran on for longer than the 5 mm rule explains, and each bag to match ran out at the bead's end.
- **Large work, in the browser, with drawing off:** a cookie of 60 long strokes pauses for about 1.6 s after each new one. With 400 coats of paint, "Finish now" takes 1.4 s, and the heap is 16 MB. With drawing on, it stayed under 7 MB through about three laps of the tour.
- **Devices, as Chromium emulates them:** touch, a second finger, a canceled touch, a phone held both ways, dark mode and high contrast. No real GPU or phone was tried.

### Bugs
Each was seen on the page. Places are in millimeters from the slate's top left.

1. **An oval that's drawn one and a half times round isn't filled.**
   - Input: press "Blank slate". Starting at (250, 115), drag round the oval that has its center at (150, 115) and is 200 wide and 100 high. Let go after 1.4, 1.5 or 1.55 turns, and press "Finish now".
   - Right: a solid oval, with a bead of 3.41 m, as after 1.3, 1.35, 1.6 or 1.7 turns. README.md says that a loop is filled, and that it may "run on over itself".
   - Seen: a hollow ring 18 mm wide, and "One unbroken bead, 1.93 m long." An oval 240 by 60 isn't filled after 1.35 turns either.
2. **Fitting another nozzle can move the bead out of the piece that was tapped.**
   - Input: choose "Heart" and "Cut holes". Drag from (150, 100) to (110, 230), and from (150, 100) to (190, 230), which cuts off a wedge. Tap (100, 100), and then tap the marked wedge at (150, 118), which fills it. Press "Broad" and "Finish now".
   - Right: the wedge is still the piece that's filled. It was tapped and it has room for two passes, which is README.md's rule. Tapping the same place again, with "Broad" fitted, does fill it, with 0.31 m.
   - Seen: the wedge is marked as out of reach, and the rest of the heart gets 3.17 m of icing. It's rare, since it takes a tap near a sharp tip: one at (150, 120) keeps the wedge.
3. **In high contrast, the swatches have no color.**
   - Input: turn on forced colors, as Windows' contrast themes do, and choose "Paint".
   - Right: each swatch shows its color or its name, since there's no other way to see which is which.
   - Seen: all but the picked one are empty white circles. The cookie itself is still in full color.

### For the owner to decide
- **Should a finger's tap be allowed to slide farther?** On a screen 390 pixels wide, a touch that slides 6 pixels is a drag. With "Cut holes" chosen, it cuts a hole in the heart and doesn't move the start. Chromium counts the same touch as a tap, even at 12 pixels. Undo mends the hole.
- **Should a start that nobody chose for this cookie decide which piece is filled?** On a fresh page, press "Blank slate", draw a circle 14 cm across round (150, 90), and add a crumb from (100, 200) to (106, 200). The bead leaves the circle for the crumb, and is 0.07 m long. Likewise, after a tap on the butterfly at (250, 110), "Lollipops" fills one head and marks all the rest. A tap puts either right.
- **Should a click beside the slate start the piping over?** A click on the cloth or the caption counts as a tap. On a heart that's been piped with colors loaded by hand, it wipes them off, and Undo doesn't bring them back. README.md says that piped icing is spent, but not that a click off the slate moves the start.
