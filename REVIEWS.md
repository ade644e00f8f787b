# Reviews

The bugs in both reviews of 2027-01-09 are fixed. The owner said yes to questions 7 and 9, which are done, and settled the others: the page stays as it is.

## 2027-01-09, of 85cff57

Two bugs, both in pasting a log. I found none in "Join the first rock".

### What I tried

All of it was on the released site in Chromium, at desktop size and some at phone size.

- About 3,500 random sections of up to seven layers a hole, with pins, cuts and settings, and the box ticked in half. Nothing crossed, pins and cuts held, the first rocks were joined or there was a line, and each hole showed its log. The drawing and the strip agreed with the column, and where nothing split, Vs30 agreed with the rows.
- The ticket's first four sections, ticked, a slab over the bedrock, an empty hole, and two logs of 100 like layers, where a click took about 0.3 s.
- About 45 pastes, and a column's CSV pasted back. Files that were cut short, doubled, out of order, over a limit or had crossing pins. A name with `<&"/` in the saved files.
- Replacing a section and getting it back, Undo in fields and sliders, shortcuts behind dialogs, double taps, a second tab, the Back button, full storage and an unreadable save.

### Bugs

**1. A quoted remark after a space gives the layer another column's number as its speed, with no warning.** Choose New, "Two empty holes", and paste this, which is spaced like the dialog's own sample:

    Base, Soil, Color, Firmness, Remark, SPT, Vs
    30, sand, gray, dense, "wet, shelly", 42, 400

- Right: the sand has 400 m/s, so at 0 m Vs30 is 400 m/s, ZC. README.md says that speeds come from the column headed "Vs", that spaces round a cell don't count, and that a remark is ignored. Without the spaces, the same paste gives 400. Refusing the line would at least be safe.
- Seen: the paste is accepted, the sand has 42 m/s, and Vs30 is **42 m/s, ZE**, with no note. So it is with semicolons for all the commas. If the SPT cell is blank, the speed is silently dropped.

**2. A semicolon in a remark refuses a good comma-separated log.** Paste:

    2,fill,brown,loose,dry
    9,clay,gray,soft,wet; shells

- Right: two layers, since README.md says that a remark is ignored. Without the semicolon, that's what it gives.
- Seen: "Line 2: A layer needs a base, a soil, a color and a firmness.", though the line has all four. With the remark in quotation marks, it's "Line 2: A quotation mark is out of place." Nothing is lost.

### For the owner to decide

These follow the rules as written, or a limit that isn't written down, but each could hurt someone. A is on the left and B is 100 m away, both at height 0. Each layer has its base in meters, then any speed in brackets. Clay is soft and gray.

1. **Should the column warn when the box has joined a slab?** A: clay 2 (150), hard white limestone 2.50 (900), clay 28 (150), graywacke 34 (800). B: clay 28 (150), graywacke 34 (800). Both holes are ZE. At 80 m, unticked, rock is at 28.00 m and Vs30 is 159 m/s, ZE. Ticked, rock is at 22.80 m and Vs30 is 187 m/s, **ZD**, with no note. The strip is ZD for about a third of the way. The 0% match shows in the drawing and the list, but not in the Column tab.
2. **Should Vs30 have a note when it borrows a speed?** A: clay 4 (200), graywacke 30 (1500). B: clay 4 (200), weathered rock 30, with no speed. Ticked, B's own Vs30 is 804 m/s, ZB, from A's graywacke. The row says "speed from A", but the figure and the strip don't, and the CSV has `100.00,804,ZB,`. The box can now lend a speed between unlike rocks without a pin.
3. **Should a centimeter of a tapering layer be carried on to 30 m?** A: clay 20 (150). B: clay 20 (150), graywacke 20.50 (1500). Vs30 goes from 150 m/s, ZE, at 30 m to 214 m/s, ZD, at 31 m, where the rock is 1 cm thick. Both have only "Assumed below" under Vs30, and the strip has no notes.
4. **Should more headings refuse a paste?** Under "Thick (m)", the thicknesses 2, 5 and 9 give a 9 m hole for a 16 m one. "From" and "Kalınlıklar" pass too. Under "Vs(m/s)" or "Vs (m/sn)", every speed is dropped without a word. With "ft/s" under "Vs", 600 is taken as 600 m/s.
5. **Should the page say that Undo keeps only 200 steps?** Its question says that Undo can bring a replaced section back "until you leave or reload this page". After Replace and 200 presses of an arrow key on a slider, that section was gone. README.md doesn't give the limit either.

## 2027-01-09, a second review, of c2e9030

One small bug, and no wrong figure or lost work that the written rules forbid. The code hasn't changed since the review above, so its bugs and questions are still open, and I didn't try them again.

### What I tried

All of it was on the released site in Chromium.

- 900 random steps of correcting, adding and removing layers, pinning, cutting, Undo and Redo, in one sitting. After each, the Log tab and the browser's save agreed with a model of my own.
- 1,200 random sections with speeds, each also with its holes swapped, and 300 with the same log in both holes, which always joined layer for layer.
- 33 odd numbers in the fields, such as `1e1`, `4_0` and 23 digits. Files with a byte order mark, in UTF-16, of 50 MB, deeply nested, or with an empty, huge or broken name.
- Double clicks on the Save menu and the sliders, none of which lost a pin, and the shortcuts' letters typed in selects and menus.
- A tab that was frozen, or left and come back to, while another changed the section. Clearing the site's data.
- Windows from 320 to 2,560 pixels wide, dark mode, dragging the column at several pixel densities, and the saved SVG opened by itself.
- Two logs of 100 layers with speeds, with every pair allowed, 199 pins or about 2,000 cuts. The slowest step took 1.4 s, and loading 2.6 s.

### Bugs

**1. A double click on one slider also sets the next one.** In a 1440 by 900 window, choose New, "Example: Ayamama valley", and double-click the track of "Least match to suggest" at about 30%.

- Right: only the least match changes, as with one click. "Weight of position" stays at 60%, since nobody chose to change it.
- Seen: the least match is 29%, and **"Weight of position" is 29% too**. The last bed's match goes from 61% to 63%, and the weight is saved. At the track's left end, all three examples get a weight of 0%. The new weight is in view, and one Undo takes it back.

### For the owner to decide

These follow the rules as written, or a limit that isn't written down. The numbers go on from those above, and the holes are set out as there. Graywacke is hard and dark gray.

6. **Should the figures depend on which hole is on the left?** A: dense gray gravel 15 (420), very soft black peat 17 (70), graywacke 30 (1000). B: dense yellow sand 10 (320), graywacke 30 (1000). At 30 m from A, the peat is 4.40 m thick, with its note, and Vs30 is **291 m/s, ZD**. Enter B on the left, and the same spot has 1.40 m of peat and **446 m/s, ZC**, with no note. The strip is ZD for 40% of the way in one, and all ZC in the other. README.md gives the left hole a tie between wedges, but the page doesn't say that there was one. Swapping changed the connections or the strip's classes in 6 of the 1,200 sections.
7. **Should Vs30 have a note when its class is stiffer than at both holes?** A: soft gray clay 4 (140), dense gray gravel 6 (420), dense yellow sand 30 (320). B: that clay 10 (140), graywacke 30 (1000). The holes have 277 and 328 m/s, both ZD. At 70 m it's **373 m/s, ZC**, and the only note is under the depth to rock. That errs on the unsafe side, and 35 of the 1,200 sections had such a stretch.
8. **Should the CSVs carry the notes about guesses?** README.md says that they don't, but they're what goes on to a map. A: hard white limestone 1 (900), stiff green clay 30 (300). B: dense yellow sand 30 (320). At 30 m, the Column tab says of 9.70 m of limestone that it was "logged only 1.00 m thick". The column's CSV has the bare 9.70 m, and the other has `30.00,382,ZC,` with an empty Note, between two ZD holes.
9. **Should an open tab keep its section when the browser's data is cleared?** I changed a section, and cleared the site's storage through Chromium's developer protocol. The tab at once showed the Golden Horn example, with no message, and Undo was disabled. So the last copy went before it could be saved to a file.
10. **Should a drawing that's saved on a phone name its soils?** The Golden Horn example's SVG, saved at 390 pixels wide, has no soil's name in view, no key to the hatches and no vertical scale. Saved from a wide window, it has the names and the scale.
