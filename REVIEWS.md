# Reviews

## 2027-01-09, of 85cff57

Two bugs, both in pasting a log. I found none in "Join the first rock".

### What I tried

All of it was on the released site in Chromium, at desktop size and some at phone size.

- About 3,500 random sections of up to seven layers a hole, with pins, cuts and settings, and the box ticked in half. Nothing crossed, pins and cuts held, the first rocks were joined or there was a line, and each hole showed its log. The drawing and the strip agreed with the column, and where nothing split, Vs30 agreed with the rows.
- The ticket's first four sections, ticked, a slab over the bedrock, an empty hole, and two logs of 100 like layers, where a click took about 0.3 s.
- About 45 pastes, and a column's CSV pasted back. Files that were cut short, doubled, out of order, over a limit or had crossing pins. A name with `<&"/` in the saved files.
- Replacing a section and getting it back, Undo in fields and sliders, shortcuts behind dialogs, double taps, a second tab, the Back button, full storage and an unreadable save.

### Bugs

**1. A quoted remark after a space gives the layer another column's number as its speed, with no warning.** Choose New, "Two empty holes", and paste this, which is spaced like the dialog's own sample:

    Base, Soil, Color, Firmness, Remark, SPT, Vs
    30, sand, gray, dense, "wet, shelly", 42, 400

- Right: the sand has 400 m/s, so at 0 m Vs30 is 400 m/s, ZC. README.md says that speeds come from the column headed "Vs", that spaces round a cell don't count, and that a remark is ignored. Without the spaces, the same paste gives 400. Refusing the line would at least be safe.
- Seen: the paste is accepted, the sand has 42 m/s, and Vs30 is **42 m/s, ZE**, with no note. So it is with semicolons for all the commas. If the SPT cell is blank, the speed is silently dropped.

**2. A semicolon in a remark refuses a good comma-separated log.** Paste:

    2,fill,brown,loose,dry
    9,clay,gray,soft,wet; shells

- Right: two layers, since README.md says that a remark is ignored. Without the semicolon, that's what it gives.
- Seen: "Line 2: A layer needs a base, a soil, a color and a firmness.", though the line has all four. With the remark in quotation marks, it's "Line 2: A quotation mark is out of place." Nothing is lost.

### For the owner to decide

These follow the rules as written, or a limit that isn't written down, but each could hurt someone. A is on the left and B is 100 m away, both at height 0. Each layer has its base in meters, then any speed in brackets. Clay is soft and gray.

1. **Should the column warn when the box has joined a slab?** A: clay 2 (150), hard white limestone 2.50 (900), clay 28 (150), graywacke 34 (800). B: clay 28 (150), graywacke 34 (800). Both holes are ZE. At 80 m, unticked, rock is at 28.00 m and Vs30 is 159 m/s, ZE. Ticked, rock is at 22.80 m and Vs30 is 187 m/s, **ZD**, with no note. The strip is ZD for about a third of the way. The 0% match shows in the drawing and the list, but not in the Column tab.
2. **Should Vs30 have a note when it borrows a speed?** A: clay 4 (200), graywacke 30 (1500). B: clay 4 (200), weathered rock 30, with no speed. Ticked, B's own Vs30 is 804 m/s, ZB, from A's graywacke. The row says "speed from A", but the figure and the strip don't, and the CSV has `100.00,804,ZB,`. The box can now lend a speed between unlike rocks without a pin.
3. **Should a centimeter of a tapering layer be carried on to 30 m?** A: clay 20 (150). B: clay 20 (150), graywacke 20.50 (1500). Vs30 goes from 150 m/s, ZE, at 30 m to 214 m/s, ZD, at 31 m, where the rock is 1 cm thick. Both have only "Assumed below" under Vs30, and the strip has no notes.
4. **Should more headings refuse a paste?** Under "Thick (m)", the thicknesses 2, 5 and 9 give a 9 m hole for a 16 m one. "From" and "Kalınlıklar" pass too. Under "Vs(m/s)" or "Vs (m/sn)", every speed is dropped without a word. With "ft/s" under "Vs", 600 is taken as 600 m/s.
5. **Should the page say that Undo keeps only 200 steps?** Its question says that Undo can bring a replaced section back "until you leave or reload this page". After Replace and 200 presses of an arrow key on a slider, that section was gone. README.md doesn't give the limit either.
