# Layers Between Two Boreholes

This web page is for geologists who are mapping how Istanbul's ground may shake, and must decide which layers continue from one drilled hole to the next. You enter the logs of two neighboring boreholes, and it suggests connections between their layers, allowing for beds that thin out, split or were described differently. You pin the connections that you're sure of, and cut those that you reject.

You get a drawn cross section and, for any point between the holes, a column with its Vs30 and site class. Vs30 is the average shear-wave speed of the top 30 m. These are estimates from two holes, and the page estimates no shaking.

## Running it

The page has no server, and keeps your work in the browser. It's written in Stet, whose pages are experimental, and has been tried only in Chromium.

    stet run --watch    # serves it at http://127.0.0.1:8080, with Node 22.15 or later
    stet test           # runs the tests, some of them in Chromium
    stet prove          # proves the claims
    stet release        # writes the site to site/dist

### An example

1. Choose **New**, and then **Two empty holes**. They're called BH-1 and BH-2, and are 50 m apart.
2. In the tab **Log BH-1**, press **Paste from a spreadsheet**, paste this, and press **Replace the log**. Each row begins with the depth of a layer's base, in meters.

       Base, Soil, Color, Firmness, Vs
       6, clay, gray, soft, 180
       30, graywacke, dark gray, hard, 800

3. Do the same in **Log BH-2**, with this:

       Base, Soil, Color, Firmness, Vs
       14, clay, gray, soft, 220
       30, weathered rock, yellow, stiff, 600

4. The page connects the clays, but the two rocks taper out. Click the graywacke in the left hole, and the weathered rock in the right one. The bar under the drawing says "50% match" and "Not connected", since a suggestion needs 55%. Press **Pin** there, and they become one bed.
5. In the **Column** tab, type 25 under **Meters from BH-1**, and press Enter. The first rock is at 10.00 m, Vs30 is **382 m/s**, and the site class is **ZC**. This is the column:

   | Layer | Top (m) | Base (m) | Thick (m) | Vs (m/s) |
   |-|-|-|-|-|
   | Soft gray clay as in BH-1 | 0.00 | 10.00 | 10.00 | 200 |
   | Hard dark gray graywacke as in BH-1 | 10.00 | 30.00 | 20.00 | 700 |

These steps are a test, in site/src/readme.tests.

You can also enter a log a layer at a time, click a bed to see how it scored, and drag the dark handle to move the column. Every change makes a new suggestion. **Save** gives the drawing as SVG, the column or Vs30 along the section as CSV, or the whole section to open again. **New** also has three examples, whose logs and speeds are invented.

## What's proved

The rules in these tables are proved for any logs, pins, cuts and settings. Their files are in site/src/rules. They share two limits:

- **They're about the numbers that the page holds and works out.** Reading what you type or paste is only tested, and so is all that's drawn, shown or saved. So no proof says that a pasted depth or speed is the one that you meant.
- **They hold when the calculation finishes.** Working out a section or a column, with its beds' speeds, is proved never to stop with an error, but it's only tested that it ends. For Vs30 and the notes, both are only tested.

### The brief's rules

| Rule | Where |
|-|-|
| **Connections never cross,** and the beds never overlap or leave a gap at any point between the holes. | suggest.stet, section.stet |
| **Every pinned connection is in every suggestion,** and no cut one is. | suggest.stet, section.stet |
| **Every logged layer is either connected, or tapers** to nothing short of the other hole. | courses.stet, section.stet |
| **At its own hole, every layer has its recorded depths and thickness** to the centimeter, even if it splits. | slices.stet, section.stet |

### Connections and logs

| Rule | Where |
|-|-|
| A connection that isn't pinned scores at least the least match, or joins the two first rocks while "Join the first rock" is ticked. | suggest.stet, section.stet |
| With that box ticked, either the two first rocks are connected, or the page has found a true reason why they aren't. Unticked, it forces no connection and finds no reason. | first_rock.stet, section.stet |
| A pin is refused just when it would cross another. Pinning, cutting or releasing one connection changes nothing else that was entered. | survey.stet, decisions.stet |
| No section holds a pin or a cut twice. One that a file or the browser's save repeats counts once, and is no reason to refuse it. | decisions.stet |
| Renaming a hole, setting its height, adding, removing or correcting a layer, or setting or clearing a speed changes just that, in just that hole. A refused change leaves everything as it was. | survey.stet, borehole.stet |
| Pins, cuts and speeds stay with their layers when other layers are added or removed, or any layer is corrected. No new pin or cut appears. | survey.stet, borehole.stet |

### The section and the column

| Rule | Where |
|-|-|
| A connected bed is at least a centimeter thick at every point, unless one of its layers is too thin to give each branch a centimeter. Even then it has some thickness at one hole, and somewhere between the two. | slices.stet, section.stet |
| Between the holes, a connected bed's top and base stay between their depths in the two holes, and it's never thinner than at its thinner end. | section.stet |
| Wherever a layer [below the stop](#when-one-hole-is-deeper) has any thickness, its top is no shallower than logged. | stop.stet, section.stet |
| A column's rows run from the ground to the section's base, with no gap and no empty row. Every bed that has any thickness there is in a row, described as it was logged in the nearer hole that has it. | column.stet |
| At a hole, the column is that hole's log, row for row, with its surface height. Between the holes, its ground is within half a centimeter of the straight line between the two heights. | column.stet |
| "Depth to first rock" is the top of the column's shallowest rock, and is "Not reached" just when it has none. | column.stet |
| If neither log has soil under rock, and no connection joins rock to soil, then no column has soil under rock. | rock_order.stet, courses.stet, column.stet |
| The three [notes on guesses](#when-a-figure-is-a-guess) follow their rules, name the right hole and number, and never apply at a hole. For the one under Vs30, only "never at a hole" is proved. | guesses.stet |
| A depth to first rock that's shallower than any rock in either log has a note. | guesses.stet |

### Speeds

| Rule | Where |
|-|-|
| A connected bed's speed is on the straight line between its two layers' speeds. If only one of them has a speed, the bed has that throughout, even at the other hole. A tapering bed has its own. | speeds.stet |
| At its own hole, a layer that has a speed shows exactly that speed. Any row's speed is its beds' thickness over their travel time. If one of those beds has no speed, neither has the row. | column.stet, speeds.stet |
| Vs30 is 30 m over the travel time through the top 30 m, and lies between the slowest and fastest of the beds that it uses. It's never given if one of those has no speed, but a speed from the other hole will do. | vs30.stet, speeds.stet, column.stet |
| Each of those speeds is rounded to whole m/s, halves up, and no time is rounded at all. | speeds.stet |
| A shallow column and a missing speed follow [the table of notes](#vs30-and-the-site-class), with the right depth. Each speed gets the class that its range gives. | vs30.stet |
| Given the Vs30 of a point and of the two holes, the note on a stiffer class applies just when its rule says so. Finding the holes' figures, and showing the note, are only tested. | vs30.stet |
| The strip and its CSV are made from 101 evenly spaced points, each at the nearest centimeter, and each with the Vs30 of the column there. | profile.stet |

### Keeping your work

The first two of these rely on Stet's model of how a page runs, which is experimental.

- **Pins go only in [the listed ways](#pins-and-suggestions).** The compiler checks that no other control can remove one (app.stet), and each change is proved to keep all the pins that it isn't meant to remove (workspace.stet and rules/pin_loss.stet). It's only tested that a control acts on the pair or the layer that you chose, in the section that's open, and which pins come with Undo, Redo, a file or another tab.
- **New and Open replace a section only after asking, or after finding that no work would be lost.** Comparing two sections is proved to miss no difference but the order of their pins and cuts (survey.stet). It's only tested that the right sections are compared, and what each answer does.
- **A file or the browser's save is checked each time that it's read.** Its logs have to be in order, and its pins mustn't cross or name a missing layer.

## What's only tested

A *model* here is a second version of a calculation, written for the tests.

- **The scores** are compared with cases worked out by hand.
- **That the suggestion is the best one** is compared with a model that shares only the scores with the code, on logs of up to 100 layers, and with a search of every choice on logs of up to four. That's done with "Join the first rock" and without it.
- **The rest of that box** is tested: that it changes no answer when it's unticked or joins nothing, the line under it, which of two reasons that gives, and when a bed says "Joined as the first rock".
- **The depths between the holes,** within the bounds above, are tested, and so is how a layer that splits is shared out. No proof says how far a tapering layer can be seen from its hole, or keeps it near its logged depth and thickness on the way.
- **Layers below the stop** are tested for their exact tops, for having only the base under them, and for having no sudden step. So are the order and depths of the layers under that rule's exception.
- **Which soils count as rock,** and the column's figure for soft or loose soil, are tested. The proofs take both as right.
- **The Column tab, the strip and the Vs30 CSV** are compared with models that share only the section's beds with them. That covers every note, the rows' speeds, Vs30 and its class. Another test checks that no speed changes a score, a connection, a depth, the soft soil or the depth to rock.
- **All that's drawn, listed or saved** is read back by page tests, and compared with answers worked out by hand. The drawing and the column are tested to agree at every point, to within the 2 cm that rounding can add up to.
- **Typed and pasted entries, files, Undo and a second tab** have tests of their own. Generated rows check that no quoted remark changes a pasted layer.
- **Clearing the browser's data** is tested by comparing two tabs with a model, through random changes and clearings.
- **Double clicks and taps** are tried along the three settings' sliders, in each example.

## The other rules and limits

### Logs

- Soils, colors and firmness come from fixed lists. **Rock** always means limestone, weathered rock or graywacke. Everything else is soil, marl included.
- A hole has up to 100 layers and is up to 2,000 m deep, and the holes are 1 m to 20 km apart. A length with a third decimal is refused, and never rounded.
- A layer may have a speed, which is a whole number from 30 to 4000 m/s. Anything else is refused, and a blank clears it. No speed is guessed from a description.
- A typed correction is read when you press Enter or leave its field. If it's refused, the reason stays under the tabs until you type another or dismiss it.
- A layer that's added inside another has only the speed that's typed with it, and the lower part keeps the old one. Removing a layer keeps the other bases, so the layer below grows upward.

### Pasting a log

A paste gives all of its layers, or changes nothing. A row that refuses it is named by its line.

**Cells** (rules/pasted_row.stet)

- A row's cells are separated by tabs, if it has one outside quotation marks. Otherwise they're separated by semicolons, if one of those comes before its fourth comma, and else by commas. So in a comma-separated row, semicolons after the fourth cell are just text.
- If the last row has semicolons between its cells, so has any heading that they split into four or more.
- Spaces round a cell don't count. A cell that begins with a straight quotation mark has to end with one, and no other mark quotes a cell. A line break in a cell is refused.
- The first four cells are a layer's base, soil, color and firmness. Any later one but the speed is a remark, and is ignored, along with any quotation marks inside an unquoted one, as in `3" cobbles`.

**Headings** (rules/log_text.stet and rules/headings.stet)

- A row is a heading only above the first layer, and only if it has no digit for a base, and no known soil, color or firmness.
- The first column is taken as the base in meters, unless a heading's first cell has one of these whole words, which refuses the paste: top, thickness, elevation, ft, feet, cm, mm, kot, kotu, kalınlık, kalınlığı. Case doesn't count, and anything but a letter ends a word. The letters i, ı, I and İ count as one, and so do g and ğ.
- Speeds come from the first column after the fourth that's headed exactly "Vs" or "Vs (m/s)", in either case, in any row of headings. They're taken as m/s, whatever unit a second row gives. A blank or missing cell is no speed, and a bad one refuses the paste. The column's CSV has such a column last, so when it's pasted as a log, its estimated speeds become the layers' own.
- When speeds are in the sixth column or a later one, a layer's row is refused if it has more cells than the widest heading, counting blank ones. A comma in an unquoted remark may have shifted its speed. **A shifted row that isn't too long still passes,** and can get another column's number as its speed.

### Pins and suggestions

- **Scores are a rule of thumb that no geologist has calibrated** (rules/likeness.stet). Position is judged both level and parallel to the ground, and the better one counts.
- The best suggestion keeps the pins, the cuts and any join of the first rock, and has the most points. A connection earns its score less the least match, plus one. One that shares a layer with the connection above also costs half of what a perfect one earns, rounded down, plus one.
- A layer may split, by connecting to several, which doesn't count as crossing. It's shared among its branches in proportion to their thickness, but each gets at least a centimeter. If it has too few centimeters for that, its upper branches begin from nothing at that hole.
- Pins go only when you release or cut them, remove one of their layers, replace a whole log or open another section, or when Undo or Redo returns to a section that didn't have them. Tabs share one section, so a pin that goes in one goes in all.

### Joining the first rock

Across a buried valley, the rock can be so much deeper in one hole that it isn't connected. Tick "Join the first rock", under "Tune the suggestions", and the shallowest rock of one hole is connected to that of the other, however low their match. **The first rock may be a slab or a boulder, and the page can't tell.**

- The join is a suggestion and no pin, so correcting a layer can move it. The other layers, deeper rock included, are suggested round it as usual, so either of its layers may also split.
- It shows its real match. If that's under the least match, clicking the bed says "Joined as the first rock", unless you've pinned it.
- Your pins and cuts come first. When the box joins nothing, the suggestion is as if it were unticked, and a line under it gives the first reason that applies: a hole has no rock, neither has, the connection is cut, or it would cross a pin, which the line names.
- The box starts unticked, in the examples too. It's saved, undone and asked about like the other settings.

### Tapering

An unmatched layer reaches 70% of the way across, which a slider changes, unless the section's base cuts it off sooner. The beds next to it take up its room, so one of those can be thicker between the holes than it was logged. A longer reach lessens that.

Each hole's layers keep their order. Where tapering layers from both holes overlap, soil goes over rock, then soft over firm, then shallow over deep, and in a tie the left hole's goes on top. **So swapping the holes can change a figure,** Vs30 and its class included.

### When one hole is deeper

Nobody knows what lies under the shorter hole, so the page only carries the deeper hole's log sideways. That isn't evidence of the ground there. "Not reached" means that the column ends above any rock, and not that there's none.

A layer is *below the stop* when its top is at least as deep as the other hole was drilled, and neither it nor any layer under it is connected. Beside an empty hole, every layer is. Depths are from the ground, so on a slope such a layer follows the surface.

- Its top is never shown shallower than logged. What lies above goes down to meet it, with no gap or sudden step.
- Such layers keep exactly their logged tops if the other hole's last layer is connected to the layer just above them. If that hole ends in unconnected soil, its tapering layers lie over them, and can push them deeper.
- They taper out short of the other hole, but from beneath, cut off by the section's base. The rule doesn't move that base.

**There's one exception.** A hole whose last layer is rock, and is connected to nothing, didn't merely stop, so no layer of the other hole is below its stop. The unconnected layers of both holes are ordered and tapered like any others, and the deeper hole's can then be shown shallower than logged, its rock included. Here too, the page can't tell such rock from a slab or a boulder.

### Vs30 and the site class

**The site class goes by Vs30 alone. It's no design class, and never finds ZF.** It follows the rounded figure: ZE below 180, ZD through 360, ZC through 760, ZB through 1500, and ZA above.

A bed's travel time is its thickness over its speed, and each branch of a split counts by itself. A row of the column says "speed from A" if it has a speed and its own layer has none. **Vs30 has no note when it rests on such a borrowed speed.**

The first of these that applies puts its note under Vs30, at a hole too:

| When | Vs30 and the class | Note |
|-|-|-|
| A bed that has thickness above 30 m has no speed | Not known | "No speed at 2.00 m", the top of the shallowest such bed |
| The column ends above 30 m, but is at least 20 m deep or its last row is rock | Its lowest bed is carried on to 30 m | "Assumed below 20.00 m" |
| Any other column ends above 30 m, even an empty one | Not known | "Ends at 10.00 m" |

**Even a centimeter of a tapering layer is carried on to 30 m,** if it's the lowest bed, so Vs30 and the class can jump where that layer begins.

"Stiffer class than both holes" follows any other note, wherever the class is known at the point and at both holes, and the point's is nearer to ZA than each of theirs. Such a class errs on the unsafe side.

Once any layer has a speed, the drawing and its SVG grow to hold a strip, which shows the class at the 101 points. Its color changes halfway between two points, so a class that lies wholly between two isn't seen. Save always offers those points as CSV, with unknown figures empty. That file has the notes above, with a period and a space between two. The strip, the SVG and the column's CSV have none of them.

### When a figure is a guess

The column describes a bed as the nearer hole did, and as the left one did at the midpoint. Two holes can't settle what lies between them, so the Column tab has three more notes.

1. **A tapering rock can be far shallower than it was logged.** Whenever the column's first rock is a tapering layer, its hole and logged top go under the figure: "Tapering from B, logged at 20.00 m".
2. **A layer can swell as it takes up the room of its neighbors.** When a row is more than twice as thick as its own layer was logged, and as each layer connected to that one, it has its own layer's thickness: "logged only 0.50 m thick". Each row counts by itself, and the soft soil still counts all of it.
3. **The figures can jump at the midpoint,** where rock is joined to soil, or soft soil to firm. So the depth to rock and the soft soil are worked out again at the same depths, with every connected bed described as the farther hole did, and each branch of a split counted by itself. A figure that would differ has the other answer under it: "By B's descriptions: Not reached". That can show together with the first note. Vs30 gets this note too, when only one of the holes calls a shallow column's lowest bed rock.

None of these shows at a hole, changes a connection, a depth or a figure, or is in the drawing, the SVG or either CSV. A figure with no note is still an estimate.

### The drawing and the controls

- The section's base is dotted, since it's only where the drilling stopped. So is the line between two branches, in the half of the section where they're one layer.
- A drawing that's saved from a window of 640 pixels or less names no soils, and has no vertical scale.
- A long name loses its middle in the drawing and the SVG. It takes 16 characters, or 7 on a phone, shared evenly around the "…", with the odd one going to its end. Names that differ only in the part that goes look alike, and one of very wide letters, such as W, can run past the edge. The Log tabs and the layer pickers keep its last four characters, and as much of its start as fits.
- A double click or tap on a slider changes that slider alone, even if its first half brings another control under the pointer. One that begins elsewhere moves no slider. Presses in one place count as one double click until there's a pause of half a second.

### Undo, files and the browser's save

The browser keeps one section. A save that can't be read is reported, and gives way to an example. Older files and saves open with no speeds, and with "Join the first rock" unticked. Every change can be undone, even replacing the section, but Undo keeps only 200 steps, and forgets them on a reload or a change in another tab.

**New and Open ask before they replace a section.** They offer Cancel, Replace, and Save and replace, which downloads the section's file. Escape cancels, and canceling changes nothing.

- They don't ask if the section is exactly an example, the two empty holes, the one being opened, or the one that this tab last saved to or opened from a file since loading. A damaged file is refused without asking.
- Names, speeds and settings count, so an example that was kept from before it had speeds is asked about. The order in which pins and cuts were made doesn't count.
- Saving SVG or CSV isn't saving the section. The page can't tell whether a download reached the disk, so one that you cancel in the browser still counts as saved.

**If the browser's data is cleared,** an open tab keeps its section, with Undo and Redo, and says "This browser no longer keeps this section. Save it to a file, or change it to keep it again." If nothing had been stored, there's no message.

- The tab stores nothing until the next change, Undo or Redo, so a reload before then gives the example. That step stores the whole section, and the message goes, unless the browser refuses to store it.
- Saving a file leaves the message. A section that another tab stores still takes over, and the message goes then too.

## The code

In site/src, rules/ has the plain functions and their claims, rules/lemmas/ the steps of the longer proofs, drawing/ the SVG, and panels/ the controls. The state is in workspace.stet, kept_survey.stet, history.stet, selection.stet and probe.stet. The tests share their sections in rules/helpers.tests, and their steps on the page in pages.tests.

The tables, tabs, menus, dialogs, toasts, tooltips, shortcuts, file button and undo history are Stet's own parts. Four others were left out:

- The page doesn't use data_table's grid, since a select in each cell shows the allowed words at once, and works by touch.
- It doesn't use sortable, since depth sets the layers' order.
- It doesn't use zoomable, since a drag in the drawing moves the column. A layer that's too thin to click can be chosen from the lists.
- It doesn't use panes, since the side panel's tables need a set width, and the drawing takes the rest.
