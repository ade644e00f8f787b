# Layers Between Two Boreholes

A web page that joins the soil layers of two neighboring boreholes into a cross section, allowing for beds that thin out, split or were described differently. It has no server, and keeps your work in the browser.

It's written in Stet, whose pages are experimental. It has been tried only in Chromium.

    stet run --watch    # serves it at http://127.0.0.1:8080, with Node 22.15 or later
    stet test           # runs the tests, some of them in Chromium
    stet prove          # proves the claims
    stet release        # writes the site to site/dist

## Using it

1. **Enter the holes** in their Log tabs, a layer at a time or pasted from a spreadsheet. A layer may have a shear-wave speed. New gives you empty holes or one of three examples, whose logs and speeds are invented.
2. **Review the suggestions.** Click a bed to see how it scored, and pin or cut it. To make a connection of your own, click a layer in each hole and pin the pair. Every change makes a new suggestion, and can be undone. Undo keeps 200 steps.
3. **Drag the dark handle,** or type a distance in the Column tab, for the column at that point, with its Vs30 and site class.
4. **Save** the drawing as SVG, the column or Vs30 along the section as CSV, or the whole section to open again. A drawing saved from a narrow window names no soils.

## New and Open

The browser keeps one section, and forgets Undo on a reload or a change in another tab. So New and Open ask first, offering Cancel, Replace, and Save and replace, which downloads the section's file. Escape cancels, and canceling changes nothing. Undo brings back a section that was replaced, within its 200 steps.

They don't ask if the section is exactly an example, the two empty holes, the one being opened, or the one that this tab last saved to or opened from a file since loading. Names, speeds and settings count, so an example that was kept from before it had speeds is asked about. The order in which pins and cuts were made doesn't count. Saving SVG or CSV isn't saving the section, and a damaged file is refused without asking.

The page can't tell whether a download reached the disk, so one that you cancel in the browser still counts as saved.

## If the browser's data is cleared

An open tab keeps its section, with Undo and Redo, and says "This browser no longer keeps this section. Save it to a file, or change it to keep it again." It stores nothing until the next change, Undo or Redo. That stores the whole section, and the message goes, unless the browser refuses to store it. Saving a file leaves the message, and a reload before any change gives the example.

A section that another tab stores still takes over, and the message goes then too. If nothing had been stored, there's no message.

## Joining the first rock

Across a buried valley, the bedrock can be so much deeper in one hole that it isn't connected. Tick "Join the first rock", under "Tune the suggestions", and the suggestion connects the shallowest rock layer of one hole to the shallowest of the other, however low their match. Rock is what "Depth to first rock" counts. **The first rock may be a slab or a boulder, and the page can't tell.**

- **It's a suggested connection,** and no pin. It follows the logs, so correcting a layer can move it. The other layers, deeper rock included, are suggested round it by the usual rules, so either of its layers may also split.
- **It shows its real match.** If that's under the least match, clicking the bed says "Joined as the first rock", unless you've pinned it.
- **Your pins and cuts come first.** The first rocks stay apart if you cut their connection, or if it would cross a pin.
- **When the box joins nothing,** the suggestion is as if it were unticked, and a line under it says why: a hole has no rock, neither has, the connection is cut, or it would cross a pin, which the line names. The first of those that applies is given.
- **It starts unticked,** also in the examples and in older files and saves. It's saved, undone and asked about like the other settings.

## Speeds, Vs30 and the site class

Vs30 is the average shear-wave speed of the top 30 m. **The site class goes by Vs30 alone. It's no design class, and never finds ZF.**

- **A layer's speed** is a whole number from 30 to 4000 m/s. Anything else is refused, and a blank clears it. Older files and saves open without speeds, and no speed is guessed from a description.
- **A connected bed's speed** runs straight from one layer's to the other's, and each branch of a split counts by itself. If only one layer has a speed, the bed has that throughout, even at the other hole. A tapering layer keeps its own.
- **A row of the column** shows its speed, with "speed from A" if its own layer has none. A row of several branches shows its thickness over its travel time, or nothing if one of them lacks a speed.
- **Vs30** is 30 m over the travel time through the top 30 m of beds. A bed's time is its thickness over its speed. Each speed is rounded to whole m/s, halves up, and times aren't rounded at all.
- **The class** follows the rounded figure: ZE below 180, ZD through 360, ZC through 760, ZB through 1500, and ZA above.

The first of these that applies puts its note under Vs30, at a hole too:

| When | Vs30 and the class | Note |
|-|-|-|
| A bed that has thickness above 30 m has no speed | Not known | "No speed at 2.00 m", the top of the shallowest such bed |
| The column ends above 30 m, but is at least 20 m deep or its last row is rock | Its lowest bed is carried on to 30 m | "Assumed below 20.00 m" |
| Any other column ends above 30 m, even an empty one | Not known | "Ends at 10.00 m" |

**Vs30 has no note when it rests on a borrowed speed,** though the row says "speed from A". **Even a centimeter of a tapering layer is carried on to 30 m,** if it's the column's lowest bed, so Vs30 and the class can jump where that layer begins.

**"Stiffer class than both holes"** goes under Vs30, after any other note, wherever the class is known at the point and at both holes, and the point's is nearer to ZA than each of theirs. Such a class errs on the unsafe side. The note is in the Vs30 CSV too, where it follows any other after a period and a space. It isn't in the strip, the SVG or the column's CSV.

Once any layer has a speed, **a strip** under the drawing and in the SVG shows the class at 101 evenly spaced points, each at the nearest centimeter. Its color changes halfway between two points, so a class that lies wholly between two isn't seen. The drawing grows to hold it. Save always offers those points as CSV, with the notes above, and with unknown figures empty.

## When a figure is a guess

Two holes can't settle what lies between them, so the Column tab has three notes. None shows at a hole itself, and none changes a connection, a depth or a figure.

1. **A tapering rock can be far shallower than it was logged.** Whenever the column's first rock is a tapering layer, its hole and logged top go under the figure: "Tapering from B, logged at 20.00 m".
2. **A layer can swell as it takes up the room of its neighbors.** When a row is more than twice as thick as its own layer was logged, and as each layer connected to that one, it has its own layer's thickness: "logged only 0.50 m thick". Each row counts by itself, and the soft soil still counts all of it.
3. **The figures can jump at the midpoint,** where rock is joined to soil, or soft soil to firm. Both are worked out again at the same depths, with every connected bed described as the farther hole did. Each branch of a split counts by itself, and at the midpoint the right hole is the farther. A figure that would differ has the other answer under it: "By B's descriptions: Not reached". That can show together with the first note. Vs30 gets this note too, when only one of the holes calls a shallow column's lowest bed rock.

A figure with no note is still an estimate. These three notes aren't in the drawing, the SVG or either CSV.

## When one hole is deeper

Nobody knows what lies under the shorter hole, so the page follows one simple rule, with one exception. The rule only carries the deeper hole's log sideways, and isn't evidence of the ground there. "Not reached" means that the column ends above any rock, and not that there's none.

A layer is *below the stop* when its top is at least as deep as the other hole was drilled, and neither it nor any layer under it is connected. Depths are from the ground, so on a slope such a layer follows the surface.

- Wherever it's shown, its top is never shallower than logged. What lies above goes down to meet it, with no gap or sudden step.
- Where the other hole's last layer is connected to the layer just above them, such layers keep exactly their logged tops.
- They taper out short of the other hole, but from beneath, cut off by the section's dotted base. The rule doesn't move that base.

**The exception.** A hole whose last layer is rock, and is connected to nothing, didn't merely stop, so no layer of the other hole is below its stop. The unconnected layers of both holes are ordered and tapered like any others, and the deeper hole's can then be shown shallower than logged, its rock included. The page takes such rock for bedrock, and can't tell it from a slab or a boulder.

Rock is what "Depth to first rock" counts: limestone, weathered rock and graywacke. Soil is everything else, marl included.

## The rules, and what's proved

The rules in these tables are proved for any logs, pins, cuts and settings. They share two limits:

- **They're about the numbers that the page holds and works out.** Reading what you type or paste is only tested, and so is all that's drawn, shown or saved. So no proof says that a pasted depth or speed is the one that you meant.
- **They hold when the calculation finishes.** Working out a section or a column, with its beds' speeds, is proved never to stop with an error, but it's only tested that it ends. For Vs30 and the notes, both are only tested.

### Connections

| Rule | Where, in site/src/rules |
|-|-|
| Connections never cross, and the beds never overlap or leave a gap at any point between the holes. | suggest.stet, section.stet |
| Every pinned connection is in every suggestion, and no cut one is. Any other connection scores at least the least match, or joins the two first rocks while "Join the first rock" is ticked. | suggest.stet, section.stet |
| With that box ticked, either the two first rocks are connected, or the page has found a true reason why they aren't. Unticked, it forces no connection and finds no reason. | first_rock.stet, section.stet |
| A pin is refused just when it would cross another. Pinning, cutting or releasing one connection changes nothing else that was entered. | survey.stet, decisions.stet |
| No section holds a pin or a cut twice. One that a file repeats is kept once, and is no reason to refuse the file. | decisions.stet |

### Changing a log

| Rule | Where, in site/src/rules |
|-|-|
| Renaming a hole, setting its height, or adding, removing or correcting a layer changes just that, in just that hole. A refused change leaves everything as it was. | survey.stet, borehole.stet |
| A pin or a cut stays with its two layers when other layers are added or removed, or any layer is corrected, and no new one appears. | survey.stet |
| Setting or clearing a speed changes nothing else that was entered. A speed stays with its layer when layers are added, removed or corrected, and when anything is pinned or cut. | survey.stet, borehole.stet |

### The section and the column

| Rule | Where, in site/src/rules |
|-|-|
| Every logged layer is either connected, or tapers to nothing short of the other hole. | courses.stet, section.stet |
| At its own hole, every layer has its recorded depths and thickness to the centimeter, even if it splits. | slices.stet, section.stet |
| A connected bed is at least a centimeter thick at every point. The exception is a layer too thin to give each of its branches a centimeter. Each of those still has some thickness at one hole, and somewhere between the two. | slices.stet, section.stet |
| Between the holes, a connected bed's top and base stay between their depths in the two holes, and it's never thinner than at its thinner end. | section.stet |
| Wherever a layer below the stop has any thickness, its top is no shallower than logged. | stop.stet, section.stet |
| A column's rows run from the ground to the section's base, with no gap and no empty row. Every bed that has any thickness there is in a row, described as it was logged in the nearer hole that has it. | column.stet |
| At a hole, the column is that hole's log, row for row, with its surface height. Between the holes, its ground is within half a centimeter of the straight line between the two heights. | column.stet |
| "Depth to first rock" is the top of the column's shallowest rock, and is "Not reached" just when it has none. | column.stet |
| If neither log has soil under rock, and no connection joins rock to soil, then no column at any point has soil under rock. | bedrock.stet, courses.stet, column.stet |
| The three notes under "When a figure is a guess" follow their rules, name the right hole and number, and never apply at a hole. For the note under Vs30, only "never at a hole" is proved. | guesses.stet |
| A depth to first rock that's shallower than any rock in either log has a note. | guesses.stet |

### Speeds and Vs30

| Rule | Where, in site/src/rules |
|-|-|
| A connected bed's speed is on the straight line between its two layers' speeds, rounded halves up. If only one of them has a speed, the bed has that. A tapering bed has its own. | speeds.stet |
| At its own hole, a layer that has a speed shows exactly that speed. Any row's speed is its beds' thickness over their travel time, rounded halves up. If one of those beds has no speed, neither has the row. | column.stet, speeds.stet |
| Vs30 is 30 m over the travel time, rounded halves up, with a shallow column's lowest bed carried on to 30 m. It lies between the slowest and fastest of the beds that it uses. | vs30.stet, speeds.stet, column.stet |
| Vs30 is never given if a bed in the top 30 m has no speed. A layer with no speed doesn't prevent it, if its bed has one from the other hole. | vs30.stet, speeds.stet |
| The notes "No speed", "Assumed below" and "Ends at", and their depths, follow the table under "Speeds, Vs30 and the site class". Each speed gets the class that its range gives. | vs30.stet |
| Given the Vs30 of a point and of the two holes, there's a note on a stiffer class just when all three are known, and a boundary between classes has the point above it and neither hole. Finding the holes' figures, and showing the note, are only tested. | vs30.stet |
| The strip and its CSV are made from 101 evenly spaced points, each at the nearest centimeter, and each with the Vs30 of the column there. | profile.stet |

### Keeping your work

The first two of these rely on Stet's model of how a page runs, which is experimental.

- **Pins go only in the ways listed under "Pins go", below.** The compiler checks that no other control can remove one (app.stet), and each change is proved to keep all the pins that it isn't meant to remove (workspace.stet and rules/pin_loss.stet). It's only tested that a control acts on the pair or the layer that you chose, in the section that's open, and which pins come with Undo, Redo, a file or another tab.
- **New and Open replace a section only after asking, or after finding that no work would be lost.** Comparing two sections is proved to miss no difference but the order of their pins and cuts (survey.stet). It's only tested that the right sections are compared, and what each answer does.
- **A file or the browser's save is checked each time that it's read.** Its logs have to be in order, and its pins mustn't cross or name a missing layer.

### Only tested

A *model* here is a second version of a calculation, written for the tests.

- The scores, against cases worked out by hand.
- That the suggestion is the best one. That's compared with a model that shares only the scores with the code, on logs of up to 100 layers, and with a search of every choice on logs of up to four.
- That a box that's unticked, or joins nothing, changes no answer. The same model checks the suggestion with the box and without it.
- The line under the box, which reason it gives when two apply, and when a bed says "Joined as the first rock".
- The depths between the holes, within the bounds above, and how a layer that splits is shared out. No proof says how far a tapering layer can be seen from its hole, or keeps it near its logged depth and thickness on the way.
- The column's figure for soft or loose soil. The proof about its note takes that figure as right.
- That the Column tab shows the notes that apply. It's compared with a model that shares only the section's beds with it.
- That the Column tab, the strip and the CSV agree on Vs30, its class and its notes, including the farther hole's and "Stiffer class than both holes". Each is compared with a model that shares only the section's beds with it, as are the rows' speeds and "speed from A".
- That no speed changes a score, a connection, a depth or an older figure.
- The rest of the rule for layers below the stop: their exact tops, that only the base lies under them, and that nothing has a sudden step.
- Which soils count as rock, and the exact order and depths of the layers under the exception.
- All that's drawn, listed or saved as SVG or CSV, which page tests read back and compare with answers worked out by hand.
- That the drawing and the column agree at every point, to within the 2 cm that rounding the ground and the depths can add up to.
- Typed and pasted entries, files, Undo, and a second tab.
- That no quoted remark changes a pasted layer, on rows written from generated layers and remarks.
- That clearing the browser's data takes nothing from an open tab. Two tabs are compared with a model, through random changes and clearings.
- That a double click or tap on a slider changes nothing else. It's tried along the three settings' sliders, in each example.

## What the brief left open

- **Splits.** A layer may connect to several, which doesn't count as crossing. It's shared among them in proportion to their thickness, but each gets at least a centimeter. If the layer has too few centimeters for that, its upper branches begin from nothing at that hole. The line between two branches is dotted in the half of the section where they're one layer.
- **Scores** are a rule of thumb that no geologist has calibrated (likeness.stet). Position is judged both level and parallel to the ground, and the better one counts.
- **The best suggestion** keeps the pins, the cuts and any join of the first rock, and has the most points. A connection earns its score less the least match, plus one. One that shares a layer with the connection above also costs half of what a perfect one earns, rounded down, plus one.
- **Tapering.** An unmatched layer reaches 70% of the way across, which a slider changes, unless the base cuts it off sooner. The beds next to it take up its room, so one of those can be thicker between the holes than it was logged. A longer reach lessens that.
- **Overlapping wedges.** Each hole's layers keep their order. Where tapering layers from both holes overlap, soil goes over rock, then soft over firm, then shallow over deep, and in a tie the left hole's goes on top. So swapping the holes can change a figure where wedges tie, Vs30 and its class included.
- **The bottom.** The section's base is dotted, since it's only where the drilling stopped. If the shorter hole ends in unconnected soil, its tapering layers lie over the layers below the stop, and can push those deeper than logged. Beside an empty hole, every layer is below the stop.
- **The column** describes a bed as the nearer hole did, and as the left one did at the midpoint. The page estimates no shaking.
- **Pins go** only when you release or cut them, remove one of their layers, replace a whole log or open another section, or when Undo or Redo returns to a section that didn't have them. Tabs share one section, so a pin that goes in one goes in all. A save that can't be read is reported, and gives way to an example.
- **A repeated pin or cut** in a file or the browser's save counts once.
- **A double click or tap on a slider** changes that slider alone, even if its first half brings another control under the pointer. One that begins elsewhere moves no slider. Presses in one place count as one double click until there's a pause of half a second.
- **A typed correction** is read when you press Enter or leave its field. If it's refused, the reason stays under the tabs until you type another or dismiss it.
- **A pasted row's cells** are separated by tabs, if it has one outside quotation marks. Otherwise they're separated by semicolons, if it has one of those before its fourth comma, and else by commas. So in a comma-separated row, semicolons after the fourth cell are just text. If the last row has semicolons between its cells, so has any heading that they split into four or more.
- **A pasted row** is skipped as a heading only above the first layer, and only if it has no digit for a base, and no known soil, color or firmness. A paste gives all of its layers, or changes nothing.
- **A heading refuses the paste,** by its line, if its first cell has one of these whole words, in either case: top, thickness, elevation, ft, feet, cm, mm, kot, kotu, kalınlık, kalınlığı. Anything but a letter ends a word. The letters i, ı, I and İ count as one, and so do g and ğ. Under any other heading, or under none, the first column is taken as the base in meters.
- **Pasted speeds** come from the first column after the fourth that's headed exactly "Vs" or "Vs (m/s)", in either case, in any row of headings. They're taken as m/s, whatever unit a second heading row gives. Spaces round a cell don't count. A blank or missing cell is no speed, and a bad one refuses the paste by its line. The column's CSV has such a column last, so when it's pasted as a log, its estimated speeds become the layers' own.
- **A pasted remark,** which is any other cell after the fourth, is ignored, along with any quotation marks inside an unquoted one, as in `3" cobbles`. A cell that begins with a quotation mark has to end with one, and spaces before the first or after the last don't count. Only straight marks quote a cell, and a line break in a cell is refused.
- **A pasted row that's too long** refuses the paste, when speeds are read from the sixth column or a later one, since a comma in an unquoted remark may have shifted its speed. That's a layer's row with more cells than the widest row of headings, counting blank cells. **A shifted row that isn't too long still passes,** and can get another column's number as its speed.
- **A long name** loses its middle in the drawing and the saved SVG. It takes 16 characters, or 7 on a phone, shared evenly around the "…", with the odd one going to its end. Names that differ only in the part that goes still look alike, and one of very wide letters, such as W, can run past the edge. The Log tabs and the layer pickers keep its last four characters, and as much of its start as fits.
- **A layer that's added inside another** has only the speed that's typed with it, and the lower part keeps the old one.
- **Removing a layer** keeps the other bases as they were, so the layer below grows upward.
- **Limits.** Soils, colors and firmness come from fixed lists. A hole has up to 100 layers and is up to 2,000 m deep, and the holes are 1 m to 20 km apart. A length with a third decimal is refused, and never rounded.

## The code

In site/src, rules/ has the plain functions and their claims, rules/lemmas/ the steps of the longer proofs, drawing/ the SVG, and panels/ the controls. The state is in workspace.stet, kept_survey.stet, selection.stet and probe.stet.

The tables, tabs, menus, dialogs, toasts, tooltips, shortcuts, file button and undo history are Stet's own parts. These were left out:

- data_table's grid, since a select in each cell shows the allowed words at once, and works by touch.
- sortable, since depth sets the layers' order.
- zoomable, since a drag in the drawing moves the column. A layer that's too thin to click can be chosen from the lists.
- panes, since the side panel's tables need a set width, and the drawing takes the rest.
