# Cave Shots to Grid

This web page turns angles and distances, measured from an instrument that moves every day, into one
excavation grid. It checks each position of the instrument, which is called a *setup*, against the
permanent wall markers. Only a setup that passes releases its finds to the register.

To open it, run `stet run --watch` in this folder, and go to http://127.0.0.1:8080. To put it on a
site, run `stet release` and copy site/dist there. It needs no server, and keeps your dig in the
browser.

## Converting a dig

The page opens on an invented dig that has a few things wrong with it. Press **Start a new dig** to
clear that, and then try this small one.

**1. Field notes.** Paste this into Wall markers. Each line has a name, east, north and height, in
meters.

```
M1  2  5  1
M2  5  2  1
M3  2 -1  1
M4 -1  2  1
```

Paste this into Shot log, and leave the angles in decimal degrees. Each shot has a name, a
horizontal angle, a zenith angle and a slope distance, and may go on with a rod height and then a
note.

```
SETUP A 14 July
M2       0       90  3
M3      90       90  3
M4     180       90  3
F1      30      120  2.5  0     rib
F2(1)   36.8699  90  1    1.15  femur
F2(2)   36.8699  90  1.4  1.45
M1     270       90  3
SETUP B 15 July
M1     270       90  3
M2     180       90  3
F3     216.8699  90  2    1.25  tooth
```

**2. Setups.** Here you see how far each marker shot misses. A is accepted, and B has too few
markers. If a setup has too much error, the page looks for one bad shot, a shot with the wrong name,
or an instrument that moved. You can untick a shot to exclude it.

**3. Grid.** Here you give the south-west corner, the datum, and the size of the squares and layers.
This dig needs no change to a new dig's grid. That has its corner and datum at 0, five columns and
four rows of 1 m squares, and ten layers of 0.1 m.

**4. Register.** You get these rows, and F3 is under Held back, since its setup has too few markers.

| Find                | Square | Layer | East  | North | Height |
|---------------------|--------|-------|-------|-------|--------|
| F1 rib              | D1     | 3     | 3.875 | 0.917 | -0.250 |
| F2 edge spans femur | C2     | 4     | 2.960 | 1.280 | -0.300 |

F2 is one bone that was shot at both ends, and "edge" and "spans" are [marks](#where-a-find-goes).
**Export 2 finds as CSV** saves the register. The export for a GIS has every point of the released
finds, in register and then point order.

The plan and the side view follow each change, and both zoom. The side view can show just the finds
of one row or column of squares. A find is a dot at its position, with a line if it has two points
and a closed outline if it has more. Choose one to see how it lies. In a narrow window the drawings
are below the tables, and Register has a button that goes to them.

You can also add your markers and logs as files. That clears the example's markers and its log,
unless you've edited them, and keeps any setting that you've changed.

## The formats

### Lines and names

Spaces, tabs, commas or semicolons separate the columns. Use spaces or commas when you type, since
Tab and Shift+Tab only leave the box. A line that begins with `#` is a comment, unless a digit comes
next.

A marker's or a find's name is the same in upper and lower case. It can have up to three words if
it's in quotes, as in a CSV file, or if a tab, comma or semicolon follows it. In the log, a marker's
name needs neither. Nothing in a note changes its line's name or figures.

Field notes points out each line that can't be read, such as one that begins with a separator, or
whose name opens a quote and doesn't close it. **Such a line still counts against its name.** That's
its first column that isn't empty, and also its first words if figures or stray signs follow them,
as in `N ?, 5, 1` or `F1 40,5 120 2.5`. In the log, that's one more use of a find's number. In the
marker list, it makes the marker *unusable*, as listing a name twice does, though its first words
don't spoil a marker that has a good line.

### The marker list

Markers are read east first, unless a row of titles says otherwise. Such a row sets the order of the
lines below it until the next one, even if they come from another file. Field notes says when any
markers are read north first.

A line is a row of titles if it begins with `Point`, `Point ID`, `Pt`, `ID`, `Name`, `Marker` or
`Target`, and has no figures. So is a line that has both a north and an east title, as `P,N,E,Z`
has, if no column is a number, the first has no figures, and the next three aren't all empty, `?` or
`-`. A comment never is. A title can have any number of words, but if only spaces separate the
titles, it then needs quotes.

A north title is `N`, `N (m)` or `N[m]` with any unit, or begins with `north`, in upper or lower
case. An east title is the same with `E` and `east`. The order is north first if the first north
title comes before the first east one. The names' title has no say if the next two are the axes, as
in `North wall bolt,E,N,Z`.

### The log

A line that begins with `SETUP`, `STATION` or `STN` is a heading, and starts a setup. The next word
is the setup's name. Setups may share a name, so `Day 3` and `Day 7` are shown as `Day` and
`Day (2)`.

Lengths are in meters. Angles are in decimal degrees, D.MMSS or gon, as you choose. Horizontal
angles run clockwise, and a zenith angle is 0 straight up. The rod height is taken off the point's
height, so a rod that hangs from the roof has a negative one.

A shot that has a marker's name is a marker shot. Any other name that ends in one or two digits in
round brackets, as `F12(1)` or `F12 (01)` does, is a point of the find `F12`. The rest are one-point
finds, such as `F12a`, `F12(2026)` or a bare `(1)`.

Two kinds of line begin as a heading does, but are shots or unreadable lines. Use `SETUP` for a
heading that would look like either.

- A line that has a marker's name and then figures, as `STN 4 270 90 3` may, is a shot to that
  marker.
- If any marker's name begins with the word `STN`, then `STN`, one more word and figures make a shot
  whose name is those two words, even if only spaces follow. So a new bolt can be `STN 5`. Figures
  follow if the third word has a digit, or the fourth and fifth both do. It's the same for
  `STATION`.

## The rules

### When a setup passes

**A setup with too few markers or too much error releases no finds.** The marker shots that it uses
are turned and shifted onto the markers by least squares, and never scaled or tilted. It passes if
all of these hold:

- All of its lines can be read, and none is a shot to an unusable marker.
- At least 3 markers vouch for it, or as many as you set. Markers that have the same three
  coordinates count as one, though the shots to each are used.
- Two of the markers that vouch for it are 0.5 m apart in plan.
- No shot that it uses misses by over 10 mm, or the limit that you set. A miss is measured in three
  dimensions, and judged to 0.1 mm.

A marker shot *vouches* for its setup, and so does that marker, unless the shot is excluded or is to
the setup's [own bolt](#adding-a-bolt).

### Excluding a shot

**Excluding a marker shot affects only its own setup.** An exclusion stays with its shot as lines
are added around it, and when the dig is saved and opened. It lapses if the shot is changed enough
to show in its millimeters, or if its marker or its setup is renamed. Shots that have the same setup
name, marker and reading are *twins*, and only their order tells them apart.

### When a find is released

A number's points in one setup make one find, whatever their order or the lines between them. It's
counted and listed once, with the spelling and the line of its first shot. Its note is its points'
different notes, in point order, joined by "; ".

**A find is released whole or not at all.** It's held for the first of these reasons that applies.
Reasons 2 and 6 name the lowest-numbered such point.

1. Its setup is held.
2. A point lands within 2 cm of a marker, which suggests a mistyped name.
3. Its number is in the log more than once. That's so if one of its points is repeated, or if any
   other line has that number, with or without brackets. Even a shot to the marker `N` counts
   against a find that's logged as `N(1)` and `N(2)`.
4. Its points aren't numbered 1, 2 and so on without a gap, or it has brackets and only one point.
5. It's outside the grid.
6. A point is beyond reach, which holds back that find alone.

A setup's *spread* is the greatest distance in plan between two markers that vouch for it. A point
is beyond reach if its distance in plan from the nearest of them is over the spread times the
*reach*, judged to 0.1 mm. The reach is a whole number from 1 to 100, and is 3 until you change it
under Setups.

### Where a find goes

**Each released find belongs to exactly one square and layer.** The grid runs along the markers'
axes, and its layers are level and equally thick. Each point is rounded to the millimeter, with a
half going up, and the find's position is their mean, rounded in the same way. That alone decides
its square, its layer, and whether it's outside the grid. A position that's on a line goes east,
north and down, even at the grid's outer edges.

A released find may have these marks, in the register and in the CSV:

- It's marked **edge** if its setup's worst miss would take its position to a boundary of its square
  or layer.
- It's marked **spans** if one of its points is in another square or layer, or outside the grid.
- It's marked **unclosed** unless a shot that vouches for its setup comes after all of its points.
  Such a closing shot isn't required, but nothing else can show that the instrument was knocked.
  Setups counts these finds.

A find's *axis* joins its two rounded points that are furthest apart in three dimensions, and the
lowest point numbers win a tie. Its length is given to the millimeter. Its bearing runs toward the
lower end, clockwise from grid north, and its plunge is below level. Both are in degrees to 0.1,
whatever the log's unit. A bearing as written is under 360, or under 180 if the ends have the same
height. A vertical axis has no bearing, and one whose length as written is under 0.020 m has no
bearing or plunge. Reordering a find's lines changes neither its position nor its axis. The CSV ends
with `unclosed`, `points`, `length_m`, `bearing_deg`, `plunge_deg` and `spans`, and what doesn't
apply is empty.

### Adding a bolt

Where the instrument sees too few of the markers, drill a new bolt and make it one.

1. Give the bolt a new name. Shoot it from a setup that passes on the old markers, and from the
   setups that need it. For now it's held back, as a find.
2. In Register, under Held back, press **Make it a marker** in the row of the shot that you trust
   most. A held find has that button exactly when it has no point brackets, its setup is accepted,
   it doesn't land on a marker, and it's within reach, whatever reason its row names.
3. Check the name and the position, and confirm. Nothing changes until you do.

The marker gets exactly the name and position that were shown, which are that row's, rounded as a
find's is. Its line goes at the end of the marker list, east or north first as the list is read
there, and nothing else in the dig changes. Spaces separate its columns, unless its name needs a CSV
line. It's refused, with a notice, if another tab has meanwhile changed the dig so that no row makes
that offer, or if a coordinate is beyond the 100,000 km that the list can hold. The bolt doesn't
move if you later edit the log or exclude a shot. To undo it, or before you make it again, delete
its line.

**A bolt never vouches for the setup that placed it,** since it fits there whatever went wrong. That
setup's shots to it, or to any other name that has its three coordinates, are marked "own bolt".
They stay in the fit, and can still hold the setup. Other setups use the bolt in full.

The bolt's line ends with the two angles, distance and rod height of the shot that placed it, as in
`T1 6.000 5.000 1.000 from-shot:323.1301/90/5/0`. Any setup that has that very shot to it counts as
having placed it, even if the shot is excluded, and whatever the setup's name, its place in the log
or the angle unit.

## Known limits

Those in bold can misplace a find.

- **A log in D.MMSS often passes as decimal degrees.** Check the angle unit before you export.
- **A rod height and a note can be taken for each other.** `F1 30 120 2.5 0.5 cm flake` has a rod of
  0.5 m, and a rod height after two tabs becomes the note. Give a rod height before any note, even
  0, and use single tabs.
- **A north-first list is read east first** if it has no titles, or ones like `Y (north)` or `N/m`,
  or if a line such as `Marker bolts of the entrance` follows them. Markers that are in one line in
  plan still pass, and mirror the finds. Use `Point,Northing,Easting,Height`, and look for the
  notice in Field notes.
- **A caption such as `Bolts on the north and east walls` is taken for titles,** and sets north
  first. Make it a comment.
- **A two-word name in the marker list needs quotes or a separator,** or `BM 4 2 5 1` is `BM` at 4,
  2, 5. Write `BM 4,2,5,1`.
- **A find that's shot before its setup's first marker shot counts as closed,** even after a knock.
  Shoot the markers first.
- **The advice can offer to exclude the only shot that shows a knock.** If the instrument may have
  moved, add a `SETUP` line instead.
- **A mistyped marker shot that misses by over 2 cm is taken for a find,** and doesn't check its
  setup. Look for strange names in Register.
- **A shot to `STN 5` is taken for a heading** if no marker's name begins with `STN`, or if it's too
  garbled to have its figures. Give such a bolt another name, and look for stray setups.
- **A log file that begins with a shot to `STN 4` joins the setup before it** if that marker isn't
  listed yet. Add the markers first.
- **A find is released without its last point** if that's missing and two others remain. Compare the
  CSV's `points` with your notebook.
- **A bolt is only as good as its one shot, and vouches even for its own setup if the page doesn't
  know that shot.** That's so if it was typed in plainly or made by an earlier version, if you edit
  its `from-shot:`, or if you change, delete or comment out the shot. Undo the edit, or make the
  bolt again.
- **An exclusion can end, or pass to a twin,** if you add or remove a twin above it. One that an
  earlier version saved while its shot was missing, or its marker unusable, comes back only in the
  first setup of its name. Check the ticks in Setups.
- **A refused setting can leave a looser one in force,** since it takes effect key by key. A reach
  of 101 leaves 10. Read what the field says it's using.
- **"Move the grid to the finds" replaces your corner and datum,** with no question and no undo, and
  may release a new bolt as a find. If the site has a grid, type that in.
- **Making a marker in the example counts as editing it,** so your files are then added to its
  markers, under its grid. Start a new dig first.
- Register doesn't mention unreadable lines, and their finds are neither exported nor held back.
  Mend them in Field notes first.
- A note in a CSV line loses its commas unless it's in quotes.
- Excel may turn the number `007` into 7, so import that column as text.
- A point that's well outside the grid may be off the drawing's edge.
- The browser keeps just one dig, so keep your instrument's files too.
- With 4,800 finds, each key typed in the log takes about a fifth of a second.
- Stet's pages are experimental, and this one has been tried only in Chromium.

## What's proved, and what's only tested

A proved rule holds for every dig, and a tested one for the digs that were tried. `stet prove`
checks the proofs, and `stet test` runs the tests, which need Chromium.

These are proved, in the files that are named in brackets:

- Each shot and each unreadable line goes, once and in order, to the setup above it, and each
  heading begins a setup (`field_log`).
- A setup is judged on all of its shots to usable markers, each against the marker of that name, and
  an excluded shot has no part in that. It's held, with all of its finds, exactly when it fails one
  of the four conditions. Its own bolts are exactly those that the list says it placed, and they
  never help it to have enough markers, far enough apart (`markers`, `checks`).
- Each other shot is in exactly one find, with all of its setup's points that have its number, in
  point order. Finds are in the order of their first shots. A properly numbered find has the same
  points however its lines are ordered (`groups`).
- A find is released whole exactly when none of the six reasons applies. Otherwise it's held for the
  first that does, with the right point, distance and limit. An unreadable line is a use of the
  number in its first column that isn't empty (`survey`, `fates`, `repeats`, `reach`).
- Each point is where its own setup's fit puts it, rounded to the micrometer and then to the
  millimeter. Their rounded mean is inside the find's own square and layer, and no other. There are
  no gaps between squares or layers, and no two squares share a name (`fates`, `space`, `grid`).
- A find has an axis exactly when it has two or more points. Its ends, its bearing's range, and when
  it has a bearing or a plunge are as the rules say (`axis`).
- The register's rows are the released finds, each once and in order, with that find's number,
  square, layer, position, depth, line, note, points and axis, and the right "unclosed" and "spans"
  marks. The held list has the number and line of every other find (`register`).
- A tick box or **Exclude that shot** changes whether one shot is used, and nothing else that you
  entered. That's the shot in the box's row, or the one that the advice blamed, which the setup uses
  and would pass without. Every other setup keeps its fit, verdict and finds (`project`, `advice`,
  `app`).
- A held find is offered as a marker exactly when the rules say, with its own name, shot and
  position. It's added only after you confirm, only if the dig still makes that offer, and only to
  the end of the list. That the list then reads as it should is checked on every call, and nothing
  is added if it doesn't (`survey`, `markers`, `project`, `app`).
- Adding a file clears the example's markers and log if they're unedited, and keeps your own text
  and settings (`example`).

What's proved about a button or a tick box rests on Stet's experimental model of a page. The rest is
only tested:

- Reading the text is only tested, both [the formats](#the-formats) and a bolt's `from-shot:`. The
  proofs start from what was read, so a marker shot that's misread as a heading or a find checks
  nothing, and a bolt whose origin isn't known counts in full.
- So is the geometry, which is the fit, placing a point, and working out a miss, a distance, a
  length, a bearing or a plunge. The proofs say what's done with the results.
- So are showing, saving and exporting. That includes a held setup's verdict, a held row's reason, a
  setup's name, a find's joined notes, the "edge" mark, the count of unclosed finds, and what the
  question about a bolt shows. It also includes that each button or tick box is drawn with its own
  row, and applies its change once, to the newest saved dig.
- Only tests show that an exclusion or a bolt's origin outlasts edits and reloads, that older digs
  open with the same shots excluded, and that shuffling a log's lines leaves the exported positions
  and axes alone.
- Only tests show that the page never stops with an error, up to the largest numbers that can be
  entered. The settings' ranges are checked as they're typed or loaded.
- The rest of the advice, the rest of adding a file, and that confirming does add a bolt are only
  tested too.

The tests use answers that were worked out by hand, the example's true positions, a season of 4,800
finds, and generated digs that are compared with plain models of the rules.

## The code

The page is written in Stet, and is all in site/src. The rules have no vars or views, and run in
this order: `markers`, `log_line` and `field_log` read the text, `checks` judges each setup,
`groups` gathers the points, `survey` and its part `fates` place the finds, and `register` lists
them. `dig` holds the saved `project`, and `app` puts the `_stage` and `_view` files together. Each
.tests file has one subject, or has helpers that the others share.

It uses Stet's look, data_table, code_view, zoomable, panes, uploads, icons, tabs, dialog, toasts
and tooltips. The two short lists of choices are the browser's own selects.
