# Cave Shots to Grid

A web page that turns angles and distances, measured from an instrument that moves every day, into
one excavation grid. It checks every setup against the permanent wall markers, and releases only the
finds of those that pass. It has no server, and keeps one dig in the browser's storage, so keep your
instrument's files too. It's written in Stet, whose pages are experimental, and has been tried only
in Chromium.

    stet run --watch    # serves it at http://127.0.0.1:8080
    stet prove          # proves the claims
    stet test           # runs the tests, for which it needs Chromium
    stet release        # writes the site to site/dist

## Using it

It opens on an invented dig that has a few things wrong with it. **Start a new dig** clears that.
Adding a file clears the example's markers and its log too, unless you've edited them, and keeps any
setting that you've changed.

1. **Field notes.** Paste the markers and the log, or add them as files, and choose the angle unit.
   Tab and Shift+Tab leave a box, and change no text. So when you type, use spaces or commas.
2. **Setups.** See how far each marker shot misses. If a setup fails, the page looks for one bad
   shot, a shot with the wrong name, or an instrument that moved. Untick a shot to exclude it.
3. **Grid.** Give the south-west corner, the datum, and the size of the squares and layers.
4. **Register.** Read the released finds, see why the others are held back, and export a CSV. It has
   each find's number as it was logged, so import that column as text, or Excel may turn `007` into 7.
   A second export, for a GIS, has every point of the released finds, in register and then point order.
   A held find can be made a wall marker, as in [Adding a bolt](#adding-a-bolt).

The plan and the side view follow each change. Both zoom, and the side view can show a single row or
column of squares, which goes by each find's own square. A find's dot is at its position, with a line
if it has two points, and a closed outline if it has more. A point that's well outside the grid may be
off the drawing's edge. Choose a find to see how it lies. In a narrow window the drawings are below
the tables, and Register has a button that goes to them.

    # markers: name, east, north, height
    M1   99.412  200.655  50.912

    # log: point, horizontal angle, zenith angle, slope distance, [rod height, [note]]
    SETUP S1 14 July, entrance ledge
    M1    166.7396   86.0986  2.988
    F101   87.5648  107.7335  2.340  0.30  deer antler tine
    F102(1) 98.2210  109.5107  2.412  0.10  femur
    F102(2) 105.7342 110.0263  2.530  0.10

- Spaces, tabs, commas or semicolons separate the columns. `#` begins a comment line, unless a digit
  follows it. `STATION` and `STN` mean the same as `SETUP`.
- A name may be in quotes, as in a CSV file. A line whose name opens a quote and doesn't close it can't
  be read. Nothing in a note changes its line's name or figures.
- A row of titles sets the order of the marker lines below it, until the next such row, even if they
  come from another file. They're north first if the first title that's `N` or begins with `north`
  comes before the first that's `E` or begins with `east`, in upper or lower case. `N` and `E` may
  have a unit in brackets, as in `N (m)` or `N[m]`. Otherwise, or with no titles, they're east first.
  The names' title has no say if the next two are the axes, as in `North wall bolt,E,N,Z`. Titles can
  have any number of words, quoted or not. Field notes says when any markers are read north first.
- A line is a row of titles if it begins with `Point`, `Point ID`, `Pt`, `ID`, `Name`, `Marker` or
  `Target`, and has no figures. So is one that has both a north and an east title, as `P,N,E,Z` has, if
  no column is a number, the first has no figures, and the next three aren't all empty, `?` or `-`. If
  only spaces separate titles, each word is one, unless it's in quotes. A comment is never a row of titles.
- Lengths are in meters. Horizontal angles run clockwise, and a zenith angle is 0 straight up. The
  rod height is taken off the point's height, so a rod that hangs from the roof has a negative one.
- A shot that has a marker's name, in upper or lower case, is a marker shot.
- Any other name that ends in one or two digits in round brackets, as `F12(1)` or `F12 (01)` does, is
  a point of the find `F12`. The rest are one-point finds, such as `F12a`, `F12(2026)` or a bare `(1)`.
- A name can have up to three words, as `STN 4` has, if it's in quotes or a tab, comma or semicolon
  follows it. In the log, a marker's name needs neither. A line with figures after that name is always
  a shot to it, so use `SETUP` for a heading that would look the same. Add such markers before the log's
  files, or a file that begins with a shot to one is joined to the setup before it.
- If a marker's name begins with the word `STN`, a line that has `STN`, one more word and then figures
  is a shot or an unreadable line, and never a heading. Those two words are its name, even if only
  spaces follow, so a new bolt can be `STN 5`. Figures follow if the third word has a digit, or the
  fourth and fifth both do. It's the same for `STATION`. In such a dig, write `SETUP 5 14 July` and not
  `STN 5 14 July`. A shot that's too garbled to have those figures is still taken for a heading.
  **If no marker's name begins with that word, `STN 5 328.13 90 5` is a heading too,** so give a new
  bolt another name there.

### Adding a bolt

Where the instrument sees too few of the markers, drill a new bolt and make it one.

1. Give the bolt a new name, with no point brackets. Shoot it from a setup that passes on the old
   markers, and from the setups that need it. For now it's held back, as a find.
2. In Register, under Held back, press **Make it a marker** in the row of the shot that you trust most.
3. Check the name and the position, and confirm. To undo it, delete its line from the marker list.

The bolt is only as good as that one shot, and it's no check on that shot's own setup. Other setups use
it in full. It doesn't move if you later edit the log or exclude a shot. To place it afresh, delete its
line and make it again.

## The rules that it keeps

**A setup with too few markers or too much error releases no finds.** Its shots are turned and
shifted onto the markers by least squares, and never scaled or tilted. By default it needs 3
different markers, and no shot that's used may miss by over 10 mm in three dimensions, judged to
0.1 mm. Markers that have the same three coordinates count as one, though the shots to each are used.
Two of its markers have to be 0.5 m apart in plan. A line that can't be read holds it too,
and so does a shot to an unusable marker: one that's listed twice, or whose line can't be read. Such a
line counts against the name that it begins with, even if separators come first, as in `,N,2,5,1`, or
stray signs follow, as in `N ?, 5, 1`.
Markers that are in one line, seen from above, can pass a setup. But they can't show that east and
north are swapped in a list that has no titles, and the finds then come out mirrored.

**A number's points in one setup make one find,** whatever their order, their case or the lines between
them. It's counted and listed once, with the spelling and the line of its first shot. Its note is its
points' different notes, in point order, joined by "; ". **A missing last point of three or more can't
be noticed,** since the rest are still numbered without a gap. The find is released without it.

**Each released find belongs to exactly one square and layer.** Each point is rounded to the
millimeter, with a half going up, and the find's position is their mean, rounded in the same way. That
alone decides its square, its layer, its "edge" mark and whether it's outside the grid. If it's on a
line, it goes east, north and down. The grid's outer edges follow the same rule. It's marked "spans" if
any of its points is in another square or layer, or outside the grid.

**A find is released whole or not at all.** It's held for the first of these that applies. Reasons 2
and 6 name the lowest-numbered such point.

1. Its setup is held.
2. A point lands within 2 cm of a marker, which suggests a mistyped name. A mistyped marker shot that's
   further out than that is taken for a find, and its setup is judged without it.
3. Its number is in the log more than once: one of its points is repeated, or any other line has that
   number, with or without brackets. A line that begins with a separator can't be read, and an
   unreadable line counts as a use of the number in its first column that isn't empty. So do its first
   words, if figures or stray signs follow them, as in `F1 40,5 120 2.5`. A shot to the marker `N`
   counts against a find that's logged as `N(1)` and `N(2)`.
4. Its points aren't numbered 1, 2 and so on without a gap, or it has brackets and only one point.
5. It's outside the grid.
6. A point is beyond reach.

**A find's axis joins its two rounded points that are furthest apart** in three dimensions, and the
lowest point numbers win a tie. Its length is given to the millimeter. Its bearing runs toward the lower
end, clockwise from grid north, and its plunge is below level. Both are in degrees to 0.1, whatever the
log's unit. A bearing as written is under 360, or under 180 if the ends have the same height. A vertical
axis has no bearing, and one whose length as written is under 0.020 m has no bearing or plunge. The CSV
ends with `points`, `length_m`, `bearing_deg`, `plunge_deg` and `spans`, and what doesn't apply is
empty. Reordering a find's lines never changes its position, length, bearing or plunge.

**No find is released beyond its setup's reach.** A setup's spread is the greatest distance in plan
between two markers that it uses, besides its own bolts. A find is held back if a point's distance in
plan from the nearest of those markers is over the spread times the reach, judged to 0.1 mm. The reach
is a whole number from 1 to 100, and 3 by default. Any other reason to hold the find is named first,
and the setup's verdict and its other finds don't change.

**A released find is marked "unclosed" unless a marker shot that's in use comes after all of its
points in its own setup.** A shot to the setup's own bolt doesn't count. A closing shot isn't required,
but nothing else can show that the instrument was knocked. The register marks such finds, the CSV has a
column `unclosed`, and Setups counts them.

**A held find can be made a marker** exactly when it has no point brackets, its setup is accepted, it
doesn't land on a marker, and it's within reach, even if its row names another reason. The row that's
pressed gives the spelling and the position, which is rounded as a find's is. A released find can't be
made one.

**The new marker is read with exactly the name and position that were shown, and no other marker
changes. Nothing changes until you confirm.** Its line goes at the end of the marker list, east or north
first as the list is read there. It ends with the figures of the shot that placed it, as in
`T1 6.000 5.000 1.000 from-shot:323.1301/90/5/0`. Spaces separate its columns, unless its name needs a
CSV line. The rest of the list and the log stay as they were. It's refused, with a notice, if another tab
has meanwhile changed the dig so that no row offers that name and position from that shot, or if a
coordinate is beyond the 100,000 km that the list can hold.

**A bolt never vouches for the setup that placed it.** That setup's shots to it don't count toward its
markers, its spread or its reach, and close no find. They stay in its fit, and can still hold it. Setups
marks them "own bolt". The same goes for a second name that has the bolt's three coordinates, even if it
was typed in plainly.

The setup that placed a bolt is the one that has a shot to it with the figures after `from-shot:` in its
line, even if that shot is excluded. Those are the two angles, the distance and the rod height. So it
doesn't matter what the setup is called, where it is in the log, what its other lines are, or what the
angle unit is. If two setups have that very shot, the bolt vouches for neither.

**The page forgets where a bolt came from** if you change or delete the `from-shot:` part of its line, or
if you delete the shot that placed it, comment it out, or change its name or one of its figures. Undoing
that brings it back. Such a bolt counts in full everywhere, and so does any other marker that was typed
in plainly, or made by an earlier version of the page. To mend one, delete its line and make it again.

**Excluding a marker shot affects only its own setup.** An exclusion stays with its shot as lines
are added around it. It lapses if the reading is changed enough to show in its millimeters, or if
its marker or its setup is renamed. Setups may share a name, which is one word, so `Day 3` and
`Day 7` are shown as `Day` and `Day (2)`. Order matters only among shots that have the same setup name,
marker and reading. Adding or removing such a twin above an excluded shot ends the exclusion, or
passes it to the twin that takes its place. A saved dig opens with the same shots excluded. If an
earlier version of the page saved it while an excluded shot was missing, or its marker unusable,
that exclusion comes back only in the first setup of its name.

The brief left some things open. Here, layers are level and equally thick, and the grid runs along the
markers' axes.

## What's proved, and what's tested

A proved rule holds for every dig, and a tested one for the digs that were tried. The names in brackets
are the files that have the proofs. These limits apply to all of them:

- **Reading the text is only tested.** That's where a line ends, whether it's a heading, a comment or a
  shot, its name, brackets and figures, and the marker list with its titles and its bolts' origins. The
  proofs start from what was read, so a marker shot that's misread as a heading or a find doesn't check
  its setup.
- **The geometry is only tested.** That's the least-squares fit, placing a point, and working out a
  miss, a distance, a length, a bearing or a plunge. The proofs say what's done with those figures.
- **Showing, saving and exporting are only tested.** That includes drawing each button or tick box with
  its own row, and applying its change once, to the newest saved dig. What's proved about a button or a
  tick box rests on Stet's experimental model of a page.
- **A bolt whose origin isn't known counts in full in every proof,** even in the setup that placed it,
  where it checks nothing.
- **That the page never stops with an error is only tested,** up to the largest coordinates and
  distances that can be entered.

**Dividing the log** (`field_log`)

- Proved: each shot and each unreadable line goes, once and in order, to the setup above it. Each
  heading begins a setup of its own.

**Judging a setup** (`markers`, `checks`)

- Proved: it's judged on all of its shots to usable markers, each against the marker of that name. An
  excluded shot has no part in the fit or the verdict.
- Proved: it's held, with all of its finds, exactly when it has an unreadable line, too few different
  markers, no two of them 0.5 m apart, or a shot in use that misses by more than the limit. Markers
  that have the same coordinates count as one, and its own bolts count only for the misses.
- Proved: a marker is a setup's own bolt exactly when the setup has the shot that the list gives for a
  marker in that place. A setup that passes would have enough markers, far enough apart, without them.
- Proved: it never passes with a shot to an unusable marker. Such a shot counts as an unreadable line.
- Only tested: which of those four reasons is named, and recognizing a marker whose name stray
  separators or signs have garbled. So is that a bolt's origin outlasts a reload and edits to the log.

**Gathering points into finds** (`groups`)

- Proved: each of a setup's shots that isn't to a marker is in exactly one find. The find has all of
  that setup's points with its number, in point order. Finds are in the order of their first shots.
- Proved: a properly numbered find has the same readings in the same order, however its lines are
  ordered in the log.
- Only tested: joining the notes, and that shuffling a log's lines leaves the exported figures as they
  were.

**Releasing a find** (`survey`, `reach`, `space`, `grid`)

- Proved: it's released, with all of its points, exactly when none of the six reasons applies.
  Otherwise it's held for the first that does. An unreadable line counts as a use of the number in its
  first column that isn't empty.
- Proved: for reasons 2 and 6, the point at fault is the lowest-numbered one. For reason 6, the distance
  is to the nearest marker that the setup uses, besides its own bolts, and the limit is those markers'
  spread times the reach.
- Proved: each point is where its own setup's fit puts it, rounded to the micrometer and then to the
  millimeter. The find's position is their mean, rounded to the millimeter. A half millimeter goes up.
- Proved: that position is inside the find's own square and layer, and no other. There are no gaps
  between squares or layers, and no two squares share a name.
- Only tested: that an unreadable line such as `F1 40,5 120 2.5` counts as a use of `F1`.

**How it lies** (`axis`)

- Proved: a find has an axis exactly when it has two or more points. No two of them are further apart
  than its ends, and the lowest point numbers win a tie.
- Proved: a bearing is under 360, or under 180 if the ends are level. An axis under 0.020 m has no
  bearing or plunge, a vertical one has no bearing, and any other has both.

**The register** (`register`)

- Proved: its rows are the released finds, each once and in order, with that find's number, square,
  layer, position, depth, line, note, points and axis. The held list has the number and line of every
  other find.
- Proved: a row is unclosed exactly when one of its points has no marker shot that's in use on a later
  line of its setup, besides shots to the setup's own bolts. It spans exactly when one of its points
  isn't in its square and layer.
- Only tested: that a held row gives the reason that its find is held for, with the right point and
  figures. So are how a setup's name is written, the "edge" mark, and the count of unclosed finds in Setups.

**Excluding a shot** (`checks`, `project`, `dig`, `advice`, `app`)

- Proved: a tick box or **Exclude that shot** changes whether one shot is used, and nothing else that
  you entered. Every other setup keeps its fit, verdict and finds, even if setups share a name.
- Proved: that shot is the one in the box's row, or the one that the advice blamed. The advice blames
  only a shot that the setup uses, and would pass without.
- Only tested: that an exclusion stays with its shot as the log is edited, and that a dig which an
  earlier version saved opens with the same shots excluded.

**Making a marker from a shot** (`survey`, `register`, `markers`, `project`, `dig`, `app`)

- Proved: a held find can be made a marker exactly when it has no point brackets, its setup is accepted,
  it doesn't land on a marker, and it's within reach. The position is where its own setup's fit puts
  that shot, rounded.
- Proved: the button changes nothing until you confirm. A marker is then added only if the dig still
  offers that name and position, from a shot that has the figures that will be recorded. It only adds to
  the end of the marker list, and the log, the settings and the exclusions stay as they were.
- Checked on every call, by reading the new list back: the name is new, the marker has exactly that
  name, position and origin, and no other marker changes. It's proved that nothing is added if that
  check fails.
- Only tested: that the question shows the name and position that will be added, that the origin is the
  pressed row's shot, and that confirming does add the marker, even if its name is an odd one.

**Clearing the example for a file** (`example`)

- Proved: its markers and its log go if they're unedited. Your own text and settings stay.

The rest of the advice, and the rest of adding a file, are only tested.

The geometry is checked against answers worked out by hand, the example's true positions, and
generated digs whose finds lie on boundaries. Other generated digs have bad shots, exclusions,
unreadable lines and repeated numbers, and their exports are compared with a plain model of the rules.
Finds of several points have such a model too, and so do a setup's own bolts. The reach, the markers'
titles, new markers' lines and edits to the log have generated tests of their own. A season of 4,800
finds is tested too, and at that size each key typed in the log takes about a fifth of a second.

The ranges of the limits and of the grid's settings are checked at run time, as they're typed or
loaded. A setting takes effect key by key, so typing a reach of 101 leaves 10 in force, as its field
says.

## The code

It's all in site/src. The rules have no vars or views, and run in this order: `columns`, `markers` and
`field_log` read the text, `fit` and `checks` judge each setup, `groups` gathers the points, `survey`,
`reach` and `grid` place the finds, `axis` says how they lie, and `register` lists them. `figures` writes
and reads a bolt's origin. `dig` holds the saved project, and `attention` what's being looked at.
`old_exclusions` converts what an earlier version saved. `marker_button` asks before a find is made a
marker. `app` puts the `_stage` and `_view` files together.

It uses Stet's look, data_table, code_view, zoomable, panes, uploads, icons, tabs, dialog, toasts and
tooltips. The two short lists of choices are the browser's own selects.
