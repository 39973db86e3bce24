# Cave Shots to Grid

A web page that turns angles and distances, measured from an instrument that moves every day, into
one excavation grid. It checks every setup against the permanent wall markers, and releases only the
finds of those that pass. It has no server, and keeps one dig in the browser's storage, so keep your
instrument's files too. It's written in Stet, whose pages are experimental, and has been tried only
in Chromium.

    stet run --watch    # serves it at http://127.0.0.1:8080
    stet prove          # proves the claims
    stet test           # runs the tests, for which it needs Chromium
    stet release        # writes the site to site/dist

## Using it

It opens on an invented dig that has a few things wrong with it. **Start a new dig** clears that.

1. **Field notes.** Paste the markers and the log, or add them as files, and choose the angle unit.
2. **Setups.** See how far each marker shot misses. If a setup fails, the page looks for one bad
   shot, a shot with the wrong name, or an instrument that moved. Untick a shot to exclude it.
3. **Grid.** Give the south-west corner, the datum, and the size of the squares and layers.
4. **Register.** Read the released finds, see why the others are held back, and export a CSV.

The plan and the side view follow each change. Both zoom, and the side view can show a single row or
column of squares.

    # markers: name, east, north, height
    M1   99.412  200.655  50.912

    # log: point, horizontal angle, zenith angle, slope distance, [rod height, [note]]
    SETUP S1 14 July, entrance ledge
    M1    166.7396   86.0986  2.988
    F101   87.5648  107.7335  2.340  0.30  deer antler tine

- Spaces, tabs, commas or semicolons separate the columns. `#` begins a comment line, unless a digit
  follows it. `STATION` and `STN` mean the same as `SETUP`.
- Lengths are in meters. Horizontal angles run clockwise, and a zenith angle is 0 straight up. The
  rod height is taken off the point's height, so a rod that hangs from the roof has a negative one.
- A shot that has a marker's name, in upper or lower case, is a marker shot. Any other is a find.

## The rules that it keeps

**A setup with too few markers or too much error releases no finds.** Its shots are turned and
shifted onto the markers by least squares, and never scaled or tilted. By default it needs 3
different markers, and no shot that's used may miss by over 10 mm in three dimensions, judged to
0.1 mm. Two of its markers have to be 0.5 m apart in plan. A line that can't be read holds it too.

**Each released find belongs to exactly one square and layer.** Its position is rounded to the
millimeter, with a half going up. If it's then on a line, it goes east, north and down. The grid's
outer edges follow the same rule. A find is held back if it's outside the grid, if its number is in
the log twice, or if it lands within 2 cm of a marker, which suggests a mistyped name.

**Excluding a marker shot affects only its own setup.** An exclusion stays with its shot as lines
are added around it. It lapses if the reading or the setup's name is changed.

The brief left some things open. Here, layers are level and equally thick, the grid runs along the
markers' axes, and a find is one point, so a long bone's ends need two numbers, such as F12a and F12b.

## What's proved, and what's tested

These are proved, for every call that returns:

- A setup's finds are held back on its account exactly when it has an unreadable line, too few
  different markers, no fit, or a miss over the limit. Working out the fit and the misses is only
  tested.
- A released find's rounded position is inside its own square and layer, and no other. There are no
  gaps between them. The rounding and the squares' names are only tested.
- Changing whether one shot is excluded leaves every other setup's fit, verdict and finds identical,
  even if setups share a name.
- Each shot of a setup that isn't to a marker becomes one find, and the register has as many rows as
  there are released finds. No find is released under a number that's repeated.

These are only tested: reading the text and dividing it into setups, the trigonometry, that a good
find isn't held back as a repeat or a mistyped marker, the advice, the CSV file, saving, and all that
the page shows. The geometry is checked against answers worked out by hand, the example's true
positions, and generated digs whose finds lie on boundaries. A season of 4,800 finds is tested too,
and at that size each key typed in the log took about a sixth of a second.

No check can notice an instrument that moved after a setup's last marker shot, so close each setup
with one.

## The code

It's all in site/src. The rules have no vars or views, and run in this order: `columns`, `markers`
and `field_log` read the text, `fit` and `checks` judge each setup, `survey` and `grid` place the
finds, and `register` lists them. `dig` holds the saved project, and `attention` what's being looked
at. `app` puts the `_stage` and `_view` files together.

It uses Stet's look, data_table, code_view, zoomable, panes, uploads, icons, tabs, dialog, toasts and
tooltips. The two short lists of choices are the browser's own selects.
