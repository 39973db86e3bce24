# Reviews

Bugs 1 to 6 below have since been mended, and so have the owner's items 1 and 12. The other items are
open.

## 8 January 2027, at 8678a74

I read all of the code, and tried the page in Chromium with tests that aren't committed. I found two
bugs, both in reading a line of the log.

These gave the right answers:

- 1,500 finds that a separate script built from known positions, on a national grid with a north-first
  list. They used each angle unit and separator, both faces, hanging rods, shuffled points and
  boundaries. Every square, layer, position and axis in the CSV matched.
- Making two markers in a row, a double click, deleting a marker's line, a reload, a full storage (the
  page warns), a phone's width, files with a byte order mark, and the largest coordinates and limits.
- 4,800 finds with 200 markers, and 4,800 with no `SETUP` lines. Neither took more than seconds.

Below, the settings are the defaults, a slash separates lines, and positions are east, north, height.
"The chamber" is the markers `N 2 5 1` / `E 5 2 1` / `S 2 -1 1` / `W -1 2 1`, and a log that begins
`SETUP A` / `E 0 90 3` / `S 90 90 3` / `W 180 90 3`.

### Bug 1. A shot to a new bolt named `STN 5` is lost, and cuts its setup in two

**Input.** The markers are `STN 1,2,5,1` / `STN 2,5,2,1` / `STN 3,2,-1,1` / `STN 4,-1,2,1`. The log is
the ticket's, with those names:

- `SETUP A` / `STN 2,0,90,3` / `STN 3,90,90,3` / `STN 4,180,90,3` / `STN 5,323.1301,90,5` /
  `F1,30,120,2.5` / `STN 1,270,90,3`
- `SETUP B` / `STN 1,270,90,3` / `STN 2,180,90,3` / `STN 5,90,90,1` / `F2,216.8699,90,2,1.25`

**Right answer.** As in the ticket's case 1, there are two setups, F1 is released, and A's `STN 5` is
held with the button. That's what happens if the bolt is named `Bolt 5`. README.md gives `STN 4` as a
name that a comma may follow, and says that a bolt with a new name is "held back, as a find". It does
also say that `STN` means `SETUP`, but this line has a name and a whole reading, and `STN 5` is the
name that this crew would give its next bolt.

**What it did.** There are four setups: `A`, `5`, `B` and `5 (2)`. Nothing is released, no row has the
bolt, and no line is pointed out. So the bolt can't be made a marker.

**It can also release a misplaced find.** Let the instrument be knocked by 5° after the opening shots:
`SETUP A` / `STN 2,0,90,3` / `STN 3,90,90,3` / `STN 4,180,90,3` / `F1,35,120,2.5` /
`STN 5,328.1301,90,5` / `STN 1,275,90,3`. The closing shot should hold A for too much error, as it does
with `Bolt 5` (130.9 mm). Instead A is accepted, and F1 is released, marked unclosed, at 3.774, 0.758,
-0.250. That's 19 cm from where it lies. Add the closing shots `STN 2,5,90,3` / `STN 3,95,90,3`, and the
page says that 2 of 2 setups are accepted and nothing is held.

### Bug 2. A quoted name keeps its quotes if a note on its line has one

**Input.** The chamber, and then `"F1(1)",36.8699,90,1,1.15,femur` / `"F1(2)",36.8699,90,1.2,1.3,femur` /
`"F1(3)",36.8699,90,1.4,1.45,2" chip`.

**Right answer.** One find, F1, in C2, layer 4, at 2.960, 1.280, -0.300, as when the names aren't
quoted. A note shouldn't change a name, and a number's points make one find that's released whole or
not at all. Calling the last line unreadable would be safe too.

**What it did.** It released two finds, with no warning. F1 has only two points, and is in layer 3 at
2.880, 1.340, -0.225. The other is named `"F1(3)"`, quotes and all, and is in D2, layer 5.

It's the same with a quoted note after a comma and a space, and it gets past two other rules. Each of
these follows the chamber:

- `"F2", 30, 120, 2.5` / `"F2", 30, 120, 2.4, 0, "rib"`. Both are released, as `F2` and `"F2"`. Both
  should be held as a repeated number, as they are without the note.
- `F1,35,120,2.5` / `"N",275,90,3,0,2" bolt`. The bad shot to N is held as a find named `"N"`, so A is
  accepted and F1 is released. With the note `bolt`, A has too much error, as it should.

### For the owner to decide

None of these breaks a rule, and README.md names most of them, but each could hurt.

1. **A bolt vouches for the setup that placed it,** though it fits there whatever went wrong. The
   ticket's case 4 needs it in that setup's fit. Should it also count for these three things?
   - *Closing.* The chamber, and then `F1 35 120 2.5` / `T1 328.1301 90 5`, both after a knock of 5°.
     F1 is 19 cm out, and marked unclosed. Make T1 a marker, and the mark goes. A mistyped closing shot,
     such as `NN 275 90 3`, is offered the button too.
   - *The marker count.* The chamber, and then `T1 323.1301 90 5` / `T2 300 90 4` / `F1 30 120 2.5`.
     Make both markers, and untick E and S. A is accepted with "3 markers", of which only W is a check.
   - *Reach.* The markers `A 0 3 1` / `B 0.5 3 1` / `C 0.5 3 2`, and the log `SETUP A` / `A 0 90 1` /
     `B 26.56505 90 1.11803` / `C 26.56505 48.18969 1.5` / `F9 90 90 4.9 1.25` / `T1 135 90 0.7`. F9 is
     held at 4.512 m, where 1.500 m is allowed. Make T1 a marker, and F9 is released.
2. **A refused setting leaves a looser one in force.** In that last dig, before T1 is a marker, type a
   reach of 101. The field says that it's still using 10, and F9 is released.
3. **A rod height and a note can be taken for each other, with no warning.** In the chamber,
   `F1 30 120 2.5 0.5 cm flake` is released in layer 8 and not 3. A rod height of 0.30 after two tabs
   becomes the note, and the find is in layer 3 and not 6.
4. **A CSV note loses its commas** unless it's quoted, so `flake 2,5 cm, burnt` is exported as
   `flake 2 5 cm burnt`.
5. **Trying the button on the example counts as editing its markers.** Your own files are then added
   to the invented markers, under the example's grid.

I also tried the gaps that earlier tickets accepted, and each is as README.md says: an untitled swap
with markers in one line, a mistyped marker name, a missing last point, and an exclusion that passes to
a twin. Log files that are added before their `STN` markers are joined too, but that setup was held.

## 8 January 2027, again, at dc5b9ec

The code is as it was for the review above, so its bugs are still open, and the numbers here go on from
its own. I read the code again, and drove the built page in Chromium with real keys, clicks, files and
the clipboard. I looked where that review didn't: at the marker list, typing, the tables and the
drawings. I found four more bugs.

These gave the right answers:

- Each dot of the example's plan and side view, from both sides and in every slice, against the CSV.
- Sorting and searching the tables, making a marker from a sorted and searched row, and a double click
  on **Exclude that shot**, at a phone's width too.
- Typing faster than the page can follow, Ctrl+Z, going Back or waking a frozen tab after another tab's
  edit, more edits after a failed save, and a saved dig that's cut short.
- Pasting 4,800 finds (1 s), adding them as 60 files at once (10 s), a log with 4,800 unreadable lines
  or in the wrong box, and opening and exporting 20,000 finds (3 s to open, and 1 s for a key).

The settings, the slashes and "the chamber" are as above.

### Bug 3. A first title of four words hides Northing and Easting, and the finds are mirrored

**Input.** The markers are `Name of wall marker,Northing,Easting,Height` / `A,3,1,1` / `B,3,2,1` /
`C,3,3,1`. The log is `SETUP A` / `A 315 90 1.4142` / `B 0 90 1` / `C 45 90 1.4142` / `F1 120 135 1.5`.
Apart from the first title, that's case 1 of the ticket "Mend what the review left open".

**Right answer.** The markers are read north first, Field notes says so, and F1 is in C2, layer 1, at
2.919, 1.470, -0.061. By README.md this is a row of titles, and its north title comes before its east
one. That's the answer with `Name of marker`, or with tabs for the commas.

**What it did.** It read them east first, pointed out no line, and accepted the setup with a miss of
0.0 mm. F1 is released in E3, at 4.530, 2.919, -0.061, which is 2.2 m from where it lies. It's the same
with semicolons, and with `Point ID / name,N,E,Z`. With `Wall marker ID number`, or with the titles in
quotes, line 1 is pointed out as a bad marker, but F1 is still released in E3.

### Bug 4. A marker whose line begins with a separator doesn't hold the setups that shoot it

**Input.** The chamber, with a tab pasted before N's line, or with that line as `,N,2,5,1`. A spreadsheet
gives those for a row that's one cell to the right. Then `F1 35 120 2.5` / `N 275 90 3`, both after a
knock of 5°.

**Right answer.** A is held. README.md says that a shot to a marker "whose line can't be read" holds its
setup, and it does if the line is `N 2 5 oops`. If the line were read, A would have too much error.

**What it did.** Field notes says "Line 1. The marker has no name", but A is accepted. The shot to N is
held as a find, with the button that would make it a marker 26 cm from the real N. F1 is released, marked
unclosed, at 3.774, 0.758, -0.250, which is 19 cm out. It's the same with `N ?, 5, 1`.

The log has the like. Put `F1 30 120 2.5` in A, and a tab and `F1 40 120 2.5` in a setup B. That line is
unreadable, but A's F1 is released, though no find may be if another line has its number, readable or not.

### Bug 5. A name of two words is cut short if the tab after it is typed

**Input.** The markers are `E 5 2 1` / `S 2 -1 1` / `W -1 2 1`. Below them type `BM 4`, `2`, `5` and `1`,
pressing the Tab key between them. The log is the chamber's, and then `F1,35,120,2.5` / `BM 4,275,90,3`.

**Right answer.** The marker is `BM 4` at 2, 5, 1, since README.md says that a name can have up to three
words if a tab follows it. A then has too much error (130.9 mm), as it does if the line has real tabs.

**What it did.** Each Tab put in two spaces, which look the same, and the marker is `BM` at 4, 2, 5. Field
notes says "4 markers", and points out no line. The bad closing shot is taken for a find, A is accepted,
and F1 is released 19 cm out, marked unclosed. In the log, `Bone 7` and a typed Tab give a find `Bone`.

### Bug 6. Tab freezes the page for minutes if a season's log is selected

**Input.** A log of 60 setups with 80 finds each, which is the size that README.md names. Click in it,
press Ctrl+A, as you would to copy it, and then Tab, as you would to leave the box.

**Right answer.** The page answers in a second or two, whether it indents the lines or moves on. Pasting
that whole log takes one second.

**What it did.** It froze for 146 s, and Ctrl+Z then took 28 s more. With 1,200 finds it froze for 6 s.
Nothing was lost.

### More for the owner to decide

None of these breaks a rule, but each could hurt.

6. **A log in D.MMSS often passes as decimal degrees,** which is the default. I generated 200 setups
   among the chamber's four markers, with five finds each. Read in the wrong unit, 120 were accepted.
   Their 600 finds were up to 24 mm out, and 53 were in the wrong square or layer, 7 of those with no
   "edge" mark. Should the page warn when another unit fits much better?
7. **A find that's shot before its setup's first marker shot has no mark.** `SETUP A` / `F1 35 120 2.5`,
   then a knock of 5°, and then the chamber's three shots. F1 is released 19 cm out, and counts as closed.
8. **The advice can offer to exclude the only shot that shows a knock.** The chamber, a knock, and then
   `N 275 90 3` / `F1 35 120 2.5`. It offers **Exclude that shot**, and doesn't say that the instrument may
   have moved, as it does if F1 comes first. Press it, and F1 is released 19 cm out, marked unclosed.
9. **Move the grid to the finds replaces the site's corner and datum,** with no question and no undo. The
   chamber, `F1 30 120 2.5` / `N 270 90 3.08`, and a setup B with the same three shots and the bolt
   `T1 323.1301 90 5`. A is held, so the button is offered. It leaves one square and one layer around the
   bolt, with the datum 1 m higher, and the bolt is released as a find.
10. **A line of words can undo the titles.** Put `Marker bolts of the entrance` under
    `Point,Northing,Easting,Height`, in bug 3's dig. By README.md it's a new row of titles, so F1 is
    mirrored, with no warning. So it is under the titles `Point,Y (north),X (east),Z` or `Point;N/m;E/m;Z/m`.
11. **Register doesn't mention unreadable lines.** If both finds of a setup are written like
    `F2 30,5 120 2.5`, the page says that 0 finds are held back, and the export lacks them. Only Field
    notes, Setups and the count of accepted setups show it.
12. **Tabbing through the first screen edits the example's markers,** since Tab adds spaces there and
    doesn't move on. As in item 5, a file of 4 markers then makes a list of 10.
