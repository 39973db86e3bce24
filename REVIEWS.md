# Reviews

## 8 January 2027, at 8678a74

I read all of the code, and tried the page in Chromium with tests that aren't committed. I found two
bugs, both in reading a line of the log.

These gave the right answers:

- 1,500 finds that a separate script built from known positions, on a national grid with a north-first
  list. They used each angle unit and separator, both faces, hanging rods, shuffled points and
  boundaries. Every square, layer, position and axis in the CSV matched.
- Making two markers in a row, a double click, deleting a marker's line, a reload, a full storage (the
  page warns), a phone's width, files with a byte order mark, and the largest coordinates and limits.
- 4,800 finds with 200 markers, and 4,800 with no `SETUP` lines. Neither took more than seconds.

Below, the settings are the defaults, a slash separates lines, and positions are east, north, height.
"The chamber" is the markers `N 2 5 1` / `E 5 2 1` / `S 2 -1 1` / `W -1 2 1`, and a log that begins
`SETUP A` / `E 0 90 3` / `S 90 90 3` / `W 180 90 3`.

### Bug 1. A shot to a new bolt named `STN 5` is lost, and cuts its setup in two

**Input.** The markers are `STN 1,2,5,1` / `STN 2,5,2,1` / `STN 3,2,-1,1` / `STN 4,-1,2,1`. The log is
the ticket's, with those names:

- `SETUP A` / `STN 2,0,90,3` / `STN 3,90,90,3` / `STN 4,180,90,3` / `STN 5,323.1301,90,5` /
  `F1,30,120,2.5` / `STN 1,270,90,3`
- `SETUP B` / `STN 1,270,90,3` / `STN 2,180,90,3` / `STN 5,90,90,1` / `F2,216.8699,90,2,1.25`

**Right answer.** As in the ticket's case 1, there are two setups, F1 is released, and A's `STN 5` is
held with the button. That's what happens if the bolt is named `Bolt 5`. README.md gives `STN 4` as a
name that a comma may follow, and says that a bolt with a new name is "held back, as a find". It does
also say that `STN` means `SETUP`, but this line has a name and a whole reading, and `STN 5` is the
name that this crew would give its next bolt.

**What it did.** There are four setups: `A`, `5`, `B` and `5 (2)`. Nothing is released, no row has the
bolt, and no line is pointed out. So the bolt can't be made a marker.

**It can also release a misplaced find.** Let the instrument be knocked by 5° after the opening shots:
`SETUP A` / `STN 2,0,90,3` / `STN 3,90,90,3` / `STN 4,180,90,3` / `F1,35,120,2.5` /
`STN 5,328.1301,90,5` / `STN 1,275,90,3`. The closing shot should hold A for too much error, as it does
with `Bolt 5` (130.9 mm). Instead A is accepted, and F1 is released, marked unclosed, at 3.774, 0.758,
-0.250. That's 19 cm from where it lies. Add the closing shots `STN 2,5,90,3` / `STN 3,95,90,3`, and the
page says that 2 of 2 setups are accepted and nothing is held.

### Bug 2. A quoted name keeps its quotes if a note on its line has one

**Input.** The chamber, and then `"F1(1)",36.8699,90,1,1.15,femur` / `"F1(2)",36.8699,90,1.2,1.3,femur` /
`"F1(3)",36.8699,90,1.4,1.45,2" chip`.

**Right answer.** One find, F1, in C2, layer 4, at 2.960, 1.280, -0.300, as when the names aren't
quoted. A note shouldn't change a name, and a number's points make one find that's released whole or
not at all. Calling the last line unreadable would be safe too.

**What it did.** It released two finds, with no warning. F1 has only two points, and is in layer 3 at
2.880, 1.340, -0.225. The other is named `"F1(3)"`, quotes and all, and is in D2, layer 5.

It's the same with a quoted note after a comma and a space, and it gets past two other rules. Each of
these follows the chamber:

- `"F2", 30, 120, 2.5` / `"F2", 30, 120, 2.4, 0, "rib"`. Both are released, as `F2` and `"F2"`. Both
  should be held as a repeated number, as they are without the note.
- `F1,35,120,2.5` / `"N",275,90,3,0,2" bolt`. The bad shot to N is held as a find named `"N"`, so A is
  accepted and F1 is released. With the note `bolt`, A has too much error, as it should.

### For the owner to decide

None of these breaks a rule, and README.md names most of them, but each could hurt.

1. **A bolt vouches for the setup that placed it,** though it fits there whatever went wrong. The
   ticket's case 4 needs it in that setup's fit. Should it also count for these three things?
   - *Closing.* The chamber, and then `F1 35 120 2.5` / `T1 328.1301 90 5`, both after a knock of 5°.
     F1 is 19 cm out, and marked unclosed. Make T1 a marker, and the mark goes. A mistyped closing shot,
     such as `NN 275 90 3`, is offered the button too.
   - *The marker count.* The chamber, and then `T1 323.1301 90 5` / `T2 300 90 4` / `F1 30 120 2.5`.
     Make both markers, and untick E and S. A is accepted with "3 markers", of which only W is a check.
   - *Reach.* The markers `A 0 3 1` / `B 0.5 3 1` / `C 0.5 3 2`, and the log `SETUP A` / `A 0 90 1` /
     `B 26.56505 90 1.11803` / `C 26.56505 48.18969 1.5` / `F9 90 90 4.9 1.25` / `T1 135 90 0.7`. F9 is
     held at 4.512 m, where 1.500 m is allowed. Make T1 a marker, and F9 is released.
2. **A refused setting leaves a looser one in force.** In that last dig, before T1 is a marker, type a
   reach of 101. The field says that it's still using 10, and F9 is released.
3. **A rod height and a note can be taken for each other, with no warning.** In the chamber,
   `F1 30 120 2.5 0.5 cm flake` is released in layer 8 and not 3. A rod height of 0.30 after two tabs
   becomes the note, and the find is in layer 3 and not 6.
4. **A CSV note loses its commas** unless it's quoted, so `flake 2,5 cm, burnt` is exported as
   `flake 2 5 cm burnt`.
5. **Trying the button on the example counts as editing its markers.** Your own files are then added
   to the invented markers, under the example's grid.

I also tried the gaps that earlier tickets accepted, and each is as README.md says: an untitled swap
with markers in one line, a mistyped marker name, a missing last point, and an exclusion that passes to
a twin. Log files that are added before their `STN` markers are joined too, but that setup was held.
