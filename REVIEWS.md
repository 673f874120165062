# Reviews
The bug below has been fixed, and the owner has settled the questions. README.md and NOTES.md have
the rules.

## 2027-01-09, at 079d01a
**No bug found.**

### Tried
- About 5,000 generated maps of up to 80,000 shelters, against a separate model written from
  NOTES.md. The summary, `--csv` and both water outputs matched byte for byte, from files and pipes.
  They had tile borders, ties, the map's corners, extreme limits, every grid, odd ids and odd CSV.
- Odd numbers and options, stray quotes, bare CRs, a repeated id, and the same survey twice.
- A file cut short, truncated or renamed over during a run, or reached through a link. A full disk,
  the program's own output as input, and README.md's examples.
- 32 runs on 20 million shelters: the regional survey, shuffled and in order of x, and crowds in one
  place among strays, at extreme radii, walks and capacities. The slowest took 13 s, and the largest
  4.4 GB.

### For the owner to decide
Each of these exits with 0 and gives no warning. In the inputs, `\n` is a line feed and `\r` a CR.

1. **`--grid` leaves some points off the grid,** though its ticket puts every one on a crossing.
   This is the open question in NOTES.md. With `-r 30 -m 2 --water --grid 100`, the input
   `id,x,y,people\na,1049,1000,5\nb,1049,1000,5\nc,1549,1000,5\n` gives a point at 1049, since 1000
   is 549 m from c. On the regional survey it's 4,614 of 625,107 points with `--grid 100`, and 477
   with `--grid 10`. An office that rounds those by hand breaks the walk. Is a warning wanted?
2. **With `--household`, a misnamed column of people is ignored.** With
   `-r 30 -m 1 --water --household 5`, the input `id,x,y,persons\na,1000,1000,50\nb,1000,1010,70\n`
   is planned for 10 people, not 120. So is one with a no-break space after `people`, which can't be
   seen. An office that gives `--household` just for a few blank cells would send too little water.
3. **Ditto marks can still hide a shelter,** where the rule about commas and line feeds doesn't reach.
   With `-r 30 --csv`, each of these lists a and c, and never mentions b. Both are valid CSV for a
   long note, but rule 8 says that either every shelter is on the map or the survey is refused.
   - The first row is also a cell short:
     `id,x,y,note,roof\na,1000,2,"\nb,1003,4,",tin\nc,1005,5,z,tin\n`.
   - A bare CR is between the two rows: `id,x,y,note\na,1000,2,"\rb,1003,4,"\nc,1005,5,z\n`. A file
     with only CRs is refused.
4. **`--water` writes an id's control characters unchanged,** though it's as likely to be read on a
   terminal as the summary, which replaces them. The id `a`, ESC, `[2J` is the code that clears the
   screen. Its ticket does ask for ids as `--csv` writes them.

These gaps could hurt too, but earlier tickets accepted them. Each is as README.md or NOTES.md says:
- A file that's cut just after a line ending gives a map of the rows that are left.
- One row in meters among rows in degrees silences the warning, and four Kenyan towns are then one
  settlement. So do longitudes that run from 180 to 360.
- A pair of stray quotes in the header and in every row can shift a column.
- An id such as `=1+1` is written unchanged, by `--water` as by `--csv`.

## 2027-01-09, at 7f5ab30
**One small bug,** which was seen only in surveys of one or two shelters. This review looked where
the one above didn't. In the inputs, `\n` is a line feed.

### Bug
**Stray quotes can swallow a whole survey, if its header also has a name on two lines.** With
`-r 30`, give it this file, which has a stray quote before `note` and a ditto mark in b's row:

    "roof
    type",id,x,y,"note
    tin,a,1000,2000,z
    ",b,1005,2000,z

- **The right answer** is to refuse it with exit code 1, or else to map a and b. Rule 8 in NOTES.md
  says that stray quotes never make one row out of two whole ones, and that either every shelter is
  on the map or the survey is refused. With `roof` as the first name, it is refused.
- **The program** prints `0 shelters: 0 settlements, 0 isolated`, and exits with 0 and no warning.

It does the same with `id,x,y,"roof (tin, tarp, mud, straw)\ntype","note\na",1000,2000,tin,z\n`,
though that header names id, x and y on its first line.

### Tried
- Whole answers at full size, against a separate model. All four outputs matched byte for byte on
  five runs of 720,000 to 20 million shelters. They had a map 30,000 km wide, ids that aren't padded
  or have gaps, one settlement of nearly 3 million, and far more than 100,000 settlements in a tile.
- About 7,800 files damaged in one or two places, often where a file is cut into pieces, against a
  separate reader. The rows, the refusals and their line numbers matched, from files and pipes.
- 15,640 small surveys with a pair of stray quotes on different lines. The 18 that lost a shelter
  were all the bug above.
- A file of 4.7 GB, by name and through a pipe. Named and non-blocking pipes, a writer or a reader
  that pauses for 150 s, signals, a closed or full standard error, and output added to the input.
- Nearly 50 timed runs on 20 million shelters, with ids in the order of the survey, crowds with
  scattered or coarse positions, a long road, and minimums up to 99. Most took under 15 s. Five took
  25 to 38 s, with millions of strays and the longest walk, much as README.md says.

### For the owner to decide
Each of these follows the rules as they're written, and exits with 0 and no warning.

1. **Shelters at 0,0 get a water point there,** though that's often how a missing position is
   written. With `-r 30 --water`, the input
   `id,x,y,people\na,512000,1430000,5\nb,0,0,5\nc,0,0,5\nd,0,0,5\ne,0,0,5\n` sends the water for 20
   people to 0,0, which is 1,500 km from a.
2. **A no-break space hides a repeated id.** Rows for `a`, and for `a` with that space after it, are
   two shelters whose ids look the same, so their people are counted twice.
3. **Nothing marks a point that's over its capacity,** as one for a single shelter may be. With
   `-r 30 -m 2 --water`, the input `id,x,y,people\na,1000,1000,900\nb,1001,1000,5\n` gives one point
   for 900 people, where the capacity is 250.
