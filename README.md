# shelter-map

shelter-map helps a relief office plan its water deliveries. You give it a survey that lists where
each shelter is. It groups the shelters that stand close together into settlements, and lists the
isolated ones that need separate visits. If the survey says how many people live in each shelter, it
can also choose where to put the water points. It handles millions of shelters in seconds.

Several of its steps are proved to keep their rules, each by itself. Reading the survey, the whole map
and the whole water plan are only tested. [The details are below.](#whats-proved)

## Mapping the settlements
From this folder, build the program and run it on the sample survey. Here, shelters count as
neighbors if they're within 30 meters of each other.

    $ stet build -o tmp/shelter-map
    $ tmp/shelter-map --radius 30 demo/valley.csv
    11 shelters: 2 settlements, 2 isolated

    settlement  shelters         center x         center y
             1         5       512016.600      1430011.800
             2         4       512407.375      1430307.750

                  x                y  isolated shelter
         512210.000      1430140.000  ford
         513050.250      1431200.000  ridge

The settlements are numbered from 1, with the largest first, and each has its size and its center.

The survey is CSV, from a file or standard input, with a header that names the columns `id`, `x` and
`y`. Coordinates are **meters on a flat map**, such as one UTM zone, and not degrees. The sample
begins like this:

    $ head -n 3 demo/valley.csv
    id,x,y,people
    river-1,512000,1430000,6
    river-2,512012,1430005,4

The shelters are grouped by density, with the method called DBSCAN. A shelter is a *core* if it has
enough neighbors, and cores that are neighbors are in the same settlement. Any other shelter is an
*edge* of its nearest core's settlement, or is isolated if no core is within the radius. With `--csv`,
each shelter has a row that gives its role:

    $ tmp/shelter-map --radius 30 --csv demo/valley.csv | grep -e role -e ford -e 'river-[45]'
    id,x,y,settlement,role
    ford,512210.000,1430140.000,,isolated
    river-4,512020.000,1430016.000,1,core
    river-5,512045.000,1430020.000,1,edge

| Option | Meaning |
|-|-|
| `-r`, `--radius METERS` | Shelters this close, or closer, are neighbors. This option is required. |
| `-m`, `--min-shelters N` | A core has at least N shelters within the radius, counting itself. The default is 4. |
| `--csv` | Print a row for each shelter, in place of the summary. |
| `--water` | Plan water points, and print the stops in place of the summary. The next four need it. |
| `--walk METERS` | This is the longest straight walk to a point. The default is 500. |
| `--capacity PEOPLE` | This is the most people for one point. The default is 250. |
| `--household PEOPLE` | This stands in for a blank cell of `people`, or for the whole column. Without it, both are refused. |
| `--grid METERS` | Put each point on a grid of 1, 2, 4, 5, 10, 20, 25, 50 or 100 m, if the walk allows. There's no default. |

The program exits with 1 for a mistake in the survey, 2 for a bad option or a file that can't be read
or changes while it's read, and 3 if output was lost. If it prints a warning, see
[Input that could give a wrong map](#input-that-could-give-a-wrong-map). NOTES.md has the finer rules.

## Planning water points
With `--water`, the survey also has a column `people`, from 0 to 1,000,000 for each shelter. The
program prints a row for each *stop*, which is a water point or a separate visit.

    $ tmp/shelter-map --radius 30 --water demo/valley.csv
    point,settlement,id,x,y,shelters,people,longest_walk
    1,1,river-4,512020.000,1430016.000,6,31,226.884
    2,2,hill-2,512410.000,1430304.000,4,19,12.530
    ,,ridge,513050.250,1431200.000,1,9,0.000

Each settlement is cut in two, again and again, until every part is within the capacity and the walk,
or is a single shelter. So only a point for one shelter can be over the capacity. A part's point
stands at its *site*, which is the shelter nearest its center. **The plan may not have the fewest
points.**

Each isolated shelter, in order of id, then joins the nearest point within the walk that still has
room, as ford joins point 1 here. One that can't, like ridge, needs a separate visit, and has a row
with no point or settlement. A shelter with 0 people counts toward its settlement, but has no stop.

With `--csv` too, each shelter's row has its people and its point, if it has one:

    $ tmp/shelter-map --radius 30 --water --csv demo/valley.csv | grep -e role -e ford -e ridge
    id,x,y,settlement,role,people,point
    ford,512210.000,1430140.000,,isolated,6,1
    ridge,513050.250,1431200.000,,isolated,9,

### Round coordinates
With `--grid`, a point stands at the grid's crossing nearest its shelter, so that its position is easy
to pass on by radio. A half goes upward. The id is still that shelter's, as a landmark, and the
longest walk is measured to the crossing.

    $ tmp/shelter-map --radius 30 --water --grid 10 demo/valley.csv
    point,settlement,id,x,y,shelters,people,longest_walk
    1,1,river-4,512020.000,1430020.000,6,31,224.723
    2,2,hill-2,512410.000,1430300.000,4,19,16.156
    ,,ridge,513050.250,1431200.000,1,9,0.000

The rounding comes last, so each point serves the same shelters as without it. A separate visit keeps
its exact position, and the rows of `--csv` don't change.

**A point stays at its shelter if the crossing would put anyone beyond `--walk`,** so its position may
not be round. Here, point 1's crossing would be 252 m from ford:

    $ tmp/shelter-map --radius 30 --water --walk 230 --grid 100 demo/valley.csv
    point,settlement,id,x,y,shelters,people,longest_walk
    1,1,river-4,512020.000,1430016.000,6,31,226.884
    2,2,hill-2,512400.000,1430300.000,4,19,19.603
    ,,ridge,513050.250,1431200.000,1,9,0.000

## What's proved
The proofs cover every input, but only calls that return. Indexes and arithmetic that aren't proved
safe are checked at run time. The longer proofs are in src/proofs/.

**The steps below are each proved by themselves, and no proof joins them.** The whole map and the
whole water plan are only tested.

The program cuts the map into small square *cells*, and works on one *tile* of those at a time, with
a *margin* of cells around it. A *group* is as much of a settlement as one tile can see, and a *pile*
holds the shelters of some tiles.

**Clustering one tile,** with the shelters in its margin, keeps the rules of DBSCAN
(`Clusterer.cluster` and src/rules.stet).
- A shelter is a core exactly when enough of those shelters are within the radius.
- Two cores are in one group exactly when a chain of cores joins them.
- Any other shelter joins its nearest core within the radius, and is isolated only if there's none.
  A tie goes to the core that comes first, given the order of the ids.
- The order of the rows changes neither the cores, nor their chains, nor which core is nearest.

That covers every shortcut on the way, such as crowded cells and distances in floats.

**Cutting the map into tiles** keeps these rules:
- Every shelter belongs to exactly one tile.
- A tile's margin is wide enough to tell which of its shelters, and of their neighbors, are cores on
  the whole map.
- Dealing sends a shelter, once and unchanged, to each pile of tiles that needs it, and to no other.
- A tile counts each of its own shelters once, and none from its margin. A group's size, first id
  and sum of positions are those of the shelters that were put in it.

**Joining the groups into settlements** keeps these rules:
- Two neighbors in different tiles are both within the radius of the border. A tile records the cell
  of every core there, with the group of such a core in that cell.
- Given which groups meet, two are merged exactly when a chain of such meetings joins them.
- A settlement's size, first id and sum of positions are those of its groups together. Its center is
  that sum over its size, to the nearest millimeter.
- Settlements are numbered from 1, largest first and then by first id, and each group gets its
  settlement's number.

**Placing water points,** given a settlement's inhabited shelters (`parts.divide` and
src/stops.stet), keeps these rules:
- Each shelter is served by exactly one point. A point stands at one of the shelters that it serves,
  and its counts of shelters and people are theirs.
- No shelter is farther from its point than the point's longest walk, which is within `--walk`. That
  the longest walk is never overstated is only tested.
- A point for several shelters is within the capacity.
- When an isolated shelter joins a point, it's counted, the point doesn't move, and those rules still
  hold. That the shelter fits and is within the walk is checked on every call.

**Moving the points for `--grid`,** given the shelters and which point each uses
(`crossings.move_to_grid`), keeps these rules:
- A point moves to the nearest crossing, with a half going upward, exactly when all its shelters are
  within the walk of that crossing. Its longest walk is then the farthest one's, rounded up to the
  millimeter. Otherwise it doesn't change.
- Its settlement, its id and its counts of shelters and people stay the same.
- Nobody who was within the walk of their point is put beyond it.

Of reading the input, only two helpers are proved. One is a quick test for digits. The other trims a
name or an id: it leaves no ordinary or no-break space at either end, and doesn't change one that had
none. That it removes nothing else, and that every name and id goes through it, is only tested.

## What's checked on every run
The program stops with exit code 101 if the settlements' sizes and the isolated shelters don't add up
to the number that were read, if it has more or fewer shelters to list than it counted, or if one
would be listed twice. That last check is made as each part is printed. With `--water`, it also stops
if the people at the stops don't add up to those in its table of the shelters' people. Filling that
table from the input is only tested.

## What's only tested
For the whole map, these are only tested: every shelter has exactly one place, the settlements,
numbers, sizes and centers are right, and shuffling changes nothing. The steps with no proof are
gathering the piles from all cores, sorting a pile by tile, finding which groups meet from the
recorded cells, and putting the shelters back in the order of their ids. The whole output is
compared, on generated and shuffled maps, with a model that tries every pair (src/model.tests). All
that a survey finds is also compared with it on tiles of a few cells, where most settlements cross a
border.

Reading the options and the input, ordering the ids and printing are only tested too. The table of
tiles, the sorting of ids and the printing of numbers are each compared with a plain version. The
vector parser is compared with the CSV library, and reading in pieces with reading whole. A
simulation changes the file before each of a run's file operations, and checks that it's refused.

For water, reading the people, listing each settlement's shelters, the choice of sites and cuts, the
numbering, finding the nearest point with room, recording which point each shelter uses, and printing
are only tested. Both outputs are compared, on generated and shuffled maps, with and without a grid,
with a model that sorts each part and tries every cut and every point (src/water_model.tests).

The refusal of stray quotes and all the warnings are only tested. They're tried on generated surveys
with quotes in the notes and in headers of one line or several, with one coordinate at the limit for
degrees, with one shelter at or near 0,0, and with a count of people in one row or none. They're also
tried on a survey that's cut at every byte.

Nothing is proved about time. test/large.py runs the built program, under a time limit, on a million
shelters and on crowds that just miss each other. It also checks that a regional survey gives the same
output from a file and from a pipe, on several numbers of cores. test/water.py checks the counts and
limits of large plans, and slow/twenty_million.sh plans 20 million shelters at the extremes of the
walk and the capacity. Both do so with and without a grid.

`stet prove --thorough` checks the proofs, and `stet test --thorough --scripts` runs all the tests but
the one in slow/.

## Input that could give a wrong map
**Stray quotes.** In CSV, a ditto mark (`"`) in two rows makes one cell of all that's between them,
shelters included. So a row, or the header, is refused if it spans lines and has enough commas to be
two rows, in quotes or not: six with four columns, eight with five, and so on. A real note of
several lines with that many commas is refused too. Take out its line breaks, or some of its commas.

A stray quote can also make a header look wider than it is. So if a header names `id`, `x` and `y`
on its first line and has two numbers after that line, only the first line's columns are counted.

A header that spans lines is also refused if it has no shelter after it, since it may have swallowed
them all. A header on one line with no shelters gives an empty map. And a survey is refused if its
header could end at a line break after `id`, `x` and `y`, and both it and *every* row would then pass
for two rows: each spans lines, and has the commas of two, with two numbers after the break.

That covers whole rows that end in a line feed. Stray quotes may still hide a shelter if a row is
also a cell short, or if only a bare CR is between the rows.

**No-break spaces** (U+00A0) can't be seen, and would hide a repeated id or the column `people`. So
they're ignored around a column's name or an id, alone or mixed with ordinary spaces. An id is
ordered and written without them, and is blank if it has nothing else. Inside an id they stay, and
around a number they're refused. Other invisible characters are still part of a name or an id.

**Degrees.** Longitudes and latitudes would put towns that are far apart in one settlement. So
there's a warning if there are any shelters, and every x and y, rounded to the millimeter, is from
-180 to 180. A small site that really is in meters gets it too, and a survey that's only partly in
degrees doesn't.

**A file that was cut short.** A copy that stopped inside a number would put that shelter in the
wrong place, and leave out the later ones. So there's a warning if the input's last byte isn't a
line feed. It isn't refused, since some spreadsheets write sound files that way. A cut just after a
line ending can't be seen.

**A missing position** is often written as 0,0, and water would then be sent there. So there's a
warning if any shelter's x and y are both 0, once rounded to the millimeter. It's still mapped there.
A shelter that really is at 0,0 gets it too, and other stand-ins, such as -9999, get none.

**People in another column.** If they're under a name such as `persons`, `--household` stands in for
every shelter, which may send too little water. So with `--household`, there's a warning if the
header has more than three columns and none is `people`. There's also one if `people` is blank for
every shelter, and there's a fifth column. A sound survey with a column of notes gets them too.

A warning is one line on standard error that begins `shelter-map: warning: `, and they come in the
order above. It changes neither the output nor the exit code. Input that's refused gets only its
error.

## Speed and its limits
`python3 test/make_survey.py 20000000` writes a regional survey of 20 million shelters, in 755 MB. On
four cores, with the file in the system's cache and the output thrown away, it takes:

| Options | Time | Memory |
|-|-|-|
| `-r 30` | 0.5 s | 300 MB |
| `-r 30 --csv` | 0.65 s | 330 MB |
| `-r 10` | 0.55 s | 300 MB |
| `-r 100 -m 20` | 0.5 s | 300 MB |

Through a pipe it takes about three times the time and memory, and ids that aren't numbered cost as
much or more. A minimum in the hundreds or more, with a radius to match, takes far longer, since few
cells are then crowded and each shelter has many neighbors to count. Two million shelters spread
evenly over 10 by 10 km take 0.15 s with `-r 30`, 3 s with `-r 100 -m 628`, and 12 s with
`-r 1000 -m 62800`.

With 0 to 11 people in each shelter, planning the regional survey's water takes:

| Options, with `--water` | Time | Memory |
|-|-|-|
| `-r 30`, with or without `--csv` | 4 s | 1.2 GB |
| `-r 30 --capacity 1` | 5 s | 3 GB |
| `-r 30 --walk 0.001` | 8 s | 3.5 GB |
| `-r 10 --walk 1000000000 --capacity 30` | 9 s | 1.4 GB |

`--grid` adds about a second, and up to 500 MB.

Planning is slowest when millions of isolated shelters compete for points that are all about as far away.
Ten million of them, 40 to 200 km from one camp of ten million, take 35 s with
`--walk 1000000000 --capacity 9`. In the middle of an exact ring of millions of points, they take
many minutes.

## How it works
Positions are whole millimeters, so distances and ties are exact. The map is cut into cells whose
diagonal is within the radius, so all the shelters of a crowded cell are cores at once. The cells are
grouped in tiles of about 500 by 500. Only occupied tiles are stored, in a flat hash table, and a tile
numbers its occupied cells by a bit for each. Each step runs on all cores:

1. **Read the survey** (src/shelters.stet and src/intake.stet). A file is read in small pieces and is
   never held whole. Pieces without quotes are parsed by vector code, and the others by the CSV
   library (src/rows.stet). A pipe is read whole first, and so is a file that has a mistake or can't
   be cut between its rows, or whose header (src/header.stet) spans lines and isn't borne out by a row
   in the first piece.
2. **Order the ids.** Ids such as `SH-00412345`, which share a prefix and a count of digits, are kept
   as their numbers (src/numbering.stet). Any others are sorted as text (src/listing.stet).
3. **Deal the shelters by tile** (src/piles.stet), in 12 bytes each. A tile also gets the shelters in
   a margin of three cells around it, so that it can be clustered alone (src/tiling.stet).
4. **Cluster each tile** (src/dbscan.stet). Outside the crowded cells, shelters are compared 16 at a
   time in floats, and a pair that's about a radius apart is measured again exactly
   (src/candidates.stet). Where two crowds meet, they're halved until whole boxes can be settled
   together (src/contact.stet and src/neighbors.stet).
5. **Join the groups** that meet at the tiles' borders (src/merging.stet), number them
   (src/survey.stet), and print (src/report.stet).

With `--water`, the shelters are then listed by settlement (src/water.stet), and each settlement is
cut into parts by selection, without sorting it (src/parts.stet). Isolated shelters look for a point
in a k-d tree that knows where there's still room (src/vacancies.stet). They look on all cores, but
join one at a time, and one whose point has just filled looks again. With `--grid`, the points are
moved last (src/crossings.stet).
