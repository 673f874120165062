# shelter-map

Groups mapped shelters into settlements by density (DBSCAN). It lists the settlements with their
sizes and centers, and the isolated shelters that need separate visits.

    $ stet build -o tmp/shelter-map
    $ tmp/shelter-map --radius 30 demo/valley.csv
    11 shelters: 2 settlements, 2 isolated

    settlement  shelters         center x         center y
             1         5       512016.600      1430011.800
             2         4       512407.375      1430307.750

                  x                y  isolated shelter
         512210.000      1430140.000  ford
         513050.250      1431200.000  ridge

The input is CSV, from a file or standard input, with a header that names the columns `id`, `x` and
`y`. Coordinates are **meters on a flat map**, such as one UTM zone, and not degrees.

| Option | Meaning |
|-|-|
| `-r`, `--radius METERS` | Shelters this close, or closer, are neighbors. Required. |
| `-m`, `--min-shelters N` | A *core* has at least N shelters within the radius, counting itself. The default is 4. |
| `--csv` | Print a row for each shelter, in place of the summary. |

Cores that are neighbors are in the same settlement. Any other shelter is an *edge* of its nearest
core's settlement, or is isolated if no core is within the radius.

    $ tmp/shelter-map --radius 30 --csv demo/valley.csv | grep -e role -e ford -e 'river-[45]'
    id,x,y,settlement,role
    ford,512210.000,1430140.000,,isolated
    river-4,512020.000,1430016.000,1,core
    river-5,512045.000,1430020.000,1,edge

It exits with 1 for a mistake in the input, 2 for a bad option or a file that can't be read, and 3 if
output was lost. NOTES.md has the finer rules.

## How it works
Positions are whole millimeters, so distances and ties are exact. The map is cut into cells whose
diagonal is within the radius, so all the shelters of a crowded cell are cores at once. The cells are
grouped in tiles of about 500 by 500. Only occupied tiles are stored, in a flat hash table, and a tile
numbers its occupied cells by a bit for each. Each step runs on all cores:

1. **Read** (src/intake.stet). A file is read in small pieces and is never held whole. Pieces without
   quotes are parsed by vector code (src/rows.stet), and the others by the CSV library. A pipe is read
   whole first, and so is a file that has a mistake or can't be cut between its rows.
2. **Order the ids.** Ids such as `SH-00412345`, which share a prefix and a count of digits, are kept
   as their numbers (src/numbering.stet). Any others are sorted as text (src/listing.stet).
3. **Deal the shelters by tile** (src/piles.stet), in 12 bytes each. A tile also gets the shelters in
   a margin of three cells around it, so that it can be clustered alone (src/tiling.stet).
4. **Cluster each tile** (src/dbscan.stet). Outside the crowded cells, shelters are compared 16 at a
   time in floats, and a pair that's about a radius apart is measured again exactly
   (src/sparse_cells.stet). Where two crowds meet, they're halved until whole boxes can be settled
   together (src/contact.stet and src/neighbors.stet).
5. **Join the groups** that meet at the tiles' borders (src/survey.stet), and print (src/report.stet).

`python3 test/make_survey.py 20000000` writes a regional survey of 20 million shelters, in 755 MB. On
four cores, with the file in the system's cache and the output thrown away, it takes:

| Options | Time | Memory |
|-|-|-|
| `-r 30` | 0.5 s | 300 MB |
| `-r 30 --csv` | 0.65 s | 330 MB |
| `-r 10` | 0.55 s | 300 MB |
| `-r 100 -m 20` | 0.5 s | 300 MB |

Through a pipe it takes about three times the time and memory, and ids that aren't numbered cost as
much or more. A minimum in the thousands, with a radius to match, can take tens of times as long,
since few cells are then crowded and each shelter has many neighbors to count.

## What's proved
- The exact test of whether two shelters are within the radius is right, anywhere on the map. Most
  pairs are settled sooner, in floats, and that shortcut is only tested.
- Two shelters in one cell are always within the radius. Two that are within the radius are never more
  than two cells apart, and a neighbor's neighbor is never more than three away. That the program puts
  each shelter in that cell, and in every tile that needs it, is only tested.
- Of the cores that it's offered, an edge takes the nearest within the radius, and of two that tie,
  the one whose id has the lower rank. It takes none only if none is in range. Finding the cores to
  offer, ranking the ids, and skipping the choice when all the cores are in one settlement are only
  tested.
- A shelter that's packed into 12 bytes unpacks unchanged, if it passed the check that it fits.
  Keeping the others at full width is only tested.
- The quick check that eight bytes each hold 0 to 9 is right. The rest of reading a number is only
  tested.
- A box holds its group, and the least and greatest distances to it bound those to the group.
- A center is rounded to the nearest millimeter. Adding up the positions is only tested.

## What's only tested
The clustering as a whole isn't proved. That every shelter has exactly one place, that the cores,
settlements, sizes and centers are right, and that shuffling changes nothing are tested by comparing
the whole output, on generated and shuffled maps, with a model that tries every pair
(src/model.tests). The clustering is also compared with it on tiles of a few cells, where most
settlements cross a border.

The tables of tiles and cells, the searches of crowds, the sorting of ids and the printing of numbers
are each compared with a plain version. The vector parser is compared with the CSV library, and reading
in pieces with reading whole. test/large.py runs the built program, under a time limit, on a million
shelters and on crowds that just miss each other. It also checks that a regional survey gives the same
output from a file and from a pipe, on several numbers of cores.

Indexes and arithmetic that aren't proved safe are checked at run time.
