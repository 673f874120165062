# shelter-map

Groups mapped shelters into settlements by density (DBSCAN). It lists the settlements with their
sizes and centers, and the isolated shelters that need separate visits.

    $ stet build -o tmp/shelter-map
    $ tmp/shelter-map --radius 30 demo/valley.csv
    11 shelters: 2 settlements, 2 isolated

    settlement  shelters         center x         center y
             1         5       512016.600      1430011.800
             2         4       512407.375      1430307.750

                  x                y  isolated shelter
         512210.000      1430140.000  ford
         513050.250      1431200.000  ridge

The input is CSV, from a file or standard input, with a header that names the columns `id`, `x` and
`y`. Coordinates are **meters on a flat map**, such as one UTM zone, and not degrees.

| Option | Meaning |
|-|-|
| `-r`, `--radius METERS` | Shelters this close, or closer, are neighbors. Required. |
| `-m`, `--min-shelters N` | A *core* has at least N shelters within the radius, counting itself. The default is 4. |
| `--csv` | Print a row for each shelter, in place of the summary. |

Cores that are neighbors are in the same settlement. Any other shelter is an *edge* of its nearest
core's settlement, or is isolated if no core is within the radius.

    $ tmp/shelter-map --radius 30 --csv demo/valley.csv | grep -e role -e ford -e 'river-[45]'
    id,x,y,settlement,role
    ford,512210.000,1430140.000,,isolated
    river-4,512020.000,1430016.000,1,core
    river-5,512045.000,1430020.000,1,edge

It exits with 1 for a mistake in the input, 2 for a bad option or a file that can't be read, and 3 if
output was lost. NOTES.md has the finer rules.

## How it works
Positions are whole millimeters, so distances and ties are exact. The map is cut into cells whose
diagonal is within the radius, so all the shelters of a crowded cell are cores at once. Only occupied
cells are stored, in a flat hash table with a slot for each block of 8 by 8 (src/cell_table.stet).
Where two crowds meet, they're halved until whole boxes can be settled together (src/contact.stet and
src/neighbors.stet). src/dbscan.stet puts those together.

On four cores, ten million shelters take about 4 seconds and up to 1.6 GB, whether they're in camps,
spread evenly or all isolated.

## What's proved
- The test of whether two shelters are within the radius is exact, anywhere on the map.
- Two shelters in one cell are always within the radius, and two that are within the radius are never
  more than two cells apart. The bit mask that picks those cells out of a block is right.
- Of the cores that it's offered, an edge takes the nearest within the radius, and of two that tie,
  the one that's earlier in the list. It takes none only if none is in range. Finding the cores to
  offer, and sorting the list by id, are only tested.
- A box holds its group, and the least and greatest distances to it bound those to the group.
- A center is rounded to the nearest millimeter. Adding up the positions is only tested.

## What's only tested
The clustering as a whole isn't proved. That every shelter has exactly one place, that the cores,
settlements, sizes and centers are right, and that shuffling changes nothing are tested by comparing
the whole output, on generated and shuffled maps, with a model that tries every pair
(src/model.tests). The hash table and the searches of crowds are each compared with a plain version,
and reading CSV is tested by examples. test/large.py runs the built program, under a time limit, on a
million shelters and on crowds that just miss each other.

Indexes and arithmetic that aren't proved safe are checked at run time.
