# Notes

## Open questions
- **Are the office's coordinates in meters?** The spec doesn't say. They're read as meters on a flat map, such as one UTM zone, so latitudes and longitudes have to be projected first. Degrees in the x and y columns can't be told from meters, and would put everything in one settlement.
- **Does a shelter count as its own neighbor?** It does here, as in the original DBSCAN, so `--min-shelters 4` means a shelter and three others.
- **Which identifier wins a tie?** The one that's first in byte order, so `10` comes before `9`. It's the cores' identifiers that are compared.

## Rules that must always hold
1. No shelter is missed or counted twice: each is in exactly one settlement, or is listed as isolated.
2. A shelter is a core exactly when enough shelters are within the radius, wherever the grid's lines fall.
3. Two cores are in one settlement exactly when a chain of cores joins them, each within the radius of the next.
4. A shelter on the edge joins its nearest core within the radius, with ties settled by identifier. It's isolated only if there's no such core.
5. Shuffling the input never changes the output.
6. A settlement's size and center are those of the shelters in it.
7. Neither a crowded camp nor a great deal of empty land makes the run slow.
