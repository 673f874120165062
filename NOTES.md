# Notes

## Rules that must always hold
1. No shelter is missed or counted twice: each is in exactly one settlement, or is listed as isolated. Spaces around an id, no-break or not, never make two shelters out of one.
2. A shelter is a core exactly when enough shelters are within the radius, counting itself, wherever the map is cut into cells and tiles.
3. Two cores are in one settlement exactly when a chain of cores joins them, each within the radius of the next.
4. A shelter on the edge joins its nearest core within the radius, with ties settled by the byte order of the cores' ids, so `10` comes before `9`. It's isolated only if there's no such core.
5. A settlement's size and center are those of the shelters in it.
6. The order of the rows never changes the map, the water plan or the warnings.
7. Neither a crowded camp nor a great deal of empty land makes a run slow. Twenty million shelters in camps, villages and strays, or in one crowd, are mapped and planned in seconds, whatever the walk and capacity. The slower cases that README.md gives are accepted.
8. Stray quotes never make one row out of two whole ones that each end in a line feed. Either every shelter is on the map, or the survey is refused.
9. A warning never changes standard output or the exit code.
10. With `--water`, every person is counted at exactly one stop. Without it, the column `people` is ignored, and costs neither time nor memory.
11. Nobody is farther from their point than the walk, and no point that serves several shelters is over its capacity.
12. With `--grid`, each point serves the same shelters and people as without it.
13. `--household` never stands in for every shelter in silence, if the survey has a column that might have been meant for people. That's any but `id`, `x`, `y` and `people`, even one with no name.

## Other rules for the input
- The text has to be UTF-8. Column names may be in any case and order. Other columns, blank lines, and ordinary spaces around a name, an id or a number are ignored. If a cell has quotes, any spaces have to be inside them.
- A line of spaces is blank, even in quotes, but a line of commas is a bad row. A line or a cell of `people` that has a no-break space isn't blank.
- One bad row refuses the whole input, so that no shelter is silently left out.
- An id is any text that isn't blank. Two shelters may be in the same place, but can't have the same id.
- A coordinate may have an exponent, as in `1e+05`, and is rounded to the nearest millimeter, with a half going either way. It has to be within 1,000,000,000 m of 0.
- A cell of `people` has digits alone. Any other that isn't blank, or a second such column, is refused even with `--household`.
- A header is refused for a stray quote before it's refused for a missing or repeated column.
- The rules for stray quotes can refuse a real header that has a line break after id, x and y, and then two names that are numbers, such as years.
- Two stray quotes on one line join two cells, as in any CSV, and the row is then refused as too short. If the header and every row have such a pair, in different columns, a cell may be read from the wrong column.
- A file counts as changed while it's read if its size or time changes. One that's replaced by a rename is read as it was when it was opened. Input through a pipe can't be checked.

## Other rules for the options
- `--radius` and `--walk` have at most three decimals, and are from 0.001 to 1,000,000,000 m. `--grid` is written in the same way, so `10.0` is 10.
- `--capacity` is from 1 to 1,000,000,000, and `--household` from 1 to 1,000,000.

## Other rules for the output
- Settlements of the same size are in the order of their first ids. Isolated shelters, and the rows of `--csv`, are in the order of their ids. Ids are always ordered by their bytes.
- A settlement can be smaller than `--min-shelters`, if some of its core's neighbors are nearer to another settlement.
- A center is the mean position of the cores and edges, with half a millimeter rounded upward. In a curved settlement it may lie outside.
- The summary shows a control character in an id as U+FFFD. `--csv` and `--water` write ids unchanged, with any control characters, and even one such as `=1+1` that a spreadsheet may run as a formula.
- Warnings are written before the map, so they're given even if the output is then lost. One that can't be written is dropped.
- A survey with no shelters still gets the warning that there's no column `people`, but not the one that it's blank.

## Other rules for water points
- Only a settlement's inhabited shelters are cut into parts, so a shelter with 0 people is never a site, and moves no part's center or span.
- A part's center is rounded as a settlement's is. If two shelters are equally near it, the first id is the site.
- The capacity and the walk are inclusive, and the longest walk is rounded up to the millimeter. Nothing marks a point for one shelter that's over the capacity.
- A part that has to be cut is ordered by x, y and id, or by y, x and id if it spans more in y. The cut leaves neither piece empty, and is where the first piece's people are nearest to h/n of the part's, or the earlier of two such places. n is its people over the capacity, rounded up and at least 2, and h is half of n, rounded down.
- Points are numbered from 1, by settlement and then by the site's id.
- An isolated shelter needs room for all its people at one point. Of two that are equally near, it joins the lower number, and the site doesn't move.
- With `--grid`, a half goes upward below 0 too, so -1015 becomes -1010 with 10. The site's own walk to the crossing counts like any other.
- If the nearest crossing is too far, no other is tried, and there's no warning. Two points on one crossing keep a row each.
