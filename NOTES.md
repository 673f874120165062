# Notes

## Open questions
- **How many columns has a header that spans lines?** By the ticket's count, the lines `id,x,y,roof,"` and `a,1,2,",earth` are one header of six columns, with too few commas to refuse, and shelter a is lost. Rule 8 is taken to come first, so README.md gives a stricter count for a header that may have a shelter in it. That can refuse a real header, if it has a line break after id, x and y, and then two names that are numbers, such as years.
- **Should two stray quotes on one line be caught?** They join two cells, and the row is then refused as too short. But if the header and every row have such a pair, in different columns, an id or a coordinate may be read from the wrong one. It's accepted, since the ticket has a row on one line read as before.

## Rules that must always hold
1. No shelter is missed or counted twice: each is in exactly one settlement, or is listed as isolated.
2. A shelter is a core exactly when enough shelters are within the radius, counting itself, wherever the grid's lines fall.
3. Two cores are in one settlement exactly when a chain of cores joins them, each within the radius of the next.
4. A shelter on the edge joins its nearest core within the radius, with ties settled by the byte order of the cores' ids, so `10` comes before `9`. It's isolated only if there's no such core.
5. Shuffling the input never changes the output.
6. A settlement's size and center are those of the shelters in it.
7. Neither a crowded camp nor a great deal of empty land makes the run slow. A minimum in the hundreds or more may, as README.md says.
8. Stray quotes never make one row out of two whole ones. Either every shelter is on the map, or the survey is refused.
9. A warning never changes standard output or the exit code, and doesn't depend on the order of the rows.

## Other rules
- Column names may be in any case and order. Other columns, blank lines, and spaces around a name, an id or a number are ignored. The text has to be UTF-8.
- A line of spaces is blank, even in quotes, but a line of commas is a bad row. If a cell has quotes, any spaces have to be inside them.
- An id is any text that isn't blank. Two shelters may be in the same place, but can't have the same id.
- Warnings are written before the map, so they're given even if the output is then lost. One that can't be written is dropped.
- One bad row refuses the whole input, so that no shelter is silently left out.
- A file whose size or time changes while it's being read is refused, with exit code 2. One that's replaced by a rename is read as it was when it was opened. Input through a pipe can't be checked.
- A coordinate may have an exponent, as in `1e+05`, and is rounded to the nearest millimeter, with a half going either way. It has to be within 1,000,000,000 m of 0.
- The radius has at most three decimals, and is from 0.001 to 1,000,000,000 m.
- Settlements are numbered from 1, largest first. Those of the same size are in the order of their first ids.
- A settlement can be smaller than `--min-shelters`, if some of its core's neighbors are nearer to another settlement.
- A center is the mean position of the cores and edges, with half a millimeter rounded upward. In a curved settlement it may lie outside.
- Isolated shelters, and the rows of `--csv`, are in the byte order of their ids.
- The summary shows a control character in an id as U+FFFD. `--csv` writes ids unchanged, even one such as `=1+1` that a spreadsheet may run as a formula.
