# Notes

## Open questions
- **May a survey be refused if its header and every row could each be two rows?** The ticket on misleading surveys refuses a header of several lines only if no shelter follows it, and wants other surveys read as before. But with two more stray quotes, `"roof\ntype",id,x,y,"note\n",a,1000,2000,z\ntin,b,1005,2000,"\n",c,1010,2000,z\n` would be mapped as b alone, against rule 8. That rule is kept, as README.md describes. A sound survey is refused for it only if its header has a line break after id, x and y and then two numbers, such as years, and none of its rows is on one line.
- **Is a warning wanted if `people` is there, but blank in every row?** The ticket on misleading surveys asks for one only if there's no such column, but also for rule 15, which `id,x,y,people,persons` would then break. So it gets a warning of its own, if it has any shelters. With no column but those four, it doesn't.

## Rules that must always hold
1. No shelter is missed or counted twice: each is in exactly one settlement, or is listed as isolated.
2. A shelter is a core exactly when enough shelters are within the radius, counting itself, wherever the grid's lines fall.
3. Two cores are in one settlement exactly when a chain of cores joins them, each within the radius of the next.
4. A shelter on the edge joins its nearest core within the radius, with ties settled by the byte order of the cores' ids, so `10` comes before `9`. It's isolated only if there's no such core.
5. Shuffling the input never changes the output.
6. A settlement's size and center are those of the shelters in it.
7. Neither a crowded camp nor a great deal of empty land makes the run slow. A minimum in the hundreds or more may, as README.md says.
8. Stray quotes never make one row out of two whole ones that each end in a line feed. Either every shelter is on the map, or the survey is refused.
9. A warning never changes standard output or the exit code, and doesn't depend on the order of the rows.
10. With `--water`, every person is counted at exactly one stop, whatever the order of the rows.
11. Nobody is farther from their point than the walk, and no point that serves several shelters is over its capacity.
12. Without `--water`, the column `people` is ignored, and costs neither time nor memory.
13. Twenty million shelters are planned in seconds, whatever the walk and capacity, if they're a survey of camps, villages and strays, or a crowd in one place. The slower layouts that README.md gives are accepted.
14. With `--grid`, each point serves the same shelters and people as without it.
15. `--household` never stands in for every shelter in silence, if the survey has a column that might have been meant for people. That's any but `id`, `x`, `y` and `people`, even one with no name.
16. Spaces around an id, no-break or not, never make two shelters out of one.

## Other rules
- Column names may be in any case and order. Other columns, blank lines, and spaces around a name, an id or a number are ignored. The text has to be UTF-8.
- A no-break space is ignored only around a name or an id. It's refused around a number, and a line or a cell of `people` that has one isn't blank.
- A line of spaces is blank, even in quotes, but a line of commas is a bad row. If a cell has quotes, any spaces have to be inside them.
- The stricter count of a header's columns, in README.md, can refuse a real header that has a line break after id, x and y, and then two names that are numbers, such as years.
- A header that spans lines and has no shelter after it is refused for that, even if a column is also missing or repeated.
- Two stray quotes on one line join two cells, as in any CSV, and the row is then refused as too short. If the header and every row have such a pair, in different columns, a cell may be read from the wrong column.
- An id is any text that isn't blank. Two shelters may be in the same place, but can't have the same id.
- Warnings are written before the map, so they're given even if the output is then lost. One that can't be written is dropped.
- One bad row refuses the whole input, so that no shelter is silently left out.
- A file whose size or time changes while it's being read is refused, with exit code 2. One that's replaced by a rename is read as it was when it was opened. Input through a pipe can't be checked.
- A coordinate may have an exponent, as in `1e+05`, and is rounded to the nearest millimeter, with a half going either way. It has to be within 1,000,000,000 m of 0.
- The radius has at most three decimals, and is from 0.001 to 1,000,000,000 m.
- Settlements are numbered from 1, largest first. Those of the same size are in the order of their first ids.
- A settlement can be smaller than `--min-shelters`, if some of its core's neighbors are nearer to another settlement.
- A center is the mean position of the cores and edges, with half a millimeter rounded upward. In a curved settlement it may lie outside.
- Isolated shelters, and the rows of `--csv`, are in the byte order of their ids.
- The summary shows a control character in an id as U+FFFD. `--csv` and `--water` write ids unchanged, with any control characters, and even one such as `=1+1` that a spreadsheet may run as a formula.

## Other rules for `--water`
- `--walk` has the radius's form and range. `--capacity` is from 1 to 1,000,000,000, and `--household` from 1 to 1,000,000. Any of the three without `--water` is a bad option.
- A cell of `people` is 0 to 1,000,000, in digits alone. `--household` stands in for a blank cell or a missing column, but any other cell, or a repeated column, is refused even with it.
- The warning that there's no column `people` is given even if there are no shelters.
- A shelter with 0 people counts toward its settlement, but is never a site, and moves no part's center or span.
- A settlement's inhabited shelters start as one part. A part's site is its shelter nearest its center, which is rounded as a settlement's is. Ties go by id, in byte order.
- A part gets a point if it's a single shelter, or if it's within both the capacity and the walk, which are inclusive. Otherwise it's ordered by x, y and id, or by y, x and id if it spans more in y, and is cut in two.
- Nothing marks a point for one shelter that's over the capacity.
- The cut leaves neither piece empty, and is where the first piece's people are nearest to h/n of the part's, or the earlier of two such places. n is its people over the capacity, rounded up and at least 2, and h is half of n, rounded down.
- Points are numbered from 1, by settlement and then by the site's id.
- Isolated shelters are taken in order of id. Each joins the nearest point within the walk that still has room for all its people, with ties to the lower number, or else needs a separate visit. Sites don't move.
- The longest walk is rounded up to the millimeter.
- `--grid` is 1, 2, 4, 5, 10, 20, 25, 50 or 100, and is written as the radius is, so `10.0` is 10. Any other value, or `--grid` without `--water`, is a bad option.
- With `--grid`, once all else is planned, each point moves to the crossing nearest its site, with a half going upward, so -1015 becomes -1010 with 10. Its longest walk is then measured from every shelter that it serves, the site included.
- If one of those shelters would be beyond the walk, the point stays at its site. No other crossing is tried, and there's no warning.
- Two points on one crossing keep a row each. `--grid` changes neither a separate visit nor the rows of `--csv`.
