# Reviews

## 2027-01-07: independent review
Read the spec, the code and every claim, went through the guards, and ran the built program on odd
surveys, the largest lengths and growth, 200,000 drawers, a full disk and closed output. No fault
was found in the planner or the shortage. These were in reading the survey and wording the labels,
and all are fixed:

1. `cabinet A: 4 x 900 mm + 600 mm`, or widths with a lost comma, made shelves as wide as their sum.
2. Labels for `5 boxes 80% full, break every 1 box` counted full boxes, so movers overfilled a crate.
3. `2 ft 6 in half full` came to 27 in, and not 15 in.
4. Two cabinets could both be called `A 1`, with different kinds of space.
5. `unit BOX` had the plural `BOXs`, so `3 BOXES` was refused.

### Put to the owner, and since decided
The table shows the program as it was reviewed. The owner chose the alternative for the first four
rows, and to accept `1 full drawer` and `1 half full drawer`. The rest stays as it is. README.md and
NOTES.md give today's rules.

| Input | What happens | The alternative |
|-|-|-|
| `5 boxes 80% full, break every 1 box` | It's split inside the third box. | Break between boxes, or refuse the line. |
| `cabinet A: 900 x 300 mm`, meant as width and depth | 900 shelves of 300 mm, and everything fits. | Limit a cabinet's shelves. |
| `1 drawer 20 in` | 46 in, with a drawer of 26 in. | Require a `+`. |
| The same `from` line twice | It's counted twice, and one crate can say "X, from 2 ft to the end, then X, the first 1 ft". | Refuse a place that's repeated in a run. |
| A separate department of 1 in, then 2 m of others, for cabinets of 4 and 1 shelves of 900 mm | Two shelves are lacking while three stay empty. With the cabinets swapped, it fits. | Let the program reorder cabinets. |
| 3010 mm of files for one shelf of 3 m | 3000 mm is lacking, for 10 mm of files. | Let the survey name a width to buy. |
| Files that are too long for a crate or for every shelf | They're listed, with no figure for what else is lacking. | Plan the rest without them. |
| A run that ends at 100.9 mm | The next label says 100 mm from the left. | Round up, which could overhang the shelf. |
| `1 full drawer`, `1 half full drawer`, `660.4000000000001 mm`, or a name with a right-to-left mark | It's refused, with its line. | Accept them. |
| `unit boxes: 15 in` | Labels say "2 boxeses", unless it's written `unit box`. | Guess the singular. |
