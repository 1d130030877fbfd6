# Notes

## Rules that must always hold
The top of src/rules.stet says where to find each of these in the code, by its number.

1. My files stay in their order, from the old shelf through the crates to the new shelves of their room. No two crates have the same number, and the crates in number order hold all of my files in order.
2. Nothing is lost or gained: the crates hold exactly the length that I surveyed, whatever its units.
3. No crate is overfilled.
4. No shelf is overfilled, even after its files have grown as expected.
5. My files are only split where I allowed it. Where I allow breaks between boxes or drawers, none is ever split.
6. A department that's marked separate never shares a cabinet with another, in any room.
7. If I'm told that shelving is lacking, it really is, and adding that much is enough, however many shelves it is. If a room is said to lack it, adding it in that room is enough.
8. Files only ever go to the room that I sent them to.
9. Mixing changes only the crates. Every file gets the same shelf and the same spot as without it, and the same shelving is lacking.
10. A crate never holds two departments' files, or files for two shelves.
11. A count of shelves is never taken for one shelf's width.
12. On a line of boxes or drawers, movers who count as its label says take the right length.

## Other rules
- A drawer or a box has no default length. A unit's name is taken as its singular, so `unit boxes` gives labels such as "2 boxeses".
- A length that can't be kept exactly is refused, never rounded. Six decimals of an inch or a millimeter always can, as can a third, seventh, ninth or 64th. One length is at most 1,000 km, and growth has at most two decimals.
- "3 drawers half full" means that all three are, and "2 ft 6 in half full" is half of 30 in. A fullness doesn't reach back past a `+`.
- As a step, `1 full box` is `1 box`, so it counts boxes. `1 box 100% full` gives a fullness, so it's a length. A sum is in its last unit, so `1 drawer + 2 in` gives labels in inches, on any line. A step in part-full boxes on a line in feet gives labels such as "the first 4 part-full boxes", which don't say how full.
- Where a step counts boxes, the rest that follows the whole boxes moves in one piece, even if it's several small ones, as in `2 boxes + 2 boxes 40% full`.
- Breaking between a unit's drawers goes one level deep. With `unit wall: 3 towers`, `1 wall` breaks between towers, but is refused at every `1 drawer`.
- Two rooms, two cabinets of one room, two departments, two runs of one department, or two places in one run can't have the same name, whatever its case, the kind or number of spaces between its words, or any invisible characters.
- Reading stops at the survey's first mistake, and gives its line. A room is only known to have no cabinet at the next room line or at the end, so a mistake before then is given first. If a run with no room stands above the first room line, the mistake is that room line, since a department comes before it.
- A survey that's too large is refused even if some of its files are too long to move. That's checked after its last line, except that reading stops at a cabinet that takes it far over the limit of shelves.
- A room's last cabinets don't count toward the limit of shelves if they're just what it would lack without them: each of their shelves gets files and is as wide as the widest before it, and no files are left over.
- Departments and cabinets are taken in the survey's order, even where another order would lack less shelving. A shelf that's too narrow for the next files stays empty, and shelving that's left over stays empty at the end, and isn't shared out.
- Runs may share a shelf, and so may shared departments. Each run's room for growth comes straight after its files.
- A `from` line of length zero is accepted and gets no crate. A run with no files doesn't end a mixed crate, wherever it's sent, and a department with no files takes no cabinet.
- Files with no break that are too long for a crate or for every shelf of their room are all listed in the survey's order, and no plan is made.
- Lengths of files are printed exactly, with a fraction where a decimal won't do, as in 220 2/15 mm. Growth is rounded up to a millimeter, and spare room and positions on a shelf are rounded down. The total growth is rounded up once, so it can be less than the sum of the shelves' or the rooms' figures.
- `labels` says what's lacking on standard error, and `plan` says it on standard output.
