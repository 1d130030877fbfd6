# Notes

## Open questions about the spec
- **Which points are permitted breaks?** The spec doesn't say. A break is allowed between two lines of the survey, and inside a line only where the surveyor says so, with `break every 2 in`.
- **What does spreading room for growth mean?** Here, every shelf keeps free the growth of the files that stand on it. Shelving that's left over after that stays empty at the end, and isn't shared out.
- **May departments or cabinets be reordered to make things fit?** No. Both are taken in the survey's order, so another order could lack less shelving.
- **How long is a drawer or a box?** They vary, so the survey has to say. There's no default.

## Rules that must always hold
1. My files stay in their order, from the old shelf through the crates to the new shelves.
2. Nothing is lost or gained: the crates hold exactly the length that I surveyed, whatever its units.
3. No crate is overfilled.
4. No shelf is overfilled, even after its files have grown as expected.
5. My files are only split where I allowed it.
6. A department that's marked separate never shares a cabinet with another.
7. If I'm told that shelving is lacking, it really is, and adding that much is enough.
