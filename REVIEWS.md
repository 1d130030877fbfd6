# Reviews

## 2027-01-07: independent review
Read the spec, the code and every claim, went through the guards, and ran the built program on odd
surveys, the largest lengths and growth, 200,000 drawers, a full disk and closed output. No fault
was found in the planner or the shortage. These were in reading the survey and wording the labels,
and all are fixed:

1. `cabinet A: 4 x 900 mm + 600 mm`, or widths with a lost comma, made shelves as wide as their sum.
2. Labels for `5 boxes 80% full, break every 1 box` counted full boxes, so movers overfilled a crate.
3. `2 ft 6 in half full` came to 27 in, and not 15 in.
4. Two cabinets could both be called `A 1`, with different kinds of space.
5. `unit BOX` had the plural `BOXs`, so `3 BOXES` was refused.

### Put to the owner, and since decided
The table shows the program as it was reviewed. The owner chose the alternative for the first four
rows, and to accept `1 full drawer` and `1 half full drawer`. The rest stays as it is. README.md and
NOTES.md give today's rules.

| Input | What happens | The alternative |
|-|-|-|
| `5 boxes 80% full, break every 1 box` | It's split inside the third box. | Break between boxes, or refuse the line. |
| `cabinet A: 900 x 300 mm`, meant as width and depth | 900 shelves of 300 mm, and everything fits. | Limit a cabinet's shelves. |
| `1 drawer 20 in` | 46 in, with a drawer of 26 in. | Require a `+`. |
| The same `from` line twice | It's counted twice, and one crate can say "X, from 2 ft to the end, then X, the first 1 ft". | Refuse a place that's repeated in a run. |
| A separate department of 1 in, then 2 m of others, for cabinets of 4 and 1 shelves of 900 mm | Two shelves are lacking while three stay empty. With the cabinets swapped, it fits. | Let the program reorder cabinets. |
| 3010 mm of files for one shelf of 3 m | 3000 mm is lacking, for 10 mm of files. | Let the survey name a width to buy. |
| Files that are too long for a crate or for every shelf | They're listed, with no figure for what else is lacking. | Plan the rest without them. |
| A run that ends at 100.9 mm | The next label says 100 mm from the left. | Round up, which could overhang the shelf. |
| `1 full drawer`, `1 half full drawer`, `660.4000000000001 mm`, or a name with a right-to-left mark | It's refused, with its line. | Accept them. |
| `unit boxes: 15 in` | Labels say "2 boxeses", unless it's written `unit box`. | Guess the singular. |

## 2027-01-07: second independent review, after rooms and mixed crates
Read the spec, the code and the claims, and ran the built program on:
- 5,000 random moves with rooms, mixed crates, separate departments and part-full boxes. Their tables,
  lacking shelves, and labels' crates, lengths and positions all matched a separate exact model.
- Nearly 10,000 damaged surveys, about 100 odd lengths, widths and steps, and the largest length and
  growth. Nothing panicked.
- A byte-order mark, CR LF, a link, a pipe, a full disk, and a survey given twice or cut short.
- 200,000 drawers, runs or departments, 100,000 rooms, and one line of 1,000 km. None took over 2 s.

No fault was found in the planner, the rooms or mixing. Two bugs were, and both have since been fixed.

### 1. `cabinet A: 3 shelves` is one shelf, three times as wide
The unit is README.md's own example.

    unit shelf/shelves: 3 ft
    crate: 1 m
    cabinet A: 3 shelves
    department Sales: shared
    run Orders: growth 0%, break every 600 mm
    from Rack: 2400 mm

**Right answer:** a refusal of line 3, or what `3 shelves of 3 ft` gives: exit 1, with one shelf of
914.4 mm lacking. Nobody who writes "3 shelves" means one shelf, and no shelf may be overfilled (rules
4 and 7).

**What it did:** exit 0 with no warning. All four labels say "cabinet A, shelf 1", the last at
"1800 mm from the left" of a shelf that's 914.4 mm wide. Only `plan` shows the one shelf of 2743.2 mm.
`cabinet A: 4 drawers` likewise makes one shelf of 2641.6 mm. A test in src/survey_file.tests expects
this reading, but no ticket asked for it, and neither README.md nor NOTES.md mentions it.

### 2. A label counts drawers of a kind that isn't there

    unit drawer: 26 in
    unit wide-drawer: 36 in
    crate: 800 mm
    cabinet A: 4 x 900 mm
    department Sales: shared
    run Orders: growth 0%, break every 1 drawer
    from Hall: 2 wide-drawers

**Right answer:** "Hall, the first 660.4 mm", and so on. README.md says that labels give a break "in
millimeters where counting the line's boxes could lead to another spot".

**What it did:** exit 0, with three labels for the Hall's two drawers:

    From   Hall, the first 1 drawer (660.4 mm)
    From   Hall, from 1 drawer to 2 drawers (660.4 mm)
    From   Hall, from 2 drawers to the end (508 mm)

Movers who count the drawers get 914.4 mm for each of the first two crates, too much for the crate and
for its shelf, and nothing for the third. Only the figure in parentheses is right. `6 small-boxes` in
a run that breaks every `1 box` goes the same way.

### Put to the owner, and since decided
The table shows the program as it was reviewed. The first row's line is now refused, and the rest
stays as it is.

| Input | What happens | The alternative |
|-|-|-|
| A run with `break every 1 drawer`, and a line of `4 boxes` or `2 wide-drawers` | The step is a length there, as README.md says, so a box or a drawer is split with no warning. Rule 5 reads as if none could be. | Refuse the line, or break between the ones that it has. |
| `cabinet A: 900 m`, a slip for `900 mm` | One shelf of 900 m, so everything fits. | Refuse a shelf or a crate above some length. |
| `cabinet A: 12 x 36 in`, meant as depth and width | 12 shelves, since that's under the limit of 20. | Require `shelves of` for every count. |
| Two runs that each have `from Rack: 3 ft` and break every foot | Each run gets a label for "Rack, the first 2 ft". Only the run's name says where to measure from. | Say "of this run's files" where a place is shared. |
| With `mixed`, Orders and Quotes of 100 mm for one shelf, and Closed between them for another room | Orders and Quotes take two crates. | Let them share one, and give up rule 9's order between rooms. |
| `break every 1 half-full box` on a line of `5 ft` | The label says "the first 4 part-full boxes (762 mm)", and not how full. | Give it in millimeters. |
| A `#` line with a right-to-left mark or a form feed in it | It's refused, with its line, though README.md says that such a line is ignored. | Ignore it. |

## 2027-01-07: third independent review, where the second didn't look
The code hadn't changed since, so the second review's two bugs were still open. This one tried:
- About 24,000 random lines of boxes, drawers, sums and steps, with movers who follow each label's
  words by counting the real boxes. The only fault was the second review's bug 2.
- 4,000 random moves with rooms and odd widths. Each shortage report's figures were compared with the
  table, and its cabinets were pasted into the survey as printed. Everything then fitted.
- Units made of other units, units in other alphabets, names that look alike, line separators inside
  comments, and the gaps that NOTES.md names.
- Wrong arguments, closed streams, a slow pipe, a limit on file size, UTF-16, and its own output as input.
- 200,000 units, 200,000 runs in one crate, 50,000 rooms that all lack shelving, a million shelves, and
  a sum of 40,000 amounts. None took over 2 s, and nothing panicked.

Two more bugs were found, and both have since been fixed. The owner chose to refuse the first one's line.

### 1. A label miscounts part-full boxes that are inside another unit

    unit box: 15 in
    unit stack: 5 boxes 80% full
    crate: 800 mm
    cabinet A: 3 x 900 mm
    department Sales: shared
    run Orders: growth 0%, break every 1 box
    from Cellar: 1 stack

**Right answer:** the three crates that `from Cellar: 5 boxes 80% full` gives, or at least "Cellar, the
first 762 mm". README.md says that labels give a break "in millimeters where counting the line's boxes
could lead to another spot".

**What it did:** exit 0, with two labels:

    From   Cellar, the first 2 boxes (762 mm)
    From   Cellar, from 2 boxes to the end (762 mm)

The first two boxes hold 609.6 mm. Movers who count them are left with 914.4 mm for an 800 mm crate and
a 900 mm shelf, and those who measure split the third box. `1 cabinet 3/4 full`, with `unit cabinet: 4
drawers` and `break every 1 drawer`, goes the same way. This is close to the second review's bug 2, but
here the boxes are of the step's own kind, so check both after a fix.

### 2. A unit with a separate accent can be defined, but not used as it was written
This one is minor, since it's a refusal. `ó` is here `o` and then U+0301, as in some pasted text.

    printf 'unit cajo\314\201n/cajones: 26 in\ncrate: 800 mm\ncabinet A: 900 mm
    department Sales: shared\nrun Orders: growth 0%%\nfrom Hall: 1 cajo\314\201n\n' | tmp/main labels -

**Right answer:** one crate of 660.4 mm. Line 1 was accepted, and line 6 spells the unit with the same
bytes. That's what it gives if line 6 has `ó` as one character.

**What it did:** exit 2, with "line 6: 'cajo' isn't a unit yet: define it above".

### Put to the owner, and since decided
The table shows the program as it was reviewed. The second row's fractions are now refused, and the
rest stays as it is.

| Input | What happens | The alternative |
|-|-|-|
| `2 boxes + 2 boxes 40% full`, of 15 in, with `break every 1 box`, a crate of 1 m, and shelves of 950 and 200 mm | The last two boxes move in one piece, as NOTES.md says, so a 950 mm shelf is said to be lacking. With a break between them, everything fits. The ticket put breaks between "the boxes that are there". | Break between those too, or ask for a line of their own. |
| `cabinet A: 351/2 in` or `11/2 drawers`, which have lost the space in `35 1/2` and `1 1/2` | A shelf of 4457.7 mm, so 3 m of files fit on it. The drawers are 5 1/2. | Refuse a fraction that's more than one. |
| `from Hall: 1.200 mm`, with a point between the thousands | 1.2 mm of files, so 1200 mm are sent to a 900 mm shelf with no warning. `1,200 mm` is refused. | Refuse millimeters with exactly three decimals. |
| A run that's written under `room Vault:` and its cabinets, after a department that goes to room 214 | It goes to room 214 with no warning, since a room line doesn't end the department, as NOTES.md says. | Require a department line or `to room` after a room line. |
| Cabinets `A-1` and `A‑1`, with a no-break hyphen, or a Latin and a Cyrillic `A` | They're two cabinets whose labels look the same, so movers can put a separate department with another. A name that's only a zero-width space is accepted too, and prints as nothing. | Compare all dashes as one, and refuse a name with nothing visible. |
| `cabinet A: 3 x 900 mm half full`, for a cabinet that's in use | Three empty shelves of 450 mm, and labels that say "at the left end", where other files may stand. | Refuse a fullness in a width. |
