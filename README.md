# reshelve

reshelve plans the move of an office's paper files into a new building. You measure the files in
whatever is handy, such as drawers, boxes or feet, and list the new shelves. It then shares the files
out among numbered crates and shelves, in their order and with room to grow. It prints a label for
each crate, or tells you how much shelving is lacking if the files won't fit.

## A first move

You describe the move in a text file, which is called a survey. This one is examples/first.txt:

    unit drawer: 26 in
    crate: 800 mm
    cabinet A: 2 x 900 mm

    department Sales: shared
      run Orders: growth 10%
        from Front office: 1 drawer
        from Corridor rack: 2 ft, break every 4 in

It says that a drawer holds 26 inches of files, that a crate holds 800 mm, and that the new cabinet has
two shelves of 900 mm. Sales has one ordered run of files, which is expected to grow by 10%. The
drawer's files have to stay together, but the rack's may be split every 4 inches.

Build the program, and ask it what each shelf will hold:

    stet build -o tmp/reshelve
    tmp/reshelve plan examples/first.txt

It prints this table:

    Cabinet  Shelf   Width   Files  Growth   Spare  Crates  Holds
    A            1  900 mm  762 mm   77 mm   61 mm  1       Sales: Orders
    A            2  900 mm  508 mm   51 mm  341 mm  2       Sales: Orders

    1270 mm of files and 127 mm of growth take 2 crates and 2 shelves.
    The building has 2 shelves, 1800 mm in all.

Then ask for the crates' labels:

    tmp/reshelve labels examples/first.txt

Each label says where the crate's files are now, and where they go:

    ------------------------------------------------------------------------
    CRATE 1 of 2
    Files  Sales: Orders, 762 mm
    From   Front office (660.4 mm)
    then   Corridor rack, the first 4 in (101.6 mm)
    To     cabinet A, shelf 1, at the left end
    ------------------------------------------------------------------------
    CRATE 2 of 2
    Files  Sales: Orders, 508 mm
    From   Corridor rack, from 4 in to the end (508 mm)
    To     cabinet A, shelf 2, at the left end
    ------------------------------------------------------------------------

If the files don't fit, both commands say how many shelves to add and for which departments, and no
labels are printed. The exit code is 0 if they fit, 1 if they don't, 2 for a survey or a command line
that can't be read or is refused, and 3 if the output couldn't be written. To read the survey from
standard input, give `-` in place of its name.

The rest of this page is a reference. It covers [the survey](#the-survey), [rooms](#rooms) and
[mixed crates](#mixed-crates), and then [what's proved and what's only tested](#whats-proved-and-whats-tested).
NOTES.md has the finer rules.

## The survey

A survey has a line `keyword name: details` for each thing. examples/office.txt is a longer one.

| Line | What it gives |
|-|-|
| `unit NAME: LENGTH` | A unit for the lines below. For an irregular plural, write `unit shelf/shelves: 3 ft`. An accented letter is the same whether it's typed as one character or two. |
| `crate: LENGTH` | The length of files that a crate holds. To let runs share one, add `, mixed`. See [Mixed crates](#mixed-crates). |
| `room NAME:` | Starts a room of the new building, if you want to say where files go. See [Rooms](#rooms). |
| `cabinet NAME: WIDTHS` | A new cabinet's shelves. Cabinets and shelves are filled in the order given. |
| `department NAME: separate` | Starts a department that has its cabinets to itself. For any other, write `shared`. |
| `run NAME: growth N%` | Starts an ordered run of that department's files. |
| `from PLACE: LENGTH` | The run's next files, and where they are now. A run names each place once, even if it's empty. Other runs may name it too. |

A name can't have a colon in it. Indentation is ignored, and so is a line that begins with `#`.
But even a `#` line can't have these characters in it:
- a control character other than a tab, such as an escape, a form feed or a lone carriage return
- a line or paragraph separator (U+2028, U+2029)
- a mark that sets the direction of text (U+061C, U+200E, U+200F, U+202A to U+202E, U+2066 to U+2069)
- the private-use characters U+10FE80 to U+10FEFF

### Lengths

Lengths are in mm, cm, m, in, ft, yd or your own units: `1.2 m`, `2' 6 1/2"`, `12 linear feet`,
`1/3 drawer`, `3 half-full drawers`, `2 boxes + 1 box 80% full`. Two amounts need a `+` between them,
so `1 drawer 20 in` is refused, unless they're parts of one length, as in `2 ft 6 in` or `1 m 20 cm`.
A shelf's width is never a sum: it's one figure, or feet and inches. `3 full drawers` is `3 drawers`,
and `3 half full drawers` is `3 half-full drawers`. Both need a whole number first, since
`2 1/2 full drawers` could mean two things. A fraction's top can't be greater than its bottom, in a
length or anywhere else, since `351/2 in` is likely to be `35 1/2 in` that has lost its space.

### Shelves

Shelves have commas between them. Each is a width, or a count and a width: `600 mm`, `4 x 900 mm`,
`24 shelves of 900 mm` or `1 shelf of 600 mm`. A count is digits alone, so write 1,200 as `1200`.
Before `x` or `×` it's at most 20, since `900 x 300 mm` is a catalog's width and depth. For more,
write `shelves of`. A cabinet may total more than 20. A width in one of your own units has to follow
`shelves of` or `shelf of`, as in `5 shelves of 3 boxes`. So `3 shelves`, `4 drawers` and `2 x 3 boxes`
are refused.

### Breaks

A crate or a shelf may end between any two `from` lines. To allow breaks inside a line,
add `, break every STEP` to it or to its run, and to exempt a line, add `, no breaks`.
- A step **counts boxes** if it's just a whole number of one of your own units, with no fullness, and
  the line's length uses that unit. So `5 boxes 80% full, break every 1 box` breaks between the five
  boxes, and the same goes for drawers. The line has to be one amount of that unit, as `2 1/2 boxes`
  is, or a whole number of it and then a rest that's no longer than the files in one of them, as in
  `2 boxes + 1 box 80% full`. Any other is refused unless its length is zero, so give each part of
  `6 in + 2 boxes` its own line.
- Such a step is **refused on a line that has only other units of yours**, if the line is longer than
  one step. So in a run that breaks every `1 drawer`, give `2 wide-drawers` its own `break every`, or
  `no breaks`. The exception is a single amount, with no fullness, of a unit that's defined as just a
  whole number of the step's. With `unit tower: 4 drawers`, `1 tower` breaks between its drawers, but
  `1 tower 3/4 full` is refused. So is `1 stack` at every `1 box`, with `unit stack: 5 boxes 80% full`.
- Any other step is **a length of files**, counted from the start of the line's: `2 in`, `1/4 drawer`,
  `1 half-full box`, or `1 box` on a line in feet.

Labels give a break in its step's unit, or in millimeters where counting the line's boxes could lead
to another spot. That includes a step such as `1/4 drawer` on a line of wide drawers or of towers.

### Size

A survey is refused as too large if:
- it lists over 1,000,000 shelves in all, or
- its files are longer than 1,000,000 crates, or
- its files with their growth are longer than 1,000,000 shelves in all. Each room's are counted in its
  own widest shelf, and rounded up.

Adding just the cabinets that you're told are lacking never makes a survey too large, even if it then
lists over 1,000,000 shelves.

Measured by hand, 200,000 lines of files take about a second and 200 MB. Memory grows with the number
of lines, shelves and crates, and with the length of the names. A million crates on a million shelves
take about a second and 500 MB. With two million half-empty shelves added to a million others, it
takes up to 5 seconds and 1.4 GB.

### Slips that are taken as written

Check your survey, because the program gives no warning of these slips:
- **A wrong unit, or a lost space.** `900 m` is 900 meters even if you meant `900 mm`, and `11/16 in`
  isn't `1 1/16 in`.
- **A point between the thousands.** `1.200 mm` is 1.2 mm, and not 1200.
- **A shelf's depth and width.** `12 x 36 in` is 12 shelves of 36 inches, and not one that's 12 deep.
- **A fullness in a shelf's width.** `3 x 900 mm half full` is three empty shelves of 450 mm, and not a
  cabinet that's in use. Labels will say "at the left end", where other files may stand.
- **Names that only look alike.** `A-1` with a plain hyphen and with a no-break hyphen are two
  cabinets, and so are a Latin and a Cyrillic `A`. Their labels look the same, so movers could put a
  separate department with another. A name that's only an invisible character prints as nothing.
- **A run that's written under a room.** A room or a cabinet line doesn't end the department or the run
  above it. So a run below `room Vault:` still goes to its department's room, unless it says
  `to room Vault`.
- **One place in two runs.** Each run's part of `Rack` is measured from its own start, so both can get
  a label for "Rack, the first 2 ft". Only the run's name tells them apart.

## Rooms

Without rooms, a department lands wherever the one before it ended. To say where files go, put the
cabinets in rooms, and end a department's or a run's line with `, to room NAME`. examples/rooms.txt
is a longer survey of this kind.

    crate: 800 mm
    room 214:
      cabinet A: 2 x 1200 mm
    room Basement, east:
      cabinet A: 2 x 1000 mm

    department Sales: shared, to room 214
      run Orders: growth 10%
        from Rack 1: 400 mm
      run Closed: growth 0%, break every 100 mm, to room Basement, east
        from Rack 2: 700 mm

- A room has the cabinet lines below it, up to the next room line, and needs at least one. Cabinets
  in different rooms may have the same name.
- A room's line has nothing after its colon, and no two rooms have the same name. The first room
  comes before any cabinet or department.
- `to room` comes last, since the name is the rest of the line, commas included. It names a room
  that's given above, in any case or spacing.
- A run's own room overrides its department's. If there are rooms, every run needs one, even an empty run.

Each room is shelved as if its cabinets and the runs sent to it were the whole survey. So files never
spill into another room, and a separate department has its cabinets to itself in every room. Crates are
numbered through the whole move in the survey's order of files, as the packers meet them, so a
shelf's crates may be `1-2, 5`.

`plan` gives each room's table and totals, and then the totals for the whole move. `labels` prints in
crate order, and "after crate 2" is the crate whose files are next to the left on that shelf. A label
names its room, as this line does for the first crate of the survey above:

    To     room 214, cabinet A, shelf 1, at the left end

Each room that lacks shelving gets its own report, in shelves as wide as its own widest. Add them as
new cabinets after that room's last. No labels are printed until every room fits.

## Mixed crates

A crate normally holds one run's files, so many short runs take many crates. To let a department's
runs share them, end the crate line with `, mixed`, in any case. Nothing else may follow a comma there.

    crate: 800 mm, mixed
    cabinet A: 900 mm

    department Design: shared
      run Bridge: growth 50%
        from Desk 1: 200 mm
      run Depot: growth 0%
        from Desk 3: 100 mm

One department's files that are neighbors on a shelf then travel together, whatever their runs. Along
each shelf from the left, lacking shelves included, a new crate begins only where the department
changes, or where the files up to the next permitted break wouldn't fit in the open crate. Growth
takes no room in a crate, and a crate may be exactly full.

With rooms, a new crate also begins where the survey has files for another room between two neighbors,
so that the crates in number order still hold all of the files in order. To avoid those extra crates,
list a department's runs room by room.

Mixing changes only the crates. Every file gets the same shelf and spot as without it, and the same
shelving is lacking. `plan` counts the mixed crates. On a label, each run has its own lines and its
own position, since its room for growth still comes straight after it. The survey above gets this label:

    ------------------------------------------------------------------------
    CRATE 1 of 1
    Files  Design: Bridge, 200 mm
    From   Desk 1 (200 mm)
    To     cabinet A, shelf 1, at the left end
    Files  Design: Depot, 100 mm
    From   Desk 3 (100 mm)
    To     cabinet A, shelf 1, after the files above, 300 mm from the left
    ------------------------------------------------------------------------

## What's proved, and what's tested

In short, the planning is proved, while reading the survey and printing the results are only tested.

The proofs hold for every survey that the program accepts, as it has read it, and stop before a figure
is rounded or put into words. So a line that's misread, a label that's badly worded, or
[a slip in the survey](#slips-that-are-taken-as-written) can still overfill a crate or a shelf.

### What's proved

A survey with no rooms counts as one room here. The top of src/rules.stet says where each claim is.

**The files keep their order, and none is lost.**
- Each room gets just the files that were sent to it, once each and in their surveyed order, on its own
  shelves or those that it lacks. Their lengths add up to exactly the surveyed total.
- The crates are numbered from 1 with no number left out. In number order, they hold all of the files
  once, in the survey's order.
- Files are only split between lines, or at multiples of a line's step.
- Multiplying a unit by an amount never rounds. Nothing else about reading the survey is proved.

**Nothing is overfilled.**
- No crate is overfilled. Nor is any shelf after the expected growth, including those that are lacking.
- On a shelf, a run begins exactly where the files before it will end once they've grown, its own files
  follow one another with no gap, and nothing overhangs. A label's position is rounded down, so it can
  be up to a millimeter short.

**Files that should be apart stay apart.**
- A separate department never shares one of a room's cabinets, or a lacking shelf.
- A crate never holds two departments' files, or files for two rooms or two shelves. Without `mixed`,
  it holds one run's.

**Files that can fit do fit.**
- Planning comes to an end, and only refuses a survey if some files with no break in them are too long
  for a crate, or with their growth for every shelf of their room.
- No shelf is left behind or passed over while the next files could go on it.
- Both commands find that the files fit if every room's files can be crated and shelved in order within
  these rules, with no added shelf. If they can't, neither does, and no labels are made.

**The shelves that are said to be lacking are needed, and are enough.**
- No choice of permitted breaks needs fewer added shelves, if those are as wide as the room's widest
  and go in new cabinets after its last. Reordering the files or the cabinets, or adding shelves to an
  earlier cabinet, may need fewer.
- The listed cabinets add up to the number of shelves. If you add them in that order after the room's
  last and plan again, everything in that room fits. The shelves may be wider, but not narrower, and
  one cabinet's shelves may be split among several cabinets.

**Mixing moves no file.**
- Every file gets the same shelf and the same spot with it as without it.
- It doesn't change whether a survey gets a plan, or the number and width of the shelves that each
  room lacks.

### What's only tested

Most of these tests generate surveys, follow them from their text to what's printed, and compare that
with a separate model. The last column names the .tests files in src/.

| What isn't proved | How it's tested | Where |
|-|-|-|
| The survey is read correctly, with the sizes of its units, and the labels, table, totals and reports are printed correctly. | Each figure and its rounding is compared with the model. Some offices are in whole millimeters, and others mix metric units, feet and inches, fractions and partly full drawers. | labels, shelf_list, shortage |
| A count of shelves or boxes is never taken for a width, no fraction is more than one, and a unit's accents can be spelled either way. | Generated lines are read, and so is a unit with each possible letter. | cabinets, measures |
| A step that counts boxes never splits one, the right lines are refused, and labels count the boxes that are there. | Generated rows of boxes, drawers, towers and stacks get a step in each of those. | steps |
| No name is used twice. Movers go by the names, and so do the proofs for departments and runs, so keeping those apart relies on this. | Names are repeated in other cases, and with every kind of space. | names |
| Each run goes to the room that it names, and the rooms' names, totals, order of labels and "after crate" are printed correctly. | Reading has fixed examples. What a move prints is compared with what each room prints alone, and it's planned again with each room's cabinets added, and with one shelf less. | room_reader, rooms |
| Each crate is filled as far as it can be, and the right files are listed as too long, by the right amount. | Generated offices are compared with the model. | labels, planner, shortage |
| The printed shortage is the proved one. | Small offices are compared with an exhaustive search, and planned again with the printed cabinets added. | shortage |
| `mixed` is read, runs then do share their crates, and each has its lines on the label. | A model fills the crates one break at a time. Each millimeter's spot, the table and the cabinets to add are compared with and without `mixed`. | mixing, labels |
| The right surveys are too large, and adding the lacking shelves never makes one so. | Generated rooms are tried, and so is each limit exactly. The added shelves have just the listed width. | size_limits |
| The output streams, the exit code and the messages for mistakes are right. | These have fixed examples only. | main, survey_file |
| The program doesn't crash. | Damaged surveys are tried. Overflow and indexes that aren't proved are checked as it runs. | main |

The scripts in test/ run the built program on 200,000 drawers in one room or in 1,000, on 200,000 short
runs in mixed crates, and at the limits of size. To check everything, run `stet prove --thorough` and
then `stet test --thorough --scripts`.
