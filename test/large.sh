#!/bin/sh
# Moves an archive of 200,000 drawers, 110 km of files, through both commands.
set -eu

# Writes a survey with this many cabinets of six shelves.
survey() {
  awk -v cabinets="$1" 'BEGIN {
    print "unit drawer: 26 in"
    print "crate: 600 mm"
    for (i = 0; i < cabinets; i++) print "cabinet C" i ": 4 x 900 mm, 2 x 1.2 m"
    for (i = 0; i < 200000; i++) {
      if (i % 1000 == 0) print "department D" i ": " (i % 3000 == 0 ? "separate" : "shared")
      if (i % 100 == 0) print "run R" i ": growth 15%, break every 0.001 in"
      print "from Drawer " i ": 1 drawer" (i % 2 == 0 ? "" : " 2/3 full")
    }
  }'
}

# 100,000 times 1 2/3 drawers of 660.4 mm
total='110066666 2/3 mm of files'

survey 25000 > roomy.txt
"$PROGRAM" plan roomy.txt > plan
grep -q "^$total" plan
"$PROGRAM" labels roomy.txt > labels
crates=$(grep -c '^CRATE ' labels)
grep -q "^CRATE $crates of $crates\$" labels
tail -n 4 labels | grep -q 'Drawer 199999'

survey 100 > tight.txt
code=0
"$PROGRAM" plan tight.txt > plan || code=$?
test "$code" = 1
grep -q "^$total" plan
grep -q 'of shelving is lacking' plan

# One run of 200,000 places, which breaks between drawers. Each drawer takes a crate and a shelf.
awk 'BEGIN {
  print "unit drawer: 26 in\ncrate: 600 mm\ncabinet A: 600 mm"
  print "department D: shared\nrun R: growth 0%, break every 1 drawer"
  for (i = 0; i < 200000; i++) print "from Room " i ": 2 drawers 2/3 full"
}' > rooms.txt
code=0
"$PROGRAM" labels rooms.txt 2> lacking || code=$?
test "$code" = 1
grep -q 'as 399,999 shelves of 600 mm' lacking

echo 'cabinet B: 399999 shelves of 600 mm' >> rooms.txt
"$PROGRAM" labels rooms.txt > labels
grep -q '^CRATE 400000 of 400000$' labels
tail -n 4 labels | grep -q 'Room 199999, from 1 part-full drawer to the end'
