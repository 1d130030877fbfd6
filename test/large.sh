#!/bin/sh
# Moves an archive of 200,000 drawers, 110 km of files, through both commands.
set -eu
. "$(dirname "$0")/helpers.sh"

# Writes a survey with this many cabinets of six shelves.
survey() {
  awk -v cabinets="$1" 'BEGIN {
    print "unit drawer: 26 in"
    print "crate: 600 mm"
    for (i = 0; i < cabinets; i++) print "cabinet C" i ": 4 x 900 mm, 2 x 1.2 m"
    for (i = 0; i < 200000; i++) {
      if (i % 1000 == 0) print "department D" i ": " (i % 3000 == 0 ? "separate" : "shared")
      if (i % 100 == 0) print "run R" i ": growth 15%, break every 0.001 in"
      print "from Drawer " i ": 1 drawer" (i % 2 == 0 ? "" : " 2/3 full")
    }
  }'
}

# 100,000 times 1 2/3 drawers of 660.4 mm
total='110066666 2/3 mm of files'

survey 25000 > roomy.txt
"$PROGRAM" plan roomy.txt > plan
grep -q "^$total" plan
"$PROGRAM" labels roomy.txt > labels
crates=$(grep -c '^CRATE ' labels)
grep -q "^CRATE $crates of $crates\$" labels
tail -n 4 labels | grep -q 'Drawer 199999'

survey 100 > tight.txt
expect_exit 1 "$PROGRAM" plan tight.txt
grep -q "^$total" out
grep -q 'of shelving is lacking' out

# One run of 200,000 places, which breaks between drawers. Each drawer takes a crate and a shelf.
awk 'BEGIN {
  print "unit drawer: 26 in\ncrate: 600 mm\ncabinet A: 600 mm"
  print "department D: shared\nrun R: growth 0%, break every 1 drawer"
  for (i = 0; i < 200000; i++) print "from Place " i ": 2 drawers 2/3 full"
}' > places.txt
expect_exit 1 "$PROGRAM" labels places.txt
expect_text err 'as 399,999 shelves of 600 mm'

echo 'cabinet B: 399999 shelves of 600 mm' >> places.txt
"$PROGRAM" labels places.txt > labels
grep -q '^CRATE 400000 of 400000$' labels
tail -n 4 labels | grep -q 'Place 199999, from 1 part-full drawer to the end'

# The first archive again, with each of its 2,000 runs sent to one of 1,000 rooms. The argument is
# the number of cabinets in a room.
spread() {
  survey $(($1 * 1000)) | awk -v cabinets="$1" '
    /^cabinet/ && seen++ % cabinets == 0 { print "room " rooms++ ", east:" }
    /^run/ { $0 = $0 ", to room " runs++ * 7 % 1000 ", east" }
    { print }'
}

spread 30 > spread.txt
"$PROGRAM" plan spread.txt > plan
test "$(grep -c '^Room ' plan)" = 1000
tail -n 2 plan | grep -q "^$total"
"$PROGRAM" labels spread.txt > labels
crates=$(grep -c '^CRATE ' labels)
tail -n 2 plan | tr -d , | grep -q "take $crates crates"

# The crates are numbered in the order of their drawers, and each goes to its run's room.
awk '
  /^CRATE/ && $2 != ++crate { exit 1 }
  /^(From|then)/ { if ($3 + 0 != drawer && $3 + 0 != drawer + 1) exit 1; drawer = $3 + 0 }
  /^To/ && $3 + 0 != int(drawer / 100) * 7 % 1000 { exit 1 }
  END { if (drawer != 199999) exit 1 }' labels

spread 1 > spread.txt
expect_exit 1 "$PROGRAM" labels spread.txt
test ! -s out
test "$(grep -c "^The files don't fit in room " err)" = 1000

# 200,000 projects of 40 to 200 mm, each a run of its own. Their mixed crates are counted here
# too: a project has no break inside it, so a shelf or a crate ends where the next wouldn't fit.
awk 'BEGIN {
  print "crate: 800 mm, mixed\ncabinet A: 30000 shelves of 1.2 m" > "mixed.txt"
  for (i = 0; i < 200000; i++) {
    size = 40 + i * 37 % 161
    if (i % 1000 == 0) print "department D" i ": shared" > "mixed.txt"
    print "run R" i ": growth 25%\nfrom Desk " i ": " size " mm" > "mixed.txt"
    if (on_shelf + size * 1.25 > 1200) on_shelf = 0
    if (on_shelf == 0 || i % 1000 == 0 || in_crate + size > 800) { crates++; in_crate = 0 }
    on_shelf += size * 1.25
    in_crate += size
  }
  print crates
}' > expected
crates=$(cat expected)
"$PROGRAM" plan mixed.txt > plan
tail -n 2 plan | tr -d , | grep -q "take $crates crates"
"$PROGRAM" labels mixed.txt > labels
test "$(grep -c '^CRATE ' labels)" = "$crates"

# Without mixing, each project has a crate, and goes to the same spot.
sed '1s/, mixed//' mixed.txt | "$PROGRAM" labels - > unmixed
test "$(grep -c '^CRATE ' unmixed)" = 200000
spots() { grep -v -e '^CRATE ' -e '^---' "$1" | sed 's/ after [^,]*,//'; }
spots labels > mixed.spots
spots unmixed | cmp - mixed.spots
