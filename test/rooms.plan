Room 214
Cabinet  Shelf    Width    Files  Growth   Spare  Crates  Holds
A            1  1200 mm  1000 mm  130 mm   70 mm  1-2, 5  Sales: Orders; Accounts: Invoices
A            2  1200 mm   300 mm   60 mm  840 mm  6       Accounts: Invoices
B            1   900 mm     0 mm    0 mm  900 mm  none

1300 mm of files and 190 mm of growth take 4 crates and 2 shelves.
The room has 3 shelves, 3300 mm in all.

Room Basement, east
Cabinet  Shelf    Width   Files  Growth    Spare  Crates  Holds
A            1  1000 mm  400 mm    0 mm   600 mm  3       Sales: Old orders
A            2  1000 mm    0 mm    0 mm  1000 mm  none
B            1  1000 mm  300 mm    0 mm   700 mm  4       Legal: Closed

700 mm of files and 0 mm of growth take 2 crates and 2 shelves.
The room has 3 shelves, 3000 mm in all.

Room Annex
Cabinet  Shelf   Width  Files  Growth   Spare  Crates  Holds
A            1  600 mm   0 mm    0 mm  600 mm  none

0 mm of files and 0 mm of growth take 0 crates and 0 shelves.
The room has 1 shelf, 600 mm in all.

Whole move
2000 mm of files and 190 mm of growth take 6 crates and 4 shelves.
The building has 7 shelves, 6900 mm in all.
