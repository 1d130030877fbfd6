Cabinet  Shelf    Width         Files  Growth   Spare  Crates  Holds
A            1   900 mm      711.2 mm  143 mm   46 mm  1       Legal: Contracts
A            2   900 mm      698.5 mm   56 mm  145 mm  2-3     Legal: Contracts; Legal: Deeds
A            3   900 mm          0 mm    0 mm  900 mm  none
B            1  1200 mm        762 mm   77 mm  361 mm  4       Sales: Orders
B            2  1200 mm      990.6 mm  100 mm  110 mm  5-6     Sales: Orders
B            3   800 mm  524 14/15 mm   42 mm  233 mm  7-8     Sales: Orders; Post room: Receipts
B            4   800 mm          0 mm    0 mm  800 mm  none

3687 7/30 mm of files and 415 mm of growth take 8 crates and 5 shelves.
The building has 7 shelves, 6700 mm in all.
