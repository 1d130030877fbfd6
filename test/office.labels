------------------------------------------------------------------------
CRATE 1 of 8
Files  Legal (separate): Contracts, 711.2 mm
From   Room 12, drawer 1 (660.4 mm)
then   Room 12, drawer 2, the first 2 in (50.8 mm)
To     cabinet A, shelf 1, at the left end
------------------------------------------------------------------------
CRATE 2 of 8
Files  Legal (separate): Contracts, 279.4 mm
From   Room 12, drawer 2, from 2 in to the end (279.4 mm)
To     cabinet A, shelf 2, at the left end
------------------------------------------------------------------------
CRATE 3 of 8
Files  Legal (separate): Deeds, 419.1 mm
From   Safe (419.1 mm)
To     cabinet A, shelf 2, after crate 2, 335 mm from the left
------------------------------------------------------------------------
CRATE 4 of 8
Files  Sales: Orders, 762 mm
From   Basement, the first 2 boxes (762 mm)
To     cabinet B, shelf 1, at the left end
------------------------------------------------------------------------
CRATE 5 of 8
Files  Sales: Orders, 685.8 mm
From   Basement, from 2 boxes to the end (381 mm)
then   Corridor rack, the first 1 ft (304.8 mm)
To     cabinet B, shelf 2, at the left end
------------------------------------------------------------------------
CRATE 6 of 8
Files  Sales: Orders, 304.8 mm
From   Corridor rack, from 1 ft to 2 ft (304.8 mm)
To     cabinet B, shelf 2, after crate 5, 685 mm from the left
------------------------------------------------------------------------
CRATE 7 of 8
Files  Sales: Orders, 304.8 mm
From   Corridor rack, from 2 ft to the end (304.8 mm)
To     cabinet B, shelf 3, at the left end
------------------------------------------------------------------------
CRATE 8 of 8
Files  Post room: Receipts, 220 2/15 mm
From   Counter (220 2/15 mm)
To     cabinet B, shelf 3, after crate 7, 335 mm from the left
------------------------------------------------------------------------
