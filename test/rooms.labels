------------------------------------------------------------------------
CRATE 1 of 6
Files  Sales: Orders, 500 mm
From   Rack 1, the first 500 mm (500 mm)
To     room 214, cabinet A, shelf 1, at the left end
------------------------------------------------------------------------
CRATE 2 of 6
Files  Sales: Orders, 200 mm
From   Rack 1, from 500 mm to the end (200 mm)
To     room 214, cabinet A, shelf 1, after crate 1, 500 mm from the left
------------------------------------------------------------------------
CRATE 3 of 6
Files  Sales: Old orders, 400 mm
From   Rack 2 (400 mm)
To     room Basement, east, cabinet A, shelf 1, at the left end
------------------------------------------------------------------------
CRATE 4 of 6
Files  Legal (separate): Closed, 300 mm
From   Safe (300 mm)
To     room Basement, east, cabinet B, shelf 1, at the left end
------------------------------------------------------------------------
CRATE 5 of 6
Files  Accounts: Invoices, 300 mm
From   Desk, the first 300 mm (300 mm)
To     room 214, cabinet A, shelf 1, after crate 2, 770 mm from the left
------------------------------------------------------------------------
CRATE 6 of 6
Files  Accounts: Invoices, 300 mm
From   Desk, from 300 mm to the end (300 mm)
To     room 214, cabinet A, shelf 2, at the left end
------------------------------------------------------------------------
