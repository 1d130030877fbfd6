crate: 500 mm
room 214:
  cabinet A: 2 x 1200 mm
  cabinet B: 1 x 900 mm
room Basement, east:
  cabinet A: 2 x 1000 mm
  cabinet B: 1 x 1000 mm
room Annex:
  cabinet A: 1 x 600 mm
department Sales: shared, to room 214
  run Orders: growth 10%, break every 100 mm
    from Rack 1: 700 mm
  run Old orders: growth 0%, break every 100 mm, to room basement, EAST
    from Rack 2: 400 mm
department Legal: separate
  run Closed: growth 0%, to room Basement, east
    from Safe: 300 mm
department Accounts: shared, to room 214
  run Invoices: growth 20%, break every 100 mm
    from Desk: 600 mm
