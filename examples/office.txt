# What our drawers and boxes hold, measured inside from front to back
unit drawer: 26 in
unit box: 15 in

# The new building, in the order that it's filled
crate: 800 mm
cabinet A: 3 x 900 mm
cabinet B: 2 x 1.2 m, 2 x 800 mm

# The files, in filing order
department Legal: separate
  run Contracts: growth 20%, break every 2 in
    from Room 12, drawer 1: 1 drawer
    from Room 12, drawer 2: 1 drawer half full
  run Deeds: growth 0%
    from Safe: 1 ft 4 1/2 in

department Sales: shared
  run Orders: growth 10%
    from Basement: 3 boxes, break every 1 box
    from Corridor rack: 3 linear feet, break every 1 ft

department Post room: shared
  run Receipts: growth 5%
    from Counter: 1/3 drawer
