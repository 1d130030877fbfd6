unit drawer: 26 in
crate: 800 mm
cabinet A: 2 x 900 mm

department Sales: shared
  run Orders: growth 10%
    from Front office: 1 drawer
    from Corridor rack: 2 ft, break every 4 in
