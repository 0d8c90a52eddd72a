Board 1
  scanned 3050:   56 of waste, cut at 56
  scanned 3050:  400 of support, cut at 460
  scanned 3860: 2400 of seat rail, cut at 2864
  scanned 4800:  900 of back slat, cut at 3768
  scanned 4800:  184 of waste, cut at 3956
  scanned 4800:  400 of support, cut at 4360
  scanned 4800:  400 of support, cut at 4764
  scanned 4800:   32 of waste
Board 2
  scanned 3400:  900 of back slat, cut at 900
  scanned 4160:  400 of support, cut at 1304
  scanned 4200: 2400 of seat rail, cut at 3708
  scanned 4200:  488 of waste
seat rail: 0 still to cut
back slat: 0 still to cut
support: 0 still to cut
