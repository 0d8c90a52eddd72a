Board 1
  scanned 3060:   66 of waste, cut at 66
  scanned 3060:  400 of support, cut at 470
  scanned 3770: 2400 of seat rail, cut at 2874
  scanned 4000: one support put back
  scanned 4800:  900 of back slat, cut at 3778
  scanned 4800:  184 of waste, cut at 3966
  scanned 4800:  400 of support, cut at 4370
  scanned 4800:  400 of support, cut at 4774
  scanned 4800:   22 of waste
Board 2
  scanned 3020:   21 of waste, cut at 21
  scanned 3020:  900 of back slat, cut at 925
  scanned 4220:  400 of support, cut at 1329
  scanned 4630:  300 of waste, cut at 1633
  scanned 4930:  300 of waste, cut at 1937
  scanned 5000:  165 of waste, cut at 2106
  scanned 5000:  400 of support, cut at 2510
  scanned 5000: 2400 of seat rail, cut at 4914
  scanned 5000:   82 of waste
seat rail: 0 still to cut
back slat: 0 still to cut
support: 0 still to cut
