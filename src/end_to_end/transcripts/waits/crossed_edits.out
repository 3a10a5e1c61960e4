    0  x = 5 [x@0] initial
    0  y = 2 [y@0] initial
    0  sum waits for x [any value], y [any value]
    0  gap waits for x [any value], y [any value]
    0  chart waits for sum [any value], gap [any value]
    1  sum waits for x [any value]
    1  gap waits for y [any value]
    5  sum = 7 [x@0 y@0] calculated
    5  gap = 3 [x@0 y@0] calculated
    6  chart = 21 [x@0 y@0] calculated
   20  x = 11 [x@1] edited
   20  y = 3 [y@1] edited
   21  gap = 9 [x@1 y@0] calculated
   21  sum = 8 [x@0 y@1] calculated
   22  chart waits for sum [x@1], gap [y@1]

Stopped after tick 23:
  x = 11 [x@1] up to date
  y = 3 [y@1] up to date
  sum = 8 [x@0 y@1] out of date
  gap = 9 [x@1 y@0] out of date
  chart = 21 [x@0 y@0] out of date; waits for sum [x@1], gap [y@1]
