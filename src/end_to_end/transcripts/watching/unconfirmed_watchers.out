    0  x = 1 [x@0] initial
    0  y = 2 [y@0] initial
    0  p waits for x [any value], y [any value]
    0  q waits for x [any value]
    1  p calculates until 7
    1  q = 2 [x@0] calculated
    7  p = 3 [x@0 y@0] calculated
   20  x = 3 [x@1] edited
   20  x = 4 [x@2] edited
   20  x waits for p [x@1], q [x@1]
   21  y = 5 [y@1] edited
   21  p calculates until 27
   21  q = 6 [x@1] calculated
   22  y = 6 [y@2] edited
   22  x waits for p [x@1]
   22  y waits for p [y@1]

Stopped after tick 24:
  x = 4 [x@2] up to date; waits for p [x@1]
  y = 6 [y@2] up to date; waits for p [y@1]
  p = 3 [x@0 y@0] out of date; calculating
  q = 6 [x@1] out of date
