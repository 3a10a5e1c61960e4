    0  x = 1 [x@0] initial
    0  a waits for x [any value]
    0  chart waits for a [any value]
   20  a = 2 [x@0] calculated
   40  chart = 20 [x@0] calculated
   50  x = 2 [x@1] edited
   70  a = 3 [x@1] calculated
   90  chart = 30 [x@1] calculated
  100  a moves to laptop
  110  x = 3 [x@2] edited
  110  a = 4 [x@2] calculated
  110  chart = 40 [x@2] calculated

Nothing more happens after tick 110:
  x = 3 [x@2] up to date
  a = 4 [x@2] up to date
  chart = 40 [x@2] up to date
