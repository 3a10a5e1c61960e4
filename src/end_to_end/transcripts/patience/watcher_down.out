    0  x = 1 [x@0] initial
    0  p waits for x [any value]
    0  q waits for x [any value]
    1  p = 2 [x@0] calculated
    1  q = 3 [x@0] calculated
    5  worker p crashes
    6  x = 2 [x@1] edited
    7  x = 3 [x@2] edited
    7  x -> p: 2 [x@1], lost
    7  q = 4 [x@1] calculated
    7  x waits for p [x@1], q [x@1]
    8  x waits for p [x@1]
   12  x = 4 [x@3] edited
   17  x releases [x@3] without p
   18  x -> p: 4 [x@3], lost
   18  q = 6 [x@3] calculated
   20  x = 5 [x@4] edited
   20  x waits for p [x@3]
   24  worker p restarts
   24  p = 2 [x@0] restored
   26  p = 5 [x@3] calculated
   27  x releases [x@4]
   28  p = 6 [x@4] calculated
   28  q = 7 [x@4] calculated

Nothing more happens after tick 29:
  x = 5 [x@4] up to date
  p = 6 [x@4] up to date
  q = 7 [x@4] up to date
