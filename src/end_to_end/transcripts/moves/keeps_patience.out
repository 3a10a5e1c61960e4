    0  x = 0 [x@0] initial
    0  note = 7 [] calculated
    0  chart waits for x [any value]
    1  chart calculates until 51
   51  chart = 0 [x@0] calculated
   60  x = 1 [x@1] edited
   61  chart calculates until 111
   62  x = 2 [x@2] edited
   62  x waits for chart [x@1]
   70  x moves to west
   75  worker laptop crashes
   76  x = 3 [x@3] edited
   82  x releases [x@3] without chart
  111  chart = 2 [x@1] calculated
  111  chart calculates until 161
  161  chart = 6 [x@3] calculated

Nothing more happens after tick 162:
  x = 3 [x@3] up to date
  chart = 6 [x@3] up to date
  note = 7 [] up to date
