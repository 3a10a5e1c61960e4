    0  x = 1 [x@0] initial
    0  x -> y: 1 [x@0], due at 10
    0  y waits for x [any value]
    0  z waits for y [any value]
   10  y calculates until 15
   15  y = 2 [x@0] calculated
   15  y -> z: 2 [x@0], due at 25
   25  z = 3 [x@0] calculated
   30  x = 2 [x@1] edited
   30  x -> y: 2 [x@1], due at 40
   35  y moves to east
   40  y calculates until 45
   42  y moves to west
   43  y moves to west
   44  y moves to east
   45  y = 4 [x@1] calculated
   45  y -> z: 4 [x@1], due at 45
   45  z = 5 [x@1] calculated

Nothing more happens after tick 45:
  x = 2 [x@1] up to date
  y = 4 [x@1] up to date
  z = 5 [x@1] up to date
