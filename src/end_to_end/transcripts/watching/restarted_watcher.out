    0  x = 1 [x@0] initial
    0  x -> chart: 1 [x@0], due at 1
    0  y = 2 [y@0] initial
    0  y -> chart: 2 [y@0], due at 1
    0  chart waits for y [any value], x [any value]
    1  chart calculates until 6
    6  chart = 3 [x@0 y@0] calculated
    6  chart -> x: seen [x@0], due at 7
    6  chart -> y: seen [y@0], due at 7
   10  x = 3 [x@1] edited
   10  x -> chart: 3 [x@1], due at 11
   11  x = 4 [x@2] edited
   11  chart calculates until 16
   11  x waits for chart [x@1]
   12  worker chart crashes
   14  worker chart restarts
   14  chart = 3 [x@0 y@0] restored
   14  chart -> x: seen [x@0], due at 15
   14  chart -> y: seen [y@0], due at 15
   14  chart -> y: please resend, due at 15
   14  chart -> x: please resend, due at 15
   15  y -> chart: 2 [y@0], due at 16
   15  x -> chart: 3 [x@1], due at 16
   16  chart calculates until 21
   21  chart = 5 [x@1 y@0] calculated
   21  chart -> x: seen [x@1], due at 22
   22  x releases [x@2]
   22  x -> chart: 4 [x@2], due at 23
   23  chart calculates until 28
   28  chart = 6 [x@2 y@0] calculated
   28  chart -> x: seen [x@2], due at 29

Nothing more happens after tick 29:
  x = 4 [x@2] up to date
  y = 2 [y@0] up to date
  chart = 6 [x@2 y@0] up to date
