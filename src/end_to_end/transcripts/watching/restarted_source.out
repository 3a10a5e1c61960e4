    0  x = 1 [x@0] initial
    0  x -> chart: 1 [x@0], due at 1
    0  chart waits for x [any value]
    1  chart calculates until 6
    6  chart = 2 [x@0] calculated
    6  chart -> x: seen [x@0], due at 7
   10  x = 2 [x@1] edited
   10  x -> chart: 2 [x@1], due at 11
   11  x = 3 [x@2] edited
   11  chart calculates until 16
   11  x waits for chart [x@1]
   12  worker x crashes
   13  the edit of x to 4 is held for its worker
   16  chart = 3 [x@1] calculated
   16  chart -> x: seen [x@1], due at 17
   17  chart -> x: seen [x@1], lost
   20  worker x restarts
   20  x = 3 [x@2] restored
   20  x -> chart: 2 [x@1], due at 21
   20  x -> chart: please confirm, due at 21
   20  x = 4 [x@3] edited
   20  x waits for chart [x@1]
   21  chart -> x: seen [x@1], due at 22
   22  x releases [x@3]
   22  x -> chart: 4 [x@3], due at 23
   23  chart calculates until 28
   28  chart = 5 [x@3] calculated
   28  chart -> x: seen [x@3], due at 29

Nothing more happens after tick 29:
  x = 4 [x@3] up to date
  chart = 5 [x@3] up to date
