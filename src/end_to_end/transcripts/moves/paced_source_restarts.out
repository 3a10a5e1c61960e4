    0  x = 1 [x@0] initial
    0  x -> chart: 1 [x@0], due at 1
    0  y = 1 [y@0] initial
    0  y -> chart: 1 [y@0], due at 1
    0  chart waits for x [any value], y [any value]
    1  chart = 2 [x@0 y@0] calculated
    1  chart -> x: seen [x@0], due at 2
    1  chart -> y: seen [y@0], due at 2
   10  worker east crashes
   11  the edit of x to 2 is held for its worker
   12  the edit of y to 5 is held for its worker
   13  the edit of x to 3 is held for its worker
   20  x moves to west
   20  x = 1 [x@0] restored
   20  x -> chart: 1 [x@0], due at 20
   20  x -> chart: please confirm, due at 20
   20  x = 2 [x@1] edited
   20  x = 3 [x@2] edited
   20  chart -> x: seen [x@0], due at 20
   20  x releases [x@2]
   20  x -> chart: 3 [x@2], due at 20
   20  chart = 4 [x@2 y@0] calculated
   20  chart -> x: seen [x@2], due at 20

Nothing more happens after tick 20:
  x = 3 [x@2] up to date
  y = 1 [y@0] out of date; worker east is down
  chart = 4 [x@2 y@0] out of date
