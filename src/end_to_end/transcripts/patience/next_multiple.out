    0  x = 0 [x@0] initial
    0  chart waits for x [any value]
    1  chart = 0 [x@0] calculated
    2  worker west crashes
    3  x = 1 [x@1] edited
    4  x = 2 [x@2] edited
    4  x -> chart: 1 [x@1], lost
    4  x waits for chart [x@1]
   14  x releases [x@2] without chart
   15  x -> chart: 2 [x@2], lost
   16  x = 3 [x@3] edited
   16  x waits for chart [x@2]
   20  x releases [x@3] without chart
   21  x -> chart: 3 [x@3], lost
   30  x = 4 [x@4] edited
   30  x waits for chart [x@3]
   40  x releases [x@4] without chart
   41  x -> chart: 4 [x@4], lost
   42  worker west restarts
   42  chart = 0 [x@0] restored
   44  chart = 8 [x@4] calculated
   50  worker west crashes
   51  x = 5 [x@5] edited
   52  x -> chart: 5 [x@5], lost
   53  x = 6 [x@6] edited
   53  x waits for chart [x@5]
   63  x releases [x@6] without chart
   64  x -> chart: 6 [x@6], lost

Nothing more happens after tick 64:
  x = 6 [x@6] up to date
  chart = 8 [x@4] out of date; worker west is down
