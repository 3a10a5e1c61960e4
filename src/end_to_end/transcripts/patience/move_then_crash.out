    0  x = 0 [x@0] initial
    0  spare = 0 [spare@0] initial
    0  chart waits for x [any value]
    1  chart = 0 [x@0] calculated
    2  worker west crashes
    3  x = 1 [x@1] edited
    4  x = 2 [x@2] edited
    4  x -> chart: 1 [x@1], lost
    4  x waits for chart [x@1]
   14  x releases [x@2] without chart
   15  x moves to north
   15  x -> chart: 2 [x@2], lost
   16  x = 3 [x@3] edited
   16  x waits for chart [x@2]
   20  x releases [x@3] without chart
   21  x = 4 [x@4] edited
   21  x -> chart: 3 [x@3], lost
   21  x waits for chart [x@3]
   22  worker north crashes
   24  worker north restarts
   24  x = 4 [x@4] restored
   24  spare = 0 [spare@0] restored
   24  x waits for chart [x@3]
   25  x -> chart: 3 [x@3], lost
   25  x -> chart: please confirm, lost
   34  x releases [x@4] without chart
   35  x -> chart: 4 [x@4], lost

Nothing more happens after tick 35:
  x = 4 [x@4] up to date
  chart = 0 [x@0] out of date; worker west is down
  spare = 0 [spare@0] up to date
