    0  x = 0 [x@0] initial
    0  chart waits for x [any value]
    1  chart = 0 [x@0] calculated
    2  worker west crashes
    3  x = 1 [x@1] edited
    4  x = 2 [x@2] edited
    4  x -> chart: 1 [x@1], lost
    4  x releases [x@2] without chart
    5  x = 3 [x@3] edited
    5  x -> chart: 2 [x@2], lost
    5  x releases [x@3] without chart
    6  x -> chart: 3 [x@3], lost

Nothing more happens after tick 6:
  x = 3 [x@3] up to date
  chart = 0 [x@0] out of date; worker west is down
