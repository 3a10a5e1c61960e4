    0  x = 1 [x@0] initial
    0  x -> label: 1 [x@0], due at 1
    0  x -> slow: 1 [x@0], due at 1
    0  label waits for x [any value]
    0  slow waits for x [any value]
    0  chart waits for slow [any value]
    1  slow calculates until 5
    1  label = 10 [x@0] calculated
    5  slow = 0 [x@0] calculated
    5  slow -> chart: 0 [x@0], due at 6
    6  chart = 1 [x@0] calculated
    6  chart -> x: seen [x@0], due at 7
   10  x = 2 [x@1] edited
   10  x -> label: 2 [x@1], due at 11
   10  x -> slow: 2 [x@1], due at 11
   11  x = 30 [x@2] edited
   11  x -> label: 30 [x@2], due at 12
   11  slow calculates until 15
   11  label = 20 [x@1] calculated
   11  x waits for chart [x@1]
   12  label = 300 [x@2] calculated
   15  slow = 0 [x@1] calculated
   15  slow -> chart: 0 [x@1], due at 16
   16  chart = 1 [x@1] unchanged
   16  chart -> x: seen [x@1], due at 17
   17  x releases [x@2]
   17  x -> slow: 30 [x@2], due at 18
   18  slow calculates until 22
   22  slow = 3 [x@2] calculated
   22  slow -> chart: 3 [x@2], due at 23
   23  chart = 4 [x@2] calculated
   23  chart -> x: seen [x@2], due at 24

Nothing more happens after tick 24:
  x = 30 [x@2] up to date
  label = 300 [x@2] up to date
  slow = 3 [x@2] up to date
  chart = 4 [x@2] up to date
