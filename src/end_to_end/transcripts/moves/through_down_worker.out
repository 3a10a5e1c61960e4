    0  x = 1 [x@0] initial
    0  spare = 0 [] calculated
    0  slow waits for x [any value]
    1  slow calculates until 11
   11  slow = 3 [x@0] calculated
   20  worker west crashes
   30  x = 2 [x@1] edited
   31  slow calculates until 41
   35  slow moves to west
   35  slow moves to east
   35  slow = 3 [x@0] restored
   37  slow calculates until 47
   47  slow = 6 [x@1] calculated

Nothing more happens after tick 47:
  x = 2 [x@1] up to date
  slow = 6 [x@1] up to date
  spare = 0 [] up to date; worker west is down
