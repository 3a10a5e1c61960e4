    0  x = 0 [x@0] initial
    0  s0 = 1 [s0@0] initial
    0  s1 = 1 [s1@0] initial
    0  fee waits for x [any value]
    0  total waits for x [any value], fee [any value], s0 [any value], s1 [any value]
    1  x = 1 [x@1] edited
    1  fee = 0 [x@0] calculated
    1  total waits for fee [any value]
    2  x = 2 [x@2] edited
    2  total calculates until 6
    2  fee = 2 [x@1] calculated
    2  total waits for fee [x@1]
    3  x = 3 [x@3] edited
    3  fee = 4 [x@2] calculated
    3  total waits for fee [x@2]
    4  x = 4 [x@4] edited
    4  fee = 6 [x@3] calculated
    4  total waits for fee [x@3]
    5  x = 5 [x@5] edited
    5  fee = 8 [x@4] calculated
    5  total waits for fee [x@4]
    6  x = 6 [x@6] edited
    6  total = 2 [x@0 s0@0 s1@0] calculated
    6  total calculates until 10
    6  fee = 10 [x@5] calculated
    6  total waits for fee [x@5]
    7  fee = 12 [x@6] calculated
    7  total waits for fee [x@6]
   10  total = 11 [x@3 s0@0 s1@0] calculated
   10  total calculates until 14
   14  total = 20 [x@6 s0@0 s1@0] calculated
   30  s0 = 1 [s0@1] edited
   30  s1 = 1 [s1@1] edited
   31  total = 20 [x@6 s0@1 s1@0] unchanged
   31  total = 20 [x@6 s0@1 s1@1] unchanged

Nothing more happens after tick 31:
  x = 6 [x@6] up to date
  s0 = 1 [s0@1] up to date
  s1 = 1 [s1@1] up to date
  fee = 12 [x@6] up to date
  total = 20 [x@6 s0@1 s1@1] up to date
