    0  s0 = 1 [s0@0] initial
    0  s1 = 1 [s1@0] initial
    0  total waits for s0 [any value], s1 [any value]
    0  share0 waits for s0 [any value], total [any value]
    0  share1 waits for s1 [any value], total [any value]
    0  upto0 waits for share0 [any value]
    0  upto1 waits for share0 [any value], share1 [any value]
    1  total = 2 [s0@0 s1@0] calculated
    1  share0 waits for total [any value]
    1  share1 waits for total [any value]
    2  share0 = 5000 [s0@0 s1@0] calculated
    2  share1 = 5000 [s0@0 s1@0] calculated
    3  upto0 = 5000 [s0@0 s1@0] calculated
    3  upto1 = 10000 [s0@0 s1@0] calculated
   10  s0 = 50 [s0@1] edited
   11  total = 51 [s0@1 s1@0] calculated
   11  share0 waits for total [s0@1]
   12  share0 = 9803 [s0@1 s1@0] calculated
   12  share1 = 196 [s0@1 s1@0] calculated
   13  upto0 = 9803 [s0@1 s1@0] calculated
   13  upto1 = 9999 [s0@1 s1@0] calculated

Nothing more happens after tick 13:
  s0 = 50 [s0@1] up to date
  s1 = 1 [s1@0] up to date
  total = 51 [s0@1 s1@0] up to date
  share0 = 9803 [s0@1 s1@0] up to date
  share1 = 196 [s0@1 s1@0] up to date
  upto0 = 9803 [s0@1 s1@0] up to date
  upto1 = 9999 [s0@1 s1@0] up to date
