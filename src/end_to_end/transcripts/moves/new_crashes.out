    0  x = 1 [x@0] initial
    0  a waits for x [any value]
    0  b waits for x [any value]
    1  a = 2 [x@0] calculated
    1  b = 2 [x@0] calculated
   10  a moves to west
   20  worker east crashes
   21  x = 2 [x@1] edited
   22  a = 3 [x@1] calculated
   22  b = 4 [x@1] calculated
   30  worker west crashes
   35  x = 3 [x@2] edited
   36  x -> a: 3 [x@2], lost
   36  x -> b: 3 [x@2], lost
   40  worker west restarts
   40  a = 3 [x@1] restored
   40  b = 4 [x@1] restored
   42  a = 4 [x@2] calculated
   42  b = 6 [x@2] calculated
   50  worker west crashes

Nothing more happens after tick 50:
  x = 3 [x@2] up to date
  a = 4 [x@2] up to date; worker west is down
  b = 6 [x@2] up to date; worker west is down
