    0  p = 0 [p@0] initial
    0  q = 0 [q@0] initial
    0  r = 0 [r@0] initial
    0  s = 0 [s@0] initial
    0  a waits for q [any value], s [any value]
    0  b waits for p [any value], r [any value]
    0  chart waits for a [any value], b [any value]
    4  b = 0 [p@0 q@0 r@0 s@0] calculated
    4  a = 0 [p@0 q@0 r@0 s@0] calculated
    4  chart waits for b [any value]
    8  chart = 0 [p@0 q@0 r@0 s@0] calculated
   10  p = 1 [p@1] edited
   10  a = 1 [p@1 q@0 r@0 s@0] calculated
   10  chart waits for b [p@1]
   12  p = 2 [p@2] edited
   12  p waits for chart [p@1]
   13  q = 1 [q@1] edited
   13  b = 1 [p@0 q@1 r@0 s@0] calculated
   14  b = 2 [p@1 q@1 r@0 s@0] calculated
   15  q = 2 [q@2] edited
   15  q waits for chart [q@1]
   16  r = 1 [r@1] edited
   16  a = 2 [p@1 q@0 r@1 s@0] calculated
   16  chart waits for b [p@1 r@1]
   17  a = 3 [p@1 q@1 r@1 s@0] calculated
   18  r = 2 [r@2] edited
   18  r waits for chart [r@1]
   18  chart waits for b [r@1]
   19  s = 1 [s@1] edited
   19  b = 3 [p@1 q@1 r@0 s@1] calculated
   20  b = 4 [p@1 q@1 r@1 s@1] calculated
   21  s = 2 [s@2] edited
   21  s waits for chart [s@1]
   22  p releases [p@2] without chart
   22  a = 4 [p@2 q@1 r@1 s@0] calculated
   22  chart waits for b [p@2 r@1]
   23  a = 5 [p@2 q@1 r@1 s@1] calculated
   24  p = 3 [p@3] edited
   24  p waits for chart [p@2]
   24  chart waits for b [p@2]
   25  q releases [q@2] without chart
   25  b = 5 [p@1 q@2 r@1 s@1] calculated
   26  b = 6 [p@2 q@2 r@1 s@1] calculated
   27  q = 3 [q@3] edited
   27  q waits for chart [q@2]
   28  r releases [r@2] without chart
   28  a = 6 [p@2 q@1 r@2 s@1] calculated
   28  chart waits for b [p@2 r@2]
   29  a = 7 [p@2 q@2 r@2 s@1] calculated
   30  r = 3 [r@3] edited
   30  p releases [p@3] without chart
   30  q releases [q@3] without chart
   30  a = 8 [p@3 q@2 r@2 s@1] calculated
   30  b = 7 [p@2 q@3 r@1 s@1] calculated
   30  r waits for chart [r@2]
   30  chart waits for b [p@3 r@2]
   31  s releases [s@2] without chart
   31  b = 8 [p@2 q@3 r@1 s@2] calculated
   32  b = 9 [p@2 q@3 r@2 s@2] calculated
   33  s = 3 [s@3] edited
   33  s waits for chart [s@2]
   34  b = 10 [p@3 q@3 r@2 s@2] calculated
   34  a = 9 [p@3 q@3 r@2 s@1] calculated
   35  a = 10 [p@3 q@3 r@2 s@2] calculated
   36  p = 4 [p@4] edited
   36  p waits for chart [p@3]
   36  chart waits for b [p@3]
   38  chart = 20 [p@3 q@3 r@2 s@2] calculated
   38  p releases [p@4]
   38  r releases [r@3]
   38  a = 11 [p@4 q@3 r@2 s@2] calculated
   38  a = 12 [p@4 q@3 r@3 s@2] calculated
   38  chart waits for b [p@4 r@3]
   39  q = 4 [q@4] edited
   39  q waits for chart [q@3]
   40  s releases [s@3] without chart
   40  q releases [q@4] without chart
   40  b = 11 [p@3 q@3 r@2 s@3] calculated
   40  b = 12 [p@3 q@4 r@2 s@3] calculated
   42  r = 4 [r@4] edited
   42  b = 13 [p@4 q@4 r@2 s@3] calculated
   42  b = 14 [p@4 q@4 r@3 s@3] calculated
   42  r waits for chart [r@3]
   44  a = 13 [p@4 q@3 r@3 s@3] calculated
   44  a = 14 [p@4 q@4 r@3 s@3] calculated
   45  s = 4 [s@4] edited
   45  s waits for chart [s@3]
   46  chart = 28 [p@4 q@4 r@3 s@3] calculated
   46  r releases [r@4]
   46  a = 15 [p@4 q@4 r@4 s@3] calculated
   46  chart waits for b [r@4]
   48  p = 5 [p@5] edited
   48  a = 16 [p@5 q@4 r@4 s@3] calculated
   48  chart waits for b [p@5 r@4]
   50  s releases [s@4] without chart
   50  b = 15 [p@4 q@4 r@4 s@3] calculated
   50  b = 16 [p@4 q@4 r@4 s@4] calculated
   51  q = 5 [q@5] edited
   51  b = 17 [p@4 q@5 r@4 s@4] calculated
   52  b = 18 [p@5 q@5 r@4 s@4] calculated
   54  r = 5 [r@5] edited
   54  a = 17 [p@5 q@4 r@4 s@4] calculated
   54  chart = 30 [p@4 q@4 r@4 s@3] calculated
   54  r releases [r@5]
   54  a = 18 [p@5 q@4 r@5 s@4] calculated
   54  chart waits for b [p@5 r@5]
   55  a = 19 [p@5 q@5 r@5 s@4] calculated
   56  chart waits for b [r@5]
   57  s = 5 [s@5] edited
   57  s waits for chart [s@4]
   58  b = 19 [p@5 q@5 r@5 s@4] calculated
   60  s releases [s@5] without chart
   60  b = 20 [p@5 q@5 r@5 s@5] calculated
   62  chart = 38 [p@5 q@5 r@5 s@4] calculated
   64  a = 20 [p@5 q@5 r@5 s@5] calculated
   64  chart = 40 [p@5 q@5 r@5 s@5] calculated

Nothing more happens after tick 68:
  p = 5 [p@5] up to date
  q = 5 [q@5] up to date
  r = 5 [r@5] up to date
  s = 5 [s@5] up to date
  a = 20 [p@5 q@5 r@5 s@5] up to date
  b = 20 [p@5 q@5 r@5 s@5] up to date
  chart = 40 [p@5 q@5 r@5 s@5] up to date
