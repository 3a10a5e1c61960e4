    0  x = 0 [x@0] initial
    0  a waits for x [any value]
    0  b waits for x [any value]
    0  chart waits for a [any value], b [any value]
    1  a calculates until 3
    2  b calculates until 4
    3  a = 1 [x@0] calculated
    4  b = 0 [x@0] calculated
    4  chart waits for b [any value]
    5  chart = 1 [x@0] calculated
   10  x = 1 [x@1] edited
   11  x = 2 [x@2] edited
   11  a calculates until 13
   11  x waits for chart [x@1]
   12  x = 3 [x@3] edited
   12  b calculates until 14
   13  x = 4 [x@4] edited
   13  a = 2 [x@1] calculated
   14  x = 5 [x@5] edited
   14  b = 2 [x@1] calculated
   14  chart waits for b [x@1]
   15  x = 6 [x@6] edited
   15  chart = 4 [x@1] calculated
   16  x = 7 [x@7] edited
   16  x releases [x@7]
   17  x = 8 [x@8] edited
   17  a calculates until 19
   17  x waits for chart [x@7]
   18  x = 9 [x@9] edited
   18  b calculates until 20
   19  a = 8 [x@7] calculated
   20  b = 14 [x@7] calculated
   20  chart waits for b [x@7]
   21  chart = 22 [x@7] calculated
   22  x releases [x@9]
   23  a calculates until 25
   24  b calculates until 26
   25  a = 10 [x@9] calculated
   26  b = 18 [x@9] calculated
   26  chart waits for b [x@9]
   27  chart = 28 [x@9] calculated

Nothing more happens after tick 28:
  x = 9 [x@9] up to date
  a = 10 [x@9] up to date
  b = 18 [x@9] up to date
  chart = 28 [x@9] up to date
