    0  price = 10 [price@0] initial
    0  fast waits for price [any value]
    0  slow waits for price [any value]
    0  chart waits for fast [any value], slow [any value]
    0  caption waits for chart [any value]
    1  slow calculates until 21
    1  fast = 11 [price@0] calculated
    2  chart waits for slow [any value]
   21  slow = 10 [price@0] calculated
   22  chart = 1 [price@0] calculated
   22  caption = 100 [price@0] calculated
   50  price = 70 [price@1] edited
   51  slow calculates until 71
   51  fast = 71 [price@1] calculated
   52  chart waits for slow [price@1]
   71  slow = 70 [price@1] calculated
   72  chart = 1 [price@1] calculated
   72  caption = 100 [price@1] unchanged

Nothing more happens after tick 72:
  price = 70 [price@1] up to date
  fast = 71 [price@1] up to date
  slow = 70 [price@1] up to date
  chart = 1 [price@1] up to date
  caption = 100 [price@1] up to date
