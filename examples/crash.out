    0  price = 10 [price@0] initial
    0  count = 3 [count@0] initial
    0  cost waits for price [any value], count [any value]
    0  tax waits for price [any value], count [any value]
    0  total waits for cost [any value], tax [any value]
    2  tax calculates until 12
    2  cost = 30 [price@0 count@0] calculated
    4  total waits for tax [any value]
   12  tax = 3 [price@0 count@0] calculated
   14  total = 33 [price@0 count@0] calculated
   20  price = 20 [price@1] edited
   22  tax calculates until 32
   22  cost = 60 [price@1 count@0] calculated
   24  total waits for tax [price@1]
   25  worker west crashes
   26  count = 5 [count@1] edited
   28  count -> tax: 5 [count@1], lost
   28  cost = 100 [price@1 count@1] calculated
   30  worker west restarts
   30  tax = 3 [price@0 count@0] restored
   30  total waits for tax [price@1 count@1]
   34  tax calculates until 44
   44  tax = 6 [price@1 count@0] calculated
   44  tax calculates until 54
   46  total = 66 [price@1 count@0] calculated
   46  total waits for tax [count@1]
   50  worker west crashes
   55  worker phone crashes
   56  the edit of count to 6 is held for its worker
   60  worker phone restarts
   60  count = 5 [count@1] restored
   60  count = 6 [count@2] edited
   62  count -> tax: 5 [count@1], lost
   62  count -> tax: 6 [count@2], lost
   62  cost = 120 [price@1 count@2] calculated
   64  total waits for tax [count@2]

Nothing more happens after tick 64:
  price = 20 [price@1] up to date
  count = 6 [count@2] up to date
  cost = 120 [price@1 count@2] up to date
  tax = 6 [price@1 count@0] out of date; worker west is down
  total = 66 [price@1 count@0] out of date; waits for tax [count@2]
