    0  x = 1 [x@0] initial
    0  x -> y: 1 [x@0], due at 20
    0  y waits for x [any value]
    5  x = 2 [x@1] edited
    5  x -> y: 2 [x@1], due at 6
    6  y = 20 [x@1] calculated

Nothing more happens after tick 20:
  x = 2 [x@1] up to date
  y = 20 [x@1] up to date
