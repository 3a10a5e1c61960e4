    0  x = 0 [x@0] initial
    0  x -> y: 0 [x@0], due at 1
    0  y waits for x [any value]
    0  z waits for y [any value]
    1  y = #DIV/0 [x@0] calculated
    1  y -> z: #DIV/0 [x@0], due at 2
    2  z = #DIV/0 [x@0] calculated

Nothing more happens after tick 2:
  x = 0 [x@0] up to date
  y = #DIV/0 [x@0] up to date
  z = #DIV/0 [x@0] up to date
