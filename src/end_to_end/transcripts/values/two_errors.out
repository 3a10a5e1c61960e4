    0  x = 2 [x@0] initial
    0  half = -3 [x@0] calculated
    0  big = 9223372036854775807 [x@0] calculated
    0  left = 9223372036854775804 [x@0] calculated
    0  right = 9223372036854775804 [x@0] calculated
    5  x = 0 [x@1] edited
    5  half = #DIV/0 [x@1] calculated
    5  big = #OVERFLOW [x@1] calculated
    5  left = #DIV/0 [x@1] calculated
    5  right = #OVERFLOW [x@1] calculated
    9  x = 3 [x@2] edited
    9  half = -2 [x@2] calculated
    9  big = 9223372036854775806 [x@2] calculated
    9  left = 9223372036854775804 [x@2] calculated
    9  right = 9223372036854775804 [x@2] calculated

Nothing more happens after tick 9:
  x = 3 [x@2] up to date
  half = -2 [x@2] up to date
  big = 9223372036854775806 [x@2] up to date
  left = 9223372036854775804 [x@2] up to date
  right = 9223372036854775804 [x@2] up to date
