    0  watch = 1 [watch@0] initial
    0  worker patience crashes
    1  watch -> patience: 1 [watch@0], lost
    3  watch = 2 [watch@1] edited
    3  watch waits for patience [watch@0]
 1003  watch releases [watch@1] without patience
 1004  watch -> patience: 2 [watch@1], lost

Nothing more happens after tick 1004:
  watch = 2 [watch@1] up to date
  patience has no value; worker patience is down; waits for watch [any value]
