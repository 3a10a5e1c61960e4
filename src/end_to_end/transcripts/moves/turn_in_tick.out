    0  move = 1 [move@0] initial
    0  move -> to: 1 [move@0], due at 3
    0  to waits for move [any value]
    3  to = 2 [move@0] calculated
   10  move = 2 [move@1] edited
   10  move -> to: 2 [move@1], due at 13
   10  to moves to move
   10  move = 3 [move@2] edited
   10  move -> to: 3 [move@2], due at 10
   10  to = 4 [move@2] calculated
   20  move moves to to
   20  move = 4 [move@3] edited
   20  move -> to: 4 [move@3], due at 23
   23  to = 5 [move@3] calculated

Nothing more happens after tick 23:
  move = 4 [move@3] up to date
  to = 5 [move@3] up to date
