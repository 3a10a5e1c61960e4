source move = 1
cell to = move + 1
delay 3
at 10 set move = 2
at 10 move to to move
at 10 set move = 3
at 20 move move to to
at 20 set move = 4
