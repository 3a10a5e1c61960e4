source x = 1 on east
cell y = x * 2 on west takes 5
cell z = y + 1 on east
delay 10
at 30 set x = 2
at 35 move y to east
at 42 move y to west
at 43 move y to west
at 44 move y to east
