source x = 1 on laptop
cell a = x + 1 on east
cell b = x * 2 on west
at 10 move a to west
at 20 crash east
at 21 set x = 2
at 30 crash west
at 35 set x = 3
at 40 restart west
at 50 crash west
