source x = 0 on east
cell chart = x * 2 on west
watch chart
source spare = 0 on north
patience 10
at 2 crash west
at 3 set x = 1
at 4 set x = 2
at 15 move x to north
at 16 set x = 3
at 21 set x = 4
at 22 crash north
at 24 restart north
