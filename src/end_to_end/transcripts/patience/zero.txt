source x = 0 on east
cell chart = x * 2 on west
watch chart
patience 0
at 2 crash west
at 3 set x = 1
at 4 set x = 2
at 5 set x = 3
