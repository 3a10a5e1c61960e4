source x = 0 on east
cell chart = x * 2 on west
watch chart
patience 10
at 2 crash west
at 3 set x = 1
at 4 set x = 2
at 16 set x = 3
at 30 set x = 4
at 42 restart west
at 50 crash west
at 51 set x = 5
at 53 set x = 6
