source x = 1
cell label = x * 10
cell slow = x / 10 takes 4
cell chart = slow + 1
watch chart
at 10 set x = 2
at 11 set x = 30
