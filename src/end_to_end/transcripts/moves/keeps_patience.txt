source x = 0 on laptop
cell chart = x * 2 on east takes 50
cell note = 7 on west
watch chart
patience 20
at 60 set x = 1
at 62 set x = 2
at 70 move x to west
at 75 crash laptop
at 76 set x = 3
