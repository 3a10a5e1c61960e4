source x = 1 on east
source y = 1 on east
cell chart = x + y on west
watch chart
at 10 crash east
at 11 set x = 2
at 12 set y = 5
at 13 set x = 3
at 20 move x to west
