source x = 1
cell y = x * 10
delay 3
delay 20
at 5 delay 1
at 5 set x = 2
