source x = 5
source y = 2
cell sum = x + y
cell gap = x - y
cell chart = sum * gap
delay x -> sum 5
delay y -> gap 5
at 20 set x = 11
at 20 set y = 3
