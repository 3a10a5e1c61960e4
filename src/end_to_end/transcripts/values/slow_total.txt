source x = 0
source s0 = 1
source s1 = 1
cell fee = x * 2
cell total = x + fee + s0 + s1 takes 4
at 1 set x = 1
at 2 set x = 2
at 3 set x = 3
at 4 set x = 4
at 5 set x = 5
at 6 set x = 6
at 30 set s0 = 1
at 30 set s1 = 1
