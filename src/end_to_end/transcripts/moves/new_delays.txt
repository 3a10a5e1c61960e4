source x = 1 on laptop
cell a = x + 1 on far
cell chart = a * 10 on laptop
delay laptop -> far 20
delay far -> laptop 20
at 50 set x = 2
at 100 move a to laptop
at 110 set x = 3
