watch q
watch p
source x = 1
source y = 2
cell p = x + y takes 6
cell q = x * 2
at 20 set x = 3
at 20 set x = 4
at 21 set y = 5
at 22 set y = 6
