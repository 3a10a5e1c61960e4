source x = 1
cell p = x + 1
cell q = x + 2
watch p
watch q
patience 10
at 5 crash p
at 6 set x = 2
at 7 set x = 3
at 12 set x = 4
at 20 set x = 5
at 24 restart p
