source x = 1
cell chart = x + 1 takes 5
watch chart
at 10 set x = 2
at 11 set x = 3
at 12 crash x
at 13 set x = 4
at 20 restart x
