source x = 1
source y = 2
cell chart = y + x takes 5
watch chart
at 10 set x = 3
at 11 set x = 4
at 12 crash chart
at 14 restart chart
