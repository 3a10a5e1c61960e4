source p = 0 on east
source q = 0 on west
source r = 0 on east
source s = 0 on west
cell a = p + q + r + s on east
cell b = p + q + r + s on west
cell chart = a + b on east
watch chart
delay 4
patience 10
at 10 set p = 1
at 12 set p = 2
at 13 set q = 1
at 15 set q = 2
at 16 set r = 1
at 18 set r = 2
at 19 set s = 1
at 21 set s = 2
at 24 set p = 3
at 27 set q = 3
at 30 set r = 3
at 33 set s = 3
at 36 set p = 4
at 39 set q = 4
at 42 set r = 4
at 45 set s = 4
at 48 set p = 5
at 51 set q = 5
at 54 set r = 5
at 57 set s = 5
