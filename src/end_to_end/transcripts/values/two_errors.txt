source x = 2 on w
cell half = -7 / x on w
cell big = 9223372036854775807 + (2 - x) on w
cell left = half + big on w
cell right = big + half on w
at 5 set x = 0
at 9 set x = 3
