source x = 1 on laptop
cell slow = x * 3 on east takes 10
cell spare = 0 on west
at 20 crash west
at 30 set x = 2
at 35 move slow to west
at 35 move slow to east
