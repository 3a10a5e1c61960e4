# The slow worker crashes in the middle of a calculation, misses an edit, and comes back.
# Later it crashes for good, and the last lines say what the total still needs.
source price = 10                 on laptop
source count = 3                  on phone
cell cost    = price * count      on east
cell tax     = price * count / 10 on west takes 10
cell total   = cost + tax         on laptop

delay 2

at 20 set price = 20
at 25 crash west
at 26 set count = 5
at 30 restart west

at 50 crash west
at 55 crash phone
at 56 set count = 6
at 60 restart phone
