# The chart depends on the price through a fast calculation and a slow one.
# It's 1 at any price, so any other value would be a mix of old and new.
source price = 10                   on laptop
cell fast    = price + 1            on east
cell slow    = price * 3 / 3        on west takes 20
cell chart   = fast - slow          on laptop
cell caption = chart * 100          on laptop

at 50 set price = 70
