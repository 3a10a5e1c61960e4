source x = 0
cell y = 6 / x
cell z = y + 1
