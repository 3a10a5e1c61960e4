source s0 = 1
source s1 = 1
cell total = s0 + s1
cell share0 = s0 * 10000 / total
cell share1 = s1 * 10000 / total
cell upto0 = share0
cell upto1 = share0 + share1
at 10 set s0 = 50
