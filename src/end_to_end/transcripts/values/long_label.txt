source s0 = 1 on east
source s1 = 1 on east
source s2 = 1 on east
source s3 = 1 on east
source s4 = 1 on east
source s5 = 1 on east
source s6 = 1 on east
source s7 = 1 on east
source s8 = 1 on east
source s9 = 1 on east
source s10 = 1 on east
source s11 = 1 on east
source s12 = 1 on east
source s13 = 1 on east
source s14 = 1 on east
source s15 = 1 on east
source s16 = 1 on east
source s17 = 1 on east
source s18 = 1 on east
source s19 = 1 on east
source s20 = 1 on east
source s21 = 1 on east
source s22 = 1 on east
source s23 = 1 on east
source s24 = 1 on east
source s25 = 1 on east
source s26 = 1 on east
source s27 = 1 on east
source s28 = 1 on east
source s29 = 1 on east
source s30 = 1 on east
source s31 = 1 on east
source s32 = 1 on east
source s33 = 1 on east
source s34 = 1 on east
source s35 = 1 on east
source s36 = 1 on east
source s37 = 1 on east
source s38 = 1 on east
source s39 = 1 on east
source s40 = 1 on east
source s41 = 1 on east
source s42 = 1 on east
source s43 = 1 on east
source s44 = 1 on east
source s45 = 1 on east
source s46 = 1 on east
source s47 = 1 on east
source s48 = 1 on east
source s49 = 1 on east
source s50 = 1 on east
source s51 = 1 on east
source s52 = 1 on east
source s53 = 1 on east
source s54 = 1 on east
source s55 = 1 on east
source s56 = 1 on east
source s57 = 1 on east
source s58 = 1 on east
source s59 = 1 on east
source s60 = 1 on east
source s61 = 1 on east
source s62 = 1 on east
source s63 = 1 on east
source s64 = 1 on east
cell total = s0 + s1 + s2 + s3 + s4 + s5 + s6 + s7 + s8 + s9 + s10 + s11 + s12 + s13 + s14 + s15 + s16 + s17 + s18 + s19 + s20 + s21 + s22 + s23 + s24 + s25 + s26 + s27 + s28 + s29 + s30 + s31 + s32 + s33 + s34 + s35 + s36 + s37 + s38 + s39 + s40 + s41 + s42 + s43 + s44 + s45 + s46 + s47 + s48 + s49 + s50 + s51 + s52 + s53 + s54 + s55 + s56 + s57 + s58 + s59 + s60 + s61 + s62 + s63 + s64 on east
cell rest = total - s63 - s64 on west
delay 2
at 10 set s63 = 5
at 10 set s64 = 7
at 20 set s0 = 1
