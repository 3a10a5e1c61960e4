    0  s0 = 1 [s0@0] initial
    0  s1 = 1 [s1@0] initial
    0  s2 = 1 [s2@0] initial
    0  s3 = 1 [s3@0] initial
    0  s4 = 1 [s4@0] initial
    0  s5 = 1 [s5@0] initial
    0  s6 = 1 [s6@0] initial
    0  s7 = 1 [s7@0] initial
    0  s8 = 1 [s8@0] initial
    0  s9 = 1 [s9@0] initial
    0  s10 = 1 [s10@0] initial
    0  s11 = 1 [s11@0] initial
    0  s12 = 1 [s12@0] initial
    0  s13 = 1 [s13@0] initial
    0  s14 = 1 [s14@0] initial
    0  s15 = 1 [s15@0] initial
    0  s16 = 1 [s16@0] initial
    0  s17 = 1 [s17@0] initial
    0  s18 = 1 [s18@0] initial
    0  s19 = 1 [s19@0] initial
    0  s20 = 1 [s20@0] initial
    0  s21 = 1 [s21@0] initial
    0  s22 = 1 [s22@0] initial
    0  s23 = 1 [s23@0] initial
    0  s24 = 1 [s24@0] initial
    0  s25 = 1 [s25@0] initial
    0  s26 = 1 [s26@0] initial
    0  s27 = 1 [s27@0] initial
    0  s28 = 1 [s28@0] initial
    0  s29 = 1 [s29@0] initial
    0  s30 = 1 [s30@0] initial
    0  s31 = 1 [s31@0] initial
    0  s32 = 1 [s32@0] initial
    0  s33 = 1 [s33@0] initial
    0  s34 = 1 [s34@0] initial
    0  s35 = 1 [s35@0] initial
    0  s36 = 1 [s36@0] initial
    0  s37 = 1 [s37@0] initial
    0  s38 = 1 [s38@0] initial
    0  s39 = 1 [s39@0] initial
    0  s40 = 1 [s40@0] initial
    0  s41 = 1 [s41@0] initial
    0  s42 = 1 [s42@0] initial
    0  s43 = 1 [s43@0] initial
    0  s44 = 1 [s44@0] initial
    0  s45 = 1 [s45@0] initial
    0  s46 = 1 [s46@0] initial
    0  s47 = 1 [s47@0] initial
    0  s48 = 1 [s48@0] initial
    0  s49 = 1 [s49@0] initial
    0  s50 = 1 [s50@0] initial
    0  s51 = 1 [s51@0] initial
    0  s52 = 1 [s52@0] initial
    0  s53 = 1 [s53@0] initial
    0  s54 = 1 [s54@0] initial
    0  s55 = 1 [s55@0] initial
    0  s56 = 1 [s56@0] initial
    0  s57 = 1 [s57@0] initial
    0  s58 = 1 [s58@0] initial
    0  s59 = 1 [s59@0] initial
    0  s60 = 1 [s60@0] initial
    0  s61 = 1 [s61@0] initial
    0  s62 = 1 [s62@0] initial
    0  s63 = 1 [s63@0] initial
    0  s64 = 1 [s64@0] initial
    0  total = 65 [s0@0 s1@0 s2@0 s3@0 s4@0 s5@0 s6@0 s7@0 s8@0 s9@0 s10@0 s11@0 s12@0 s13@0 s14@0 s15@0 s16@0 s17@0 s18@0 s19@0 s20@0 s21@0 s22@0 s23@0 s24@0 s25@0 s26@0 s27@0 s28@0 s29@0 s30@0 s31@0 s32@0 s33@0 s34@0 s35@0 s36@0 s37@0 s38@0 s39@0 s40@0 s41@0 s42@0 s43@0 s44@0 s45@0 s46@0 s47@0 s48@0 s49@0 s50@0 s51@0 s52@0 s53@0 s54@0 s55@0 s56@0 s57@0 s58@0 s59@0 s60@0 s61@0 s62@0 s63@0 s64@0] calculated
    0  rest waits for total [any value], s63 [any value], s64 [any value]
    2  rest = 63 [s0@0 s1@0 s2@0 s3@0 s4@0 s5@0 s6@0 s7@0 s8@0 s9@0 s10@0 s11@0 s12@0 s13@0 s14@0 s15@0 s16@0 s17@0 s18@0 s19@0 s20@0 s21@0 s22@0 s23@0 s24@0 s25@0 s26@0 s27@0 s28@0 s29@0 s30@0 s31@0 s32@0 s33@0 s34@0 s35@0 s36@0 s37@0 s38@0 s39@0 s40@0 s41@0 s42@0 s43@0 s44@0 s45@0 s46@0 s47@0 s48@0 s49@0 s50@0 s51@0 s52@0 s53@0 s54@0 s55@0 s56@0 s57@0 s58@0 s59@0 s60@0 s61@0 s62@0 s63@0 s64@0] calculated
   10  s63 = 5 [s63@1] edited
   10  s64 = 7 [s64@1] edited
   10  total = 69 [s0@0 s1@0 s2@0 s3@0 s4@0 s5@0 s6@0 s7@0 s8@0 s9@0 s10@0 s11@0 s12@0 s13@0 s14@0 s15@0 s16@0 s17@0 s18@0 s19@0 s20@0 s21@0 s22@0 s23@0 s24@0 s25@0 s26@0 s27@0 s28@0 s29@0 s30@0 s31@0 s32@0 s33@0 s34@0 s35@0 s36@0 s37@0 s38@0 s39@0 s40@0 s41@0 s42@0 s43@0 s44@0 s45@0 s46@0 s47@0 s48@0 s49@0 s50@0 s51@0 s52@0 s53@0 s54@0 s55@0 s56@0 s57@0 s58@0 s59@0 s60@0 s61@0 s62@0 s63@1 s64@0] calculated
   10  total = 75 [s0@0 s1@0 s2@0 s3@0 s4@0 s5@0 s6@0 s7@0 s8@0 s9@0 s10@0 s11@0 s12@0 s13@0 s14@0 s15@0 s16@0 s17@0 s18@0 s19@0 s20@0 s21@0 s22@0 s23@0 s24@0 s25@0 s26@0 s27@0 s28@0 s29@0 s30@0 s31@0 s32@0 s33@0 s34@0 s35@0 s36@0 s37@0 s38@0 s39@0 s40@0 s41@0 s42@0 s43@0 s44@0 s45@0 s46@0 s47@0 s48@0 s49@0 s50@0 s51@0 s52@0 s53@0 s54@0 s55@0 s56@0 s57@0 s58@0 s59@0 s60@0 s61@0 s62@0 s63@1 s64@1] calculated
   12  rest = 63 [s0@0 s1@0 s2@0 s3@0 s4@0 s5@0 s6@0 s7@0 s8@0 s9@0 s10@0 s11@0 s12@0 s13@0 s14@0 s15@0 s16@0 s17@0 s18@0 s19@0 s20@0 s21@0 s22@0 s23@0 s24@0 s25@0 s26@0 s27@0 s28@0 s29@0 s30@0 s31@0 s32@0 s33@0 s34@0 s35@0 s36@0 s37@0 s38@0 s39@0 s40@0 s41@0 s42@0 s43@0 s44@0 s45@0 s46@0 s47@0 s48@0 s49@0 s50@0 s51@0 s52@0 s53@0 s54@0 s55@0 s56@0 s57@0 s58@0 s59@0 s60@0 s61@0 s62@0 s63@1 s64@0] calculated
   12  rest = 63 [s0@0 s1@0 s2@0 s3@0 s4@0 s5@0 s6@0 s7@0 s8@0 s9@0 s10@0 s11@0 s12@0 s13@0 s14@0 s15@0 s16@0 s17@0 s18@0 s19@0 s20@0 s21@0 s22@0 s23@0 s24@0 s25@0 s26@0 s27@0 s28@0 s29@0 s30@0 s31@0 s32@0 s33@0 s34@0 s35@0 s36@0 s37@0 s38@0 s39@0 s40@0 s41@0 s42@0 s43@0 s44@0 s45@0 s46@0 s47@0 s48@0 s49@0 s50@0 s51@0 s52@0 s53@0 s54@0 s55@0 s56@0 s57@0 s58@0 s59@0 s60@0 s61@0 s62@0 s63@1 s64@1] calculated
   20  s0 = 1 [s0@1] edited
   20  total = 75 [s0@1 s1@0 s2@0 s3@0 s4@0 s5@0 s6@0 s7@0 s8@0 s9@0 s10@0 s11@0 s12@0 s13@0 s14@0 s15@0 s16@0 s17@0 s18@0 s19@0 s20@0 s21@0 s22@0 s23@0 s24@0 s25@0 s26@0 s27@0 s28@0 s29@0 s30@0 s31@0 s32@0 s33@0 s34@0 s35@0 s36@0 s37@0 s38@0 s39@0 s40@0 s41@0 s42@0 s43@0 s44@0 s45@0 s46@0 s47@0 s48@0 s49@0 s50@0 s51@0 s52@0 s53@0 s54@0 s55@0 s56@0 s57@0 s58@0 s59@0 s60@0 s61@0 s62@0 s63@1 s64@1] unchanged
   22  rest = 63 [s0@1 s1@0 s2@0 s3@0 s4@0 s5@0 s6@0 s7@0 s8@0 s9@0 s10@0 s11@0 s12@0 s13@0 s14@0 s15@0 s16@0 s17@0 s18@0 s19@0 s20@0 s21@0 s22@0 s23@0 s24@0 s25@0 s26@0 s27@0 s28@0 s29@0 s30@0 s31@0 s32@0 s33@0 s34@0 s35@0 s36@0 s37@0 s38@0 s39@0 s40@0 s41@0 s42@0 s43@0 s44@0 s45@0 s46@0 s47@0 s48@0 s49@0 s50@0 s51@0 s52@0 s53@0 s54@0 s55@0 s56@0 s57@0 s58@0 s59@0 s60@0 s61@0 s62@0 s63@1 s64@1] unchanged

Nothing more happens after tick 22:
  s0 = 1 [s0@1] up to date
  s1 = 1 [s1@0] up to date
  s2 = 1 [s2@0] up to date
  s3 = 1 [s3@0] up to date
  s4 = 1 [s4@0] up to date
  s5 = 1 [s5@0] up to date
  s6 = 1 [s6@0] up to date
  s7 = 1 [s7@0] up to date
  s8 = 1 [s8@0] up to date
  s9 = 1 [s9@0] up to date
  s10 = 1 [s10@0] up to date
  s11 = 1 [s11@0] up to date
  s12 = 1 [s12@0] up to date
  s13 = 1 [s13@0] up to date
  s14 = 1 [s14@0] up to date
  s15 = 1 [s15@0] up to date
  s16 = 1 [s16@0] up to date
  s17 = 1 [s17@0] up to date
  s18 = 1 [s18@0] up to date
  s19 = 1 [s19@0] up to date
  s20 = 1 [s20@0] up to date
  s21 = 1 [s21@0] up to date
  s22 = 1 [s22@0] up to date
  s23 = 1 [s23@0] up to date
  s24 = 1 [s24@0] up to date
  s25 = 1 [s25@0] up to date
  s26 = 1 [s26@0] up to date
  s27 = 1 [s27@0] up to date
  s28 = 1 [s28@0] up to date
  s29 = 1 [s29@0] up to date
  s30 = 1 [s30@0] up to date
  s31 = 1 [s31@0] up to date
  s32 = 1 [s32@0] up to date
  s33 = 1 [s33@0] up to date
  s34 = 1 [s34@0] up to date
  s35 = 1 [s35@0] up to date
  s36 = 1 [s36@0] up to date
  s37 = 1 [s37@0] up to date
  s38 = 1 [s38@0] up to date
  s39 = 1 [s39@0] up to date
  s40 = 1 [s40@0] up to date
  s41 = 1 [s41@0] up to date
  s42 = 1 [s42@0] up to date
  s43 = 1 [s43@0] up to date
  s44 = 1 [s44@0] up to date
  s45 = 1 [s45@0] up to date
  s46 = 1 [s46@0] up to date
  s47 = 1 [s47@0] up to date
  s48 = 1 [s48@0] up to date
  s49 = 1 [s49@0] up to date
  s50 = 1 [s50@0] up to date
  s51 = 1 [s51@0] up to date
  s52 = 1 [s52@0] up to date
  s53 = 1 [s53@0] up to date
  s54 = 1 [s54@0] up to date
  s55 = 1 [s55@0] up to date
  s56 = 1 [s56@0] up to date
  s57 = 1 [s57@0] up to date
  s58 = 1 [s58@0] up to date
  s59 = 1 [s59@0] up to date
  s60 = 1 [s60@0] up to date
  s61 = 1 [s61@0] up to date
  s62 = 1 [s62@0] up to date
  s63 = 5 [s63@1] up to date
  s64 = 7 [s64@1] up to date
  total = 75 [s0@1 s1@0 s2@0 s3@0 s4@0 s5@0 s6@0 s7@0 s8@0 s9@0 s10@0 s11@0 s12@0 s13@0 s14@0 s15@0 s16@0 s17@0 s18@0 s19@0 s20@0 s21@0 s22@0 s23@0 s24@0 s25@0 s26@0 s27@0 s28@0 s29@0 s30@0 s31@0 s32@0 s33@0 s34@0 s35@0 s36@0 s37@0 s38@0 s39@0 s40@0 s41@0 s42@0 s43@0 s44@0 s45@0 s46@0 s47@0 s48@0 s49@0 s50@0 s51@0 s52@0 s53@0 s54@0 s55@0 s56@0 s57@0 s58@0 s59@0 s60@0 s61@0 s62@0 s63@1 s64@1] up to date
  rest = 63 [s0@1 s1@0 s2@0 s3@0 s4@0 s5@0 s6@0 s7@0 s8@0 s9@0 s10@0 s11@0 s12@0 s13@0 s14@0 s15@0 s16@0 s17@0 s18@0 s19@0 s20@0 s21@0 s22@0 s23@0 s24@0 s25@0 s26@0 s27@0 s28@0 s29@0 s30@0 s31@0 s32@0 s33@0 s34@0 s35@0 s36@0 s37@0 s38@0 s39@0 s40@0 s41@0 s42@0 s43@0 s44@0 s45@0 s46@0 s47@0 s48@0 s49@0 s50@0 s51@0 s52@0 s53@0 s54@0 s55@0 s56@0 s57@0 s58@0 s59@0 s60@0 s61@0 s62@0 s63@1 s64@1] up to date
