# A slider is dragged, and the chart's two paths take different times. Without the `watch` line, the
# chart shows the first edit, and then nothing new until the edits stop.
source x = 0
cell a = x + 1 takes 2
cell b = x * 2 takes 2
cell chart = a + b
delay x -> b 2
watch chart
at 10 set x = 1
at 11 set x = 2
at 12 set x = 3
at 13 set x = 4
at 14 set x = 5
at 15 set x = 6
at 16 set x = 7
at 17 set x = 8
at 18 set x = 9
