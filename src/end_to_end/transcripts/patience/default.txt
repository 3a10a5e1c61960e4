source watch = 1
cell patience = watch + 1
watch patience
at 0 crash patience
at 3 set watch = 2
