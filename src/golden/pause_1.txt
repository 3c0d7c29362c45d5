  tick  node       event
    63  owner 1    PAUSED writers: level 0 has 1 file
    63  owner 1    planned merge 1 into level 1, in 1 part: #1
    64  owner 1    gave merge 1 part 1 to helper 1
    80  owner 1    installed merge 1 in level 1: 1 part, 1 -> 1 files, 256 -> 253 entries
    80  owner 1    resumed writers after 17 ticks
   127  owner 1    PAUSED writers: level 0 has 1 file
   127  owner 1    planned merge 2 into level 1, in 1 part: #3 #2
   128  owner 1    gave merge 2 part 1 to helper 1
   153  owner 1    installed merge 2 in level 1: 1 part, 2 -> 2 files, 509 -> 504 entries
   153  owner 1    resumed writers after 26 ticks

tick  installed  rejected  ticks paused  writes waiting  files/read  backlog  change
  50          0         0             0               0         0.0        0       0
 100          1         0            17               0         1.0        0       0
 150          0         0            23               8         2.0      256    +256  ##############################
 154          1         0             3               0         1.0        0    -256

         writes  mean wait  pauses  ticks paused  ticks merging  installed  rejected  abandoned  answers rejected
owner 1     520        2.3       2            43              0          2         0          0                 0

The run ended at tick 154. Deletion markers dropped: 0.
Messages sent: 36. Lost: 1. Repeated: 1.
Reads checked: 1998. Wrong answers: 0.
