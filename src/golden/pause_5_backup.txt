  tick  node       event
   127  owner 1    planned merge 1 into level 1, in 1 part: #1 #2 #3 #4
   128  owner 1    gave merge 1 part 1 to helper 1
   159  owner 1    PAUSED writers: level 0 has 5 files
   167  helper 1   stalled until tick 209, but still sends heartbeats
   180  owner 1    backed up merge 1 part 1 on itself
   213  owner 1    installed merge 1 in level 1: 1 part, 4 -> 1 files, 1024 -> 1 entries
   213  owner 1    resumed writers after 54 ticks

tick  installed  rejected  ticks paused  writes waiting  files/read  backlog  change
  50          0         0             0               0         1.0        0       0
 100          0         0             0               0         3.0        0       0
 150          0         0             0               0         4.0     1024   +1024  ########################
 200          0         0            41             256         5.0     1280    +256  ##############################
 245          1         0            13               0         3.0        0   -1280

         writes  mean wait  pauses  ticks paused  ticks merging  installed  rejected  abandoned  answers rejected
owner 1    1536        8.8       1            54             33          1         0          0                 0

The run ended at tick 245. Deletion markers dropped: 0.
Messages sent: 52. Lost: 0. Repeated: 0.
Reads checked: 246. Wrong answers: 0.
Helper ticks used: 41. Wasted: 0. Down: 42. Idle: 162.
Backups: 1. Won: 0.
