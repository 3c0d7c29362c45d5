  tick  node       event
   127  owner 1    planned merge 1 into level 1, in 1 part: #1 #2 #3 #4
   128  owner 1    gave merge 1 part 1 to helper 1
   165  helper 1   stalled in silence until tick 206
   182  owner 1    took merge 1 part 1 back from helper 1, having heard nothing of it
   212  owner 1    REJECTED merge 1 part 1 from helper 1: the helper had been replaced
   212  owner 1    gave merge 1 part 1 to helper 1
   239  helper 1   stalled until tick 456, but still sends heartbeats
   255  owner 1    PAUSED writers: level 0 has 8 files
   264  owner 1    backed up merge 1 part 1 on itself
   305  owner 1    installed merge 1 in level 1: 1 part (1 by itself), 4 -> 1 files, 1024 -> 1 entries
   305  owner 1    resumed writers after 50 ticks
   305  owner 1    planned merge 2 into level 1, in 1 part: #5 #6 #7 #8 #9
   455  owner 1    gave merge 2 part 1 to itself
   497  owner 1    installed merge 2 in level 1: 1 part (1 by itself), 5 -> 1 files, 1025 -> 1 entries

tick  installed  rejected  ticks paused  writes waiting  files/read  backlog  change
  50          0         0             0               0         1.0        0       0
 100          0         0             0               0         3.0        0       0
 150          0         0             0               0         4.0     1024   +1024  ###############
 200          0         0             0               0         6.0     1536    +512  #######################
 250          0         1             0               0         7.0     1792    +256  ###########################
 300          0         0            45               0         8.0     2048    +256  ##############################
 350          1         0             5               0         5.0     1024   -1024  ###############
 400          0         0             0               0         5.0     1024       0  ###############
 450          0         0             0               0         5.0     1024       0  ###############
 498          1         0             0               0         1.0        0   -1024

         writes  mean wait  pauses  ticks paused  ticks merging  installed  rejected  abandoned  answers rejected
owner 1    2048        0.0       1            50             83          2         0          0                 1

The run ended at tick 498. Deletion markers dropped: 0.
Messages sent: 96. Lost: 0. Repeated: 0.
Reads checked: 499. Wrong answers: 0.
Helper ticks used: 0. Wasted: 67. Down: 258. Idle: 173.
Backups: 1. Won: 1.
