  tick  node       event
   135  helper 1   stalled in silence until tick 527
   140  helper 4   stalled until tick 378, but still sends heartbeats
   153  owner 1    took merge 1 part 1 back from helper 1, having heard nothing of it
   167  helper 3   stalled until tick 433, but still sends heartbeats
   249  owner 1    released the inputs of merge 1, which is overdue
   255  owner 1    PAUSED writers: level 0 has 8 files
   274  helper 2   stalled until tick 389, but still sends heartbeats
   370  owner 1    released the inputs of merge 2, which is overdue
   391  owner 1    installed merge 2 in level 1: 3 parts (2 by itself), 7 -> 9 files, 1792 -> 1686 entries, 2 markers dropped
   391  owner 1    resumed writers after 136 ticks
   391  owner 1    abandoned merge 3: another merge has replaced its inputs
   443  owner 1    REJECTED merge 1: another merge has replaced its inputs

tick  installed  rejected  ticks paused  writes waiting  files/read  backlog  change
  50          0         0             0               0         1.0        0       0
 100          0         0             0               0         3.0        0       0
 150          0         0             0               0         4.0     1024   +1024  ###############
 200          0         0             0               0         5.9     1536    +512  #######################
 250          0         0             0               0         6.9     1792    +256  ###########################
 300          0         0            45              32         7.9     2048    +256  ##############################
 350          0         0            50              32         7.9     2048       0  ##############################
 400          1         0            41               0         2.0        0   -2048
 444          0         1             0               0         2.0        0       0

         writes  mean wait  pauses  ticks paused  ticks merging  installed  rejected  abandoned  answers rejected
owner 1    2080        2.1       1           136             71          1         1          1                 0

The run ended at tick 444. Deletion markers dropped: 2.
Messages sent: 305. Lost: 4. Repeated: 4.
Reads checked: 6954. Wrong answers: 0.
