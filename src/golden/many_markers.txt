  tick  node       event
   134  helper 1   stalled in silence until tick 302
   143  helper 4   stalled until tick 438, but still sends heartbeats
   152  owner 1    took merge 1 part 1 back from helper 1, having heard nothing of it
   173  helper 3   stalled until tick 505, but still sends heartbeats
   249  owner 1    released the inputs of merge 1, which is overdue
   255  owner 1    PAUSED writers: level 0 has 8 files
   271  helper 2   stalled in silence until tick 327
   292  owner 1    took merge 2 part 1 back from helper 2, having heard nothing of it
   318  owner 1    REJECTED merge 1 part 1 from helper 1: the helper had been replaced
   329  owner 1    REJECTED merge 2 part 1 from helper 2: the helper had been replaced
   329  owner 1    installed merge 2 in level 1: 3 parts (3 by itself), 7 -> 0 files, 1792 -> 0 entries, 1637 markers dropped
   329  owner 1    resumed writers after 74 ticks
   506  owner 1    REJECTED merge 1: another merge has replaced its inputs

tick  installed  rejected  ticks paused  writes waiting  files/read  backlog  change
  50          0         0             0              50         1.0        0       0
 100          0         0             0             100         3.0        0       0
 150          0         0             0             150         4.0     1024   +1024  ###############
 200          0         0             0             200         5.9     1536    +512  #######################
 250          0         0             0             250         6.9     1792    +256  ###########################
 300          0         0            45             256         7.9     2048    +256  ##############################
 350          1         2            29              88         1.0        0   -2048
 400          0         0             0               0         2.0        0       0
 450          0         0             0               0         2.0        0       0
 500          0         0             0               0         2.0        0       0
 507          0         1             0               0         2.0        0       0

         writes  mean wait  pauses  ticks paused  ticks merging  installed  rejected  abandoned  answers rejected
owner 1    2304       24.1       1            74             73          1         1          0                 2

The run ended at tick 507. Deletion markers dropped: 1637.
Messages sent: 373. Lost: 8. Repeated: 8.
Reads checked: 2536. Wrong answers: 0.
