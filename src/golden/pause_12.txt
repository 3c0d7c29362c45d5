  tick  node       event
   127  owner 1    planned merge 1 into level 1, in 1 part: #1 #2 #3 #4
   128  owner 1    gave merge 1 part 1 to helper 1
   150  helper 1   stalled until tick 514, but still sends heartbeats
   249  owner 1    released the inputs of merge 1, which is overdue
   249  owner 1    planned merge 2 into level 1, in 1 part: #1 #2 #3 #4 #5 #6 #7
   249  owner 1    gave merge 2 part 1 to helper 2
   264  helper 2   stalled until tick 443, but still sends heartbeats
   370  owner 1    released the inputs of merge 2, which is overdue
   370  owner 1    planned merge 3 into level 1, in 1 part: #1 #2 #3 #4 #5 #6 #7 #8 #9 #10 #11
   383  owner 1    PAUSED writers: level 0 has 12 files
   384  owner 1    gave merge 3 part 1 to itself
   497  owner 1    installed merge 3 in level 1: 1 part (1 by itself), 11 -> 1 files, 2816 -> 1 entries
   497  owner 1    resumed writers after 114 ticks
   502  owner 1    REJECTED merge 2: another merge has replaced its inputs
   535  owner 1    REJECTED merge 1: another merge has replaced its inputs

tick  installed  rejected  ticks paused  writes waiting  files/read  backlog  change
  50          0         0             0               0         1.0        0       0
 100          0         0             0               0         3.0        0       0
 150          0         0             0               0         4.0     1024   +1024  ##########
 200          0         0             0               0         6.0     1536    +512  ###############
 250          0         0             0               0         7.0     1792    +256  ##################
 300          0         0             0               0         9.0     2304    +512  #######################
 350          0         0             0               0        10.0     2560    +256  #########################
 400          0         0            17             128        12.0     3072    +512  ##############################
 450          0         0            50             256        12.0     3072       0  ##############################
 500          1         0            47             232         2.0        0   -3072
 536          0         2             0               0         3.0        0       0

         writes  mean wait  pauses  ticks paused  ticks merging  installed  rejected  abandoned  answers rejected
owner 1    3328        8.7       1           114            113          1         2          0                 0

The run ended at tick 536. Deletion markers dropped: 0.
Messages sent: 220. Lost: 0. Repeated: 0.
Reads checked: 537. Wrong answers: 0.
