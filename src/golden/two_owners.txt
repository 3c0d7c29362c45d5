  tick  node       event
   127  owner 1    planned merge 1 into level 1, in 1 part: #1 #2 #3 #4
   127  owner 2    planned merge 1 into level 1, in 1 part: #1 #2 #3 #4
   128  owner 1    gave merge 1 part 1 to helper 1
   128  owner 2    gave merge 1 part 1 to helper 1
   171  owner 1    installed merge 1 in level 1: 1 part, 4 -> 1 files, 1024 -> 1 entries
   171  owner 2    gave merge 1 part 1 to helper 1
   214  owner 2    installed merge 1 in level 1: 1 part, 4 -> 1 files, 1024 -> 1 entries
   255  owner 1    planned merge 2 into level 1, in 1 part: #5 #7 #8 #9 #6
   255  owner 2    planned merge 2 into level 1, in 1 part: #5 #6 #8 #9 #7
   256  owner 1    gave merge 2 part 1 to helper 1
   256  owner 2    gave merge 2 part 1 to helper 1
   300  owner 1    gave merge 2 part 1 to helper 1
   300  owner 2    installed merge 2 in level 1: 1 part, 5 -> 1 files, 1025 -> 1 entries
   344  owner 1    installed merge 2 in level 1: 1 part, 5 -> 1 files, 1025 -> 1 entries

tick  installed  rejected  ticks paused  writes waiting  files/read  backlog  change
  50          0         0             0               0         1.0        0       0
 100          0         0             0               0         3.0        0       0
 150          0         0             0               0         4.0     2048   +2048  ##############################
 200          1         0             0               0         4.5     1536    -512  #######################
 250          1         0             0               0         4.0        0   -1536
 300          0         0             0               0         5.0     2048   +2048  ##############################
 345          2         0             0               0         1.0        0   -2048

         writes  mean wait  pauses  ticks paused  ticks merging  installed  rejected  abandoned  answers rejected
owner 1    2048        0.0       0             0              0          2         0          0                 0
owner 2    2048        0.0       0             0              0          2         0          0                 0

The run ended at tick 345. Deletion markers dropped: 0.
Messages sent: 121. Lost: 0. Repeated: 0.
Reads checked: 692. Wrong answers: 0.
