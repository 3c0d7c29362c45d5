  tick  node       event
   127  owner 1    planned merge 1 into level 1, in 2 parts: #1 #2 #3 #4
   128  owner 1    gave merge 1 part 1 to itself
   148  owner 1    gave merge 1 part 2 to itself
   170  owner 1    installed merge 1 in level 1: 2 parts (2 by itself), 4 -> 5 files, 1024 -> 1024 entries
   282  owner 1    planned merge 2 into level 1, in 4 parts: #10 #11 #12 #13 #5 #6 #7 #8 #9
   283  owner 1    gave merge 2 part 1 to itself
   302  owner 1    gave merge 2 part 2 to itself
   323  owner 1    gave merge 2 part 3 to itself
   344  owner 1    gave merge 2 part 4 to itself
   367  owner 1    installed merge 2 in level 1: 4 parts (4 by itself), 9 -> 10 files, 2048 -> 2047 entries
   462  owner 1    planned merge 3 into level 1, in 5 parts: #14 #25 #26 #27 #15 #16 #17 #18 #19 #20 #21 #22 #23 #24
   463  owner 1    gave merge 3 part 1 to itself
   487  owner 1    gave merge 3 part 2 to itself
   512  owner 1    gave merge 3 part 3 to itself
   537  owner 1    gave merge 3 part 4 to itself
   563  owner 1    gave merge 3 part 5 to itself
   589  owner 1    installed merge 3 in level 1: 5 parts (5 by itself), 14 -> 15 files, 3071 -> 3067 entries
   589  owner 1    planned merge 4 into level 2, in 1 part: #31
   589  owner 1    planned merge 5 into level 2, in 1 part: #30
   589  owner 1    planned merge 6 into level 2, in 1 part: #41
   589  owner 1    planned merge 7 into level 2, in 1 part: #29
   589  owner 1    planned merge 8 into level 2, in 1 part: #38
   589  owner 1    gave merge 4 part 1 to itself
   600  owner 1    installed merge 4 in level 2: 1 part (1 by itself), 1 -> 1 files, 256 -> 256 entries
   600  owner 1    gave merge 5 part 1 to itself
   603  owner 1    installed merge 5 in level 2: 1 part (1 by itself), 1 -> 1 files, 71 -> 71 entries
   603  owner 1    gave merge 6 part 1 to itself
   614  owner 1    installed merge 6 in level 2: 1 part (1 by itself), 1 -> 1 files, 256 -> 256 entries
   614  owner 1    gave merge 7 part 1 to itself
   625  owner 1    installed merge 7 in level 2: 1 part (1 by itself), 1 -> 1 files, 256 -> 256 entries
   625  owner 1    gave merge 8 part 1 to itself
   636  owner 1    installed merge 8 in level 2: 1 part (1 by itself), 1 -> 1 files, 256 -> 256 entries

tick  installed  rejected  ticks paused  writes waiting  files/read  backlog  change
  50          0         0             0               0         1.0        0       0
 100          0         0             0               0         3.0        0       0
 150          0         0             0             110         4.0     1024   +1024  ##############################
 200          1         0             0             210         2.0        0   -1024
 250          0         0             0             210         3.0        0       0
 300          0         0             0             295         4.9     1024   +1024  ##############################
 350          0         0             0             545         4.9     1024       0  ##############################
 400          1         0             0             630         3.0        0   -1024
 450          0         0             0             230         3.9        0       0
 500          0         0             0              15         4.9     1024   +1024  ##############################
 550          0         0             0               0         4.9     1024       0  ##############################
 600          1         0             0               0         1.0     1019      -5  ##############################
 637          5         0             0               0         1.0        0   -1019

         writes  mean wait  pauses  ticks paused  ticks merging  installed  rejected  abandoned  answers rejected
owner 1    3200       34.6       0             0            299          8         0          0                 0

The run ended at tick 637. Deletion markers dropped: 0.
Messages sent: 0. Lost: 0. Repeated: 0.
Reads checked: 11490. Wrong answers: 0.
Helper ticks used: 0. Wasted: 0. Down: 0. Idle: 0.
Backups: 0. Won: 0.
