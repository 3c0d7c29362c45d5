  tick  node       event
   255  owner 1    planned merge 1 into level 1, in 2 parts: #1 #2 #3 #4
   405  owner 1    gave merge 1 part 1 to itself
   425  owner 1    gave merge 1 part 2 to itself
   447  owner 1    installed merge 1 in level 1: 2 parts (2 by itself), 4 -> 5 files, 1024 -> 971 entries

tick  installed  rejected  ticks paused  writes waiting  files/read  backlog  change
  50          0         0             0               0         0.0        0       0
 100          0         0             0               0         1.0        0       0
 150          0         0             0               0         2.0        0       0
 200          0         0             0               0         3.0        0       0
 250          0         0             0               0         3.0        0       0
 300          0         0             0               0         4.0     1024   +1024  ##############################
 350          0         0             0               0         4.0     1024       0  ##############################
 400          0         0             0               0         4.0     1024       0  ##############################
 448          1         0             0               0         1.0        0   -1024

         writes  mean wait  pauses  ticks paused  ticks merging  installed  rejected  abandoned  answers rejected
owner 1    1040        0.0       0             0             42          1         0          0                 0

The run ended at tick 448. Deletion markers dropped: 0.
Messages sent: 90. Lost: 90. Repeated: 0.
Reads checked: 4296. Wrong answers: 0.
Helper ticks used: 0. Wasted: 0. Down: 0. Idle: 448.
Backups: 0. Won: 0.
