  tick  node       event
   127  owner 1    planned merge 1 into level 1, in 1 part: #1 #2 #3 #4
   128  owner 1    gave merge 1 part 1 to helper 1
   149  helper 1   stalled until tick 477, but still sends heartbeats
   175  owner 1    backed up merge 1 part 1 on helper 5
   201  helper 5   stalled until tick 591, but still sends heartbeats
   222  owner 1    backed up merge 1 part 1 on helper 4
   240  helper 4   stalled until tick 581, but still sends heartbeats
   249  owner 1    released the inputs of merge 1, which is overdue
   249  owner 1    planned merge 2 into level 1, in 1 part: #1 #2 #3 #4
   249  owner 1    gave merge 2 part 1 to helper 3
   292  owner 1    installed merge 2 in level 1: 1 part, 4 -> 1 files, 1024 -> 1 entries
   499  owner 1    REJECTED merge 1: another merge has replaced its inputs

tick  installed  rejected  ticks paused  writes waiting  files/read  backlog  change
  50          0         0             0               0         1.0        0       0
 100          0         0             0               0         3.0        0       0
 150          0         0             0               0         4.0     1024   +1024  ##############################
 200          0         0             0               0         4.0     1024       0  ##############################
 250          0         0             0               0         4.0     1024       0  ##############################
 300          1         0             0               0         1.0        0   -1024
 350          0         0             0               0         1.0        0       0
 400          0         0             0               0         1.0        0       0
 450          0         0             0               0         1.0        0       0
 500          0         1             0               0         1.0        0       0

         writes  mean wait  pauses  ticks paused  ticks merging  installed  rejected  abandoned  answers rejected
owner 1    1024        0.0       0             0              0          1         1          0                 0

The run ended at tick 500. Deletion markers dropped: 0.
Messages sent: 510. Lost: 0. Repeated: 0.
Reads checked: 501. Wrong answers: 0.
Helper ticks used: 41. Wasted: 81. Down: 887. Idle: 1491.
Backups: 2. Won: 0.
