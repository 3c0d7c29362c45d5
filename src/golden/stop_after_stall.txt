  tick  node       event
   127  owner 1    planned merge 1 into level 1, in 2 parts: #1 #2 #3 #4
   128  owner 1    gave merge 1 part 1 to helper 1
   128  owner 1    gave merge 1 part 2 to helper 3
   149  owner 1    backed up merge 1 part 1 on helper 2
   149  helper 1   stalled until tick 203, but still sends heartbeats
   151  helper 3   stalled until tick 535, but still sends heartbeats
   171  owner 1    backed up merge 1 part 2 on helper 2
   180  helper 2   stalled until tick 498, but still sends heartbeats
   204  owner 1    REJECTED merge 1 part 1 from helper 1: the helper had been replaced
   204  owner 1    backed up merge 1 part 2 on helper 1
   228  owner 1    installed merge 1 in level 1: 2 parts, 4 -> 5 files, 1024 -> 986 entries

tick  installed  rejected  ticks paused  writes waiting  files/read  backlog  change
  50          0         0             0               0         1.0        0       0
 100          0         0             0               0         3.0        0       0
 150          0         0             0               0         4.0     1024   +1024  ##############################
 200          0         0             0               0         4.0     1024       0  ##############################
 229          1         1             0               0         1.0        0   -1024

         writes  mean wait  pauses  ticks paused  ticks merging  installed  rejected  abandoned  answers rejected
owner 1    1024        0.0       0             0              0          1         0          0                 1

The run ended at tick 229. Deletion markers dropped: 0.
Messages sent: 150. Lost: 0. Repeated: 0.
Reads checked: 1215. Wrong answers: 0.
Helper ticks used: 42. Wasted: 48. Down: 181. Idle: 416.
Backups: 3. Won: 2.
