  tick  node       event
   127  owner 1    planned merge 1 into level 1, in 1 part: #1 #2 #3 #4
   128  owner 1    gave merge 1 part 1 to helper 1
   154  helper 1   stalled until tick 301, but still sends heartbeats
   180  owner 1    backed up merge 1 part 1 on helper 2
   223  owner 1    installed merge 1 in level 1: 1 part, 4 -> 1 files, 1024 -> 1 entries

tick  installed  rejected  ticks paused  writes waiting  files/read  backlog  change
  50          0         0             0               0         1.0        0       0
 100          0         0             0               0         3.0        0       0
 150          0         0             0               0         4.0     1024   +1024  ##############################
 200          0         0             0               0         4.0     1024       0  ##############################
 224          1         0             0               0         1.0        0   -1024

         writes  mean wait  pauses  ticks paused  ticks merging  installed  rejected  abandoned  answers rejected
owner 1    1024        0.0       0             0              0          1         0          0                 0

The run ended at tick 224. Deletion markers dropped: 0.
Messages sent: 95. Lost: 0. Repeated: 0.
Reads checked: 225. Wrong answers: 0.
Helper ticks used: 41. Wasted: 24. Down: 70. Idle: 313.
Backups: 1. Won: 1.
