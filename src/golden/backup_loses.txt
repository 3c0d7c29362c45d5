  tick  node       event
   170  owner 1    backed up merge 1 part 1 on helper 2
   171  owner 1    installed merge 1 in level 1: 1 part, 4 -> 1 files, 1024 -> 1 entries

tick  installed  rejected  ticks paused  writes waiting  files/read  backlog  change
  50          0         0             0               0         1.0        0       0
 100          0         0             0               0         3.0        0       0
 150          0         0             0               0         4.0     1024   +1024  ##############################
 200          1         0             0               0         3.0        0   -1024

         writes  mean wait  pauses  ticks paused  ticks merging  installed  rejected  abandoned  answers rejected
owner 1    1600        0.0       0             0              0          1         0          0                 0

The run ended at tick 200. Deletion markers dropped: 0.
Messages sent: 85. Lost: 0. Repeated: 0.
Reads checked: 201. Wrong answers: 0.
Helper ticks used: 41. Wasted: 1. Down: 0. Idle: 358.
Backups: 1. Won: 0.
