  tick  node       event
   255  owner 1    planned merge 1 into level 1, in 2 parts: #1 #2 #3 #4
   256  owner 1    gave merge 1 part 1 to helper 2
   256  owner 1    gave merge 1 part 2 to helper 1
   281  owner 1    REJECTED merge 1 part 1 from helper 2: it had already been received
   281  owner 1    installed merge 1 in level 1: 2 parts, 4 -> 5 files, 1024 -> 971 entries
   282  owner 1    REJECTED merge 1 part 2 from helper 1: the merge was already over

tick  installed  rejected  ticks paused  writes waiting  files/read  backlog  change
  50          0         0             0               0         0.0        0       0
 100          0         0             0               0         1.0        0       0
 150          0         0             0               0         2.0        0       0
 200          0         0             0               0         3.0        0       0
 250          0         0             0               0         3.0        0       0
 300          1         2             0               0         1.0        0       0

         writes  mean wait  pauses  ticks paused  ticks merging  installed  rejected  abandoned  answers rejected
owner 1    1200        0.0       0             0              0          1         0          0                 2

The run ended at tick 300. Deletion markers dropped: 0.
Messages sent: 125. Lost: 0. Repeated: 125.
Reads checked: 4275. Wrong answers: 0.
Helper ticks used: 42. Wasted: 0. Down: 0. Idle: 558.
Backups: 0. Won: 0.
