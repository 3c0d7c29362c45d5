  tick  node       event
   127  owner 1    PAUSED writers: level 0 has 4 files
   127  owner 1    planned merge 1 into level 1, in 1 part: #1 #2 #3 #4
   128  owner 1    gave merge 1 part 1 to helper 1
   171  owner 1    installed merge 1 in level 1: 1 part, 4 -> 1 files, 1024 -> 1 entries
   171  owner 1    resumed writers after 44 ticks

tick  installed  rejected  ticks paused  writes waiting  files/read  backlog  change
  50          0         0             0               0         1.0        0       0
 100          0         0             0               0         3.0        0       0
 150          0         0            23             176         4.0     1024   +1024  ##############################
 200          1         0            21              24         1.0        0   -1024
 203          0         0             0               0         2.0        0       0

         writes  mean wait  pauses  ticks paused  ticks merging  installed  rejected  abandoned  answers rejected
owner 1    1280        8.6       1            44              0          1         0          0                 0

The run ended at tick 203. Deletion markers dropped: 0.
Messages sent: 43. Lost: 0. Repeated: 0.
Reads checked: 204. Wrong answers: 0.
