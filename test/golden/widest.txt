tick  installed  rejected  ticks paused  writes waiting  files/read  backlog  change
   1          0         0             0               0         0.0        0       0

          writes  mean wait  pauses  ticks paused  ticks merging  installed  rejected  abandoned  answers rejected
 owner 1       4        0.0       0             0              0          0         0          0                 0
 owner 2       4        0.0       0             0              0          0         0          0                 0
 owner 3       4        0.0       0             0              0          0         0          0                 0
 owner 4       4        0.0       0             0              0          0         0          0                 0
 owner 5       4        0.0       0             0              0          0         0          0                 0
 owner 6       4        0.0       0             0              0          0         0          0                 0
 owner 7       4        0.0       0             0              0          0         0          0                 0
 owner 8       4        0.0       0             0              0          0         0          0                 0
 owner 9       4        0.0       0             0              0          0         0          0                 0
owner 10       4        0.0       0             0              0          0         0          0                 0
owner 11       4        0.0       0             0              0          0         0          0                 0
owner 12       4        0.0       0             0              0          0         0          0                 0
owner 13       4        0.0       0             0              0          0         0          0                 0
owner 14       4        0.0       0             0              0          0         0          0                 0
owner 15       4        0.0       0             0              0          0         0          0                 0
owner 16       4        0.0       0             0              0          0         0          0                 0

The run ended at tick 1. Deletion markers dropped: 0.
Messages sent: 1000000. Lost: 20220. Repeated: 19835.
Reads checked: 240. Wrong answers: 0.
