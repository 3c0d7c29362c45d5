  tick  node       event

tick  installed  rejected  ticks paused  writes waiting  files/read  backlog  change

         writes  mean wait  pauses  ticks paused  ticks merging  installed  rejected  abandoned  answers rejected
owner 1       0          -       0             0              0          0         0          0                 0
owner 2       0          -       0             0              0          0         0          0                 0

The run ended at tick 0. Deletion markers dropped: 0.
Messages sent: 0. Lost: 0. Repeated: 0.
Reads checked: 0. Wrong answers: 0.
Helper ticks used: 0. Wasted: 0. Down: 0. Idle: 0.
Backups: 0. Won: 0.
