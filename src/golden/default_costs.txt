tick  installed  rejected  ticks paused  writes waiting  files/read  backlog  change
 100          0         0             0               0         1.0        0       0
 200          0         0             0               0         3.0        0       0
 300          2         0             0               0         1.0        0       0
 400          0         0             0               0         3.0        0       0
 500          0         0             0               0         4.0        0       0
 600          1         0             0               0         4.0     1280   +1280  ###############
 700          1         0             0               0         3.0        0   -1280
 800          0         1             0               0         4.9     2048   +2048  ########################
 900          3         0             0               0         3.0      824   -1224  ##########
1000          4         0             0               0         4.0        0    -824
1100          0         0             0               0         5.9     2560   +2560  ##############################
1200          1         3             0              29         5.1     1732    -828  #####################
1300          5         0             0               0         5.2     2048    +316  ########################
1400          4         0             0               0         4.3     1403    -645  #################
1500          1         0             0               0         6.3     1792    +389  #####################
1600          6         0             0               0         5.3     1280    -512  ###############
1700          1         1             0               0         4.5     1511    +231  ##################
1800          6         1             0               0         4.5     1144    -367  ##############
1900          3         0             0               0         3.6      376    -768  #####
2000          1         0             0               0         5.6     1400   +1024  #################
2100          1         2             0               0         5.6     1280    -120  ###############
2200          0         2             0               0         5.6     1280       0  ###############
2300          0         0             0               0         5.6     1280       0  ###############
2400          2         1             0               0         3.7      485    -795  ######
2500          2         0             0               0         3.6        0    -485
2520          0         1             0               0         3.6        0       0

         writes  mean wait  pauses  ticks paused  ticks merging  installed  rejected  abandoned  answers rejected
owner 1    8000        0.0       0             0             25         21         0          1                 4
owner 2    8000        0.0       0             0             48         23         2          1                 6

The run ended at tick 2520. Deletion markers dropped: 1866.
Messages sent: 2766. Lost: 60. Repeated: 56.
Reads checked: 48342. Wrong answers: 0.
Helper ticks used: 1854. Wasted: 545. Down: 3776. Idle: 3905.
Backups: 0. Won: 0.
