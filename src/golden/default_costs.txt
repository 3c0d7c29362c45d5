tick  installed  rejected  ticks paused  writes waiting  files/read  backlog  change
 100          0         0             0               0         1.0        0       0
 200          0         0             0               0         3.0        0       0
 300          2         0             0               0         1.0        0       0
 400          0         0             0               0         3.0        0       0
 500          0         0             0               0         4.0        0       0
 600          1         0             0               0         4.0     1280   +1280  #############
 700          1         0             0               0         3.0        0   -1280
 800          0         1             0               0         4.9     2048   +2048  ####################
 900          3         0             0               0         3.0      766   -1282  ########
1000          4         0             0               0         4.0        0    -766
1100          0         0             0               0         5.9     2560   +2560  #########################
1200          0         3             0              12         6.9     3072    +512  ##############################
1300          4         1             0               0         5.2     2312    -760  #######################
1400          2         0             0               0         6.2     2560    +248  #########################
1500          4         0             0               0         6.2     1792    -768  ##################
1600          2         0            12               0         5.3     2575    +783  ##########################
1700         10         1             0               0         4.3     1024   -1551  ##########
1800          1         1             0               0         4.5     1415    +391  ##############
1900          2         0             0               0         5.4     1280    -135  #############
2000          1         0             0               0         5.6     2000    +720  ####################
2100          3         1             0               0         3.7     1085    -915  ###########
2200          4         1             0               0         3.6      109    -976  ##
2300          1         0             0               0         3.6        0    -109
2400          0         0             0               0         3.6        0       0
2476          1         1             0               0         3.6        0       0

         writes  mean wait  pauses  ticks paused  ticks merging  installed  rejected  abandoned  answers rejected
owner 1    8000        0.1       1            12             24         25         1          1                 5
owner 2    8000        0.0       0             0             35         21         1          0                 3

The run ended at tick 2476. Deletion markers dropped: 2006.
Messages sent: 2698. Lost: 59. Repeated: 55.
Reads checked: 48078. Wrong answers: 0.
Helper ticks used: 1866. Wasted: 548. Down: 3785. Idle: 3705.
Backups: 0. Won: 0.
