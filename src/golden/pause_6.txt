tick  installed  rejected  ticks paused  writes waiting  files/read  backlog  change
 100          0         0             0               0         1.0        0       0
 200          0         0             0               0         3.0        0       0
 300          2         0             0               0         1.0        0       0
 400          0         0             0               0         3.0        0       0
 500          0         0             0               0         4.0        0       0
 600          1         0             0               0         4.0     1280   +1280  ###############
 700          1         0             0               0         3.0        0   -1280
 800          0         1             0               0         4.9     2048   +2048  ########################
 900          3         0             0               0         3.0      824   -1224  ##########
1000          4         0             0               0         4.0        0    -824
1100          0         0             0               0         5.9     2560   +2560  ##############################
1200          1         3            97             376         5.1     1732    -828  #####################
1300          5         0            45             152         4.7     1024    -708  ############
1400          4         0             0               0         4.2     1280    +256  ###############
1500          0         0            93             368         5.7     1536    +256  ##################
1600          5         0            36             256         4.8     1822    +286  ######################
1700          3         1            37             144         6.3     2560    +738  ##############################
1800          7         3            11               0         4.5     1024   -1536  ############
1900          3         0             0               0         3.6      280    -744  ####
2000          1         0             0               0         5.6     1304   +1024  ################
2100          1         1             0               0         5.5     1280     -24  ###############
2200          0         1             0               0         5.5     1280       0  ###############
2300          3         0             0               0         3.0      291    -989  ####
2400          2         0             0               0         2.9        0    -291
2500          0         1             0               0         2.9        0       0
2600          0         0             0               0         2.9        0       0
2606          0         1             0               0         2.9        0       0

         writes  mean wait  pauses  ticks paused  ticks merging  installed  rejected  abandoned  answers rejected
owner 1    8000       12.5       2           223            148         24         3          0                 4
owner 2    8000        2.2       2            96             24         22         0          0                 5

The run ended at tick 2606. Deletion markers dropped: 2015.
Messages sent: 2867. Lost: 61. Repeated: 59.
Reads checked: 48858. Wrong answers: 0.
