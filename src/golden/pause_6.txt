tick  installed  rejected  ticks paused  writes waiting  files/read  backlog  change
 100          0         0             0               0         1.0        0       0
 200          0         0             0               0         3.0        0       0
 300          2         0             0               0         1.0        0       0
 400          0         0             0               0         3.0        0       0
 500          0         0             0               0         4.0        0       0
 600          1         0             0               0         4.0     1280   +1280  #############
 700          1         0             0               0         3.0        0   -1280
 800          0         1             0               0         4.9     2048   +2048  ####################
 900          3         0             0               0         3.0      766   -1282  ########
1000          4         0             0               0         4.0        0    -766
1100          0         0             0               0         5.9     2560   +2560  #########################
1200          0         3            98             384         6.9     3072    +512  ##############################
1300          6         1            44             112         4.7     1024   -2048  ##########
1400          5         0             0               0         2.4      739    -285  ########
1500          4         0             0               0         4.3        0    -739
1600          0         0             0               0         6.3     2560   +2560  #########################
1700          2         1            47             144         5.4     1802    -758  ##################
1800          5         0            36              32         5.3     2048    +246  ####################
1900          4         2             0               0         2.7     1081    -967  ###########
2000          3         0             0               0         4.6      475    -606  #####
2100          2         1             0               0         4.6      185    -290  ##
2158          1         1             0               0         4.6        0    -185

         writes  mean wait  pauses  ticks paused  ticks merging  installed  rejected  abandoned  answers rejected
owner 1    8000        3.9       2           126             56         22         2          0                 5
owner 2    8000        3.9       2            99              0         21         0          0                 3

The run ended at tick 2158. Deletion markers dropped: 1848.
Messages sent: 2513. Lost: 54. Repeated: 51.
Reads checked: 46170. Wrong answers: 0.
