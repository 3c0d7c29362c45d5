tick  installed  rejected  ticks paused  writes waiting  files/read  backlog  change
 200          1         0             0               0         4.5     1536   +1536  ####
 400          1         0             0             210         8.4     3840   +2304  ##########
 600          2         0             0             940         8.9     4096    +256  ##########
 800          1         0             0            2030        10.4     5068    +972  #############
1000          2         1             0            2730         9.4     6666   +1598  ################
1200          1         0             0            3335        11.9     8555   +1889  #####################
1400          1         1             0            4905        11.9     8726    +171  #####################
1600          1         0             0            5750        13.4     9979   +1253  ########################
1800          1         1             0            7010        13.9    11253   +1274  ###########################
2000         12         0             0            8055        18.3    10837    -416  ##########################
2200          6         1             0            5560        19.3    10835      -2  ##########################
2400          8         0             0            2810        18.6    10871     +36  ##########################
2600          0         0             0            1105        22.0    12663   +1792  ##############################
2800          3         0             0               0        14.9    11555   -1108  ############################
3000         17         1             0               0        11.4     7402   -4153  ##################
3200         10         0             0               0        11.3     5135   -2267  #############
3400          2         0             0               0         6.6     4166    -969  ##########
3600         11         0             0               0         1.6      949   -3217  ###
3709          5         1             0               0         1.5        0    -949

         writes  mean wait  pauses  ticks paused  ticks merging  installed  rejected  abandoned  answers rejected
owner 1   16000      265.0       0             0           1521         43         0          1                 3
owner 2   16000      286.8       0             0           1668         42         0          1                 3

The run ended at tick 3709. Deletion markers dropped: 4529.
Messages sent: 740. Lost: 15. Repeated: 15.
Reads checked: 70200. Wrong answers: 0.
