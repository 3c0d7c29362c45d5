tick  installed  rejected  ticks paused  writes waiting  files/read  backlog  change
 200          1         0             0               0         4.5     1536   +1536  ####
 400          1         0             0             210         8.4     3840   +2304  #########
 600          2         0             0             970         8.9     4096    +256  ##########
 800          1         0             0            2215         9.4     4711    +615  ###########
1000          1         3             0            2770        11.9     6774   +2063  ################
1200          2         0             0            3135        11.9     8802   +2028  #####################
1400          1         1             0            4950        11.4     9031    +229  ######################
1600          1         0             0            5635        13.4    10160   +1129  ########################
1800          1         1             0            7100        13.3    10831    +671  ##########################
2000         10         0             0            8065        17.3    10585    -246  #########################
2200         11         1             0            5365        19.3    10133    -452  ########################
2400          4         0             0            2855        18.1    10672    +539  #########################
2600          0         0             0            1070        21.1    12208   +1536  #############################
2800          1         0             0               0        20.1    12878    +670  ##############################
3000         16         1             0               0        10.9     7507   -5371  ##################
3200         15         0             0               0        10.8     5038   -2469  ############
3400          3         0             0               0         6.6     3859   -1179  #########
3600          9         0             0               0         1.7     1382   -2477  ####
3775          6         1             0               0         1.5        0   -1382

         writes  mean wait  pauses  ticks paused  ticks merging  installed  rejected  abandoned  answers rejected
owner 1   16000      265.4       0             0           1633         43         0          2                 5
owner 2   16000      279.4       0             0           1586         43         0          0                 3

The run ended at tick 3775. Deletion markers dropped: 4573.
Messages sent: 762. Lost: 15. Repeated: 16.
Reads checked: 70596. Wrong answers: 0.
