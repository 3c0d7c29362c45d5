tick  installed  rejected  ticks paused  writes waiting  files/read  backlog  change
 100          0         0             0               0         1.0        0       0
 200          0         0             0               0         3.0        0       0
 300          1         1             0               0         3.2     3072   +3072  ############
 400          3         0             0               0         3.0        0   -3072
 500          0         1             0               0         4.0        0       0
 600          1         0             0               0         4.9     3840   +3840  ###############
 700          1         4             0               0         4.9     3072    -768  ############
 800          1         3            33             128         5.9     5120   +2048  ####################
 900          1         3            42              99         6.2     4760    -360  ###################
1000          1         3             0               0         6.4     5445    +685  ######################
1100          1         4           154             608         7.9     7597   +2152  ##############################
1200          5         5            84             328         6.2     6142   -1455  ########################
1300          7         4            86             392         6.7     6278    +136  #########################
1400          2         1           100             480         7.7     7163    +885  ############################
1500          3         3           236            1352         7.5     7015    -148  ############################
1600          3         1           211            1592         5.1     6417    -598  ##########################
1700          6         6             9             580         5.7     6592    +175  ##########################
1800          8         1             9             119         7.7     7541    +949  ##############################
1900          4         4           199             864         8.7     7680    +139  ##############################
2000          6         2           228            1272         3.3     4739   -2941  ###################
2100          5         3             0               0         4.7     4481    -258  ##################
2200         13         2             0               0         4.7     1547   -2934  #######
2300          3         5             0               0         4.6     1028    -519  #####
2400          1         6             0               0         4.6     1024      -4  ####
2500          2         2             0               0         3.7      160    -864  #
2600          0         2             0               0         3.7      160       0  #
2649          1         1             0               0         3.7        0    -160

         writes  mean wait  pauses  ticks paused  ticks merging  installed  rejected  abandoned  answers rejected
owner 1    8000       41.0       2           374            513         20         3          1                12
owner 2    8000       17.0       4           341            483         21         2          0                16
owner 3    8000       22.3       3           369            450         19         3          2                15
owner 4    8000       16.2       3           307            406         19         5          0                11

The run ended at tick 2649. Deletion markers dropped: 4073.
Messages sent: 10106. Lost: 199. Repeated: 212.
Reads checked: 98157. Wrong answers: 0.
Helper ticks used: 1507. Wasted: 1805. Down: 21321. Idle: 7155.
Backups: 105. Won: 24.
