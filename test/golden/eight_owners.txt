 tick  installed  rejected  ticks paused  writes waiting  files/read  backlog  change
  800         16         4             0               0         4.9     8192   +8192  #############
 1600         50         5           441             952         7.0    16148   +7956  ##########################
 2400         99         5          1899            1600         6.6    13224   -2924  #####################
 3200         89         4          2091            2906         7.0    15489   +2265  #########################
 4000        109         5          1673            1682         8.2    16240    +751  ##########################
 4800        105         7          1764             859         8.5    16342    +102  ##########################
 5600        102         3          1851            2048         6.8    14094   -2248  #######################
 6400         84         5          2154            2848         6.7    15525   +1431  #########################
 7200        106         6          1925            4368         7.6    16046    +521  ##########################
 8000        101         4          1868            5375         8.2    15177    -869  ########################
 8800         81         6          2264            7711         6.8    15836    +659  #########################
 9600         94         4          2018            9272         7.1    15353    -483  #########################
10400        114         3          1923           10926         7.5    13861   -1492  ######################
11200         80         2          2073           11220         6.9    17261   +3400  ############################
12000         96         4          2389           15306         7.1    14765   -2496  ########################
12800         92         4          1723           15266         8.9    17663   +2898  ############################
13600         90         7          2360           18468         5.0    12741   -4922  ####################
14400        102         8          1959           19976         6.9    13826   +1085  ######################
15200         92         7          1969           19769         8.1    16567   +2741  ##########################
16000         90         6          2298           22152         6.3    16011    -556  ##########################
16800         98         7          2056           23521         6.4    14016   -1995  ######################
17600         91         5          2024           24100         7.9    17345   +3329  ############################
18400         89         2          2235           26475         6.8    16413    -932  ##########################
19200         98         6          2299           30175         8.3    15408   -1005  #########################
20000         87         3          1931           28816         8.6    19119   +3711  ##############################
20800         93         3          2504            7450         8.0    16191   -2928  ##########################
21600         87         4           943             128         3.3     2367  -13824  ####
21822          9         3            35               0         2.3        0   -2367

         writes  mean wait  pauses  ticks paused  ticks merging  installed  rejected  abandoned  answers rejected
owner 1   80000      252.7      41          5841          12136        308         1          1                15
owner 2   80000      487.8      42          6524          12431        302         3          2                 7
owner 3   80000      420.1      43          6453          12235        306         2          1                10
owner 4   80000      380.6      42          6322          12201        309         4          5                11
owner 5   80000      651.1      42          7377          12375        304         4          9                16
owner 6   80000      367.3      40          5978          12488        306         4          4                28
owner 7   80000      293.1      42          5916          12278        308         2          1                11
owner 8   80000      260.4      42          6258          11855        301         3          4                11

The run ended at tick 21822. Deletion markers dropped: 94041.
Messages sent: 47212. Lost: 989. Repeated: 960.
Reads checked: 763653. Wrong answers: 0.
