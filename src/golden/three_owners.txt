  tick  node       event
   127  owner 1    planned merge 1 into level 1, in 1 part: #1 #2 #3 #4
   127  owner 2    planned merge 1 into level 1, in 1 part: #1 #2 #3 #4
   127  owner 3    planned merge 1 into level 1, in 1 part: #1 #2 #3 #4
   128  owner 1    gave merge 1 part 1 to helper 1
   128  owner 2    gave merge 1 part 1 to helper 1
   128  owner 3    gave merge 1 part 1 to helper 1
   171  owner 1    installed merge 1 in level 1: 1 part, 4 -> 1 files, 1024 -> 1 entries
   171  owner 2    gave merge 1 part 1 to helper 1
   171  owner 3    gave merge 1 part 1 to helper 1
   214  owner 2    installed merge 1 in level 1: 1 part, 4 -> 1 files, 1024 -> 1 entries
   214  owner 3    gave merge 1 part 1 to helper 1
   255  owner 1    planned merge 2 into level 1, in 1 part: #5 #7 #8 #9 #6
   255  owner 2    planned merge 2 into level 1, in 1 part: #5 #6 #8 #9 #7
   255  owner 3    PAUSED writers: level 0 has 8 files
   257  owner 1    gave merge 2 part 1 to helper 1
   257  owner 2    gave merge 2 part 1 to helper 1
   257  owner 3    installed merge 1 in level 1: 1 part, 4 -> 1 files, 1024 -> 1 entries
   257  owner 3    resumed writers after 2 ticks
   257  owner 3    planned merge 2 into level 1, in 1 part: #5 #6 #7 #8 #9
   257  owner 3    gave merge 2 part 1 to helper 1
   301  owner 1    gave merge 2 part 1 to helper 1
   301  owner 2    gave merge 2 part 1 to helper 1
   301  owner 3    installed merge 2 in level 1: 1 part, 5 -> 1 files, 1025 -> 1 entries
   345  owner 1    installed merge 2 in level 1: 1 part, 5 -> 1 files, 1025 -> 1 entries
   345  owner 2    gave merge 2 part 1 to helper 1
   383  owner 1    planned merge 3 into level 1, in 1 part: #10 #11 #13 #14 #12
   383  owner 2    PAUSED writers: level 0 has 8 files
   384  owner 3    planned merge 3 into level 1, in 1 part: #10 #12 #13 #14 #11
   389  owner 1    gave merge 3 part 1 to helper 1
   389  owner 2    installed merge 2 in level 1: 1 part, 5 -> 1 files, 1025 -> 1 entries
   389  owner 2    resumed writers after 6 ticks
   389  owner 2    planned merge 3 into level 1, in 1 part: #10 #11 #12 #13 #14
   389  owner 2    gave merge 3 part 1 to helper 1
   389  owner 3    gave merge 3 part 1 to helper 1
   433  owner 1    gave merge 3 part 1 to helper 1
   433  owner 2    installed merge 3 in level 1: 1 part, 5 -> 1 files, 1025 -> 1 entries
   433  owner 3    gave merge 3 part 1 to helper 1
   477  owner 1    gave merge 3 part 1 to helper 1
   477  owner 3    installed merge 3 in level 1: 1 part, 5 -> 1 files, 1025 -> 1 entries
   521  owner 1    installed merge 3 in level 1: 1 part, 5 -> 1 files, 1025 -> 1 entries

tick  installed  rejected  ticks paused  writes waiting  files/read  backlog  change
  50          0         0             0               0         1.0        0       0
 100          0         0             0               0         3.0        0       0
 150          0         0             0               0         4.0     3072   +3072  ########################
 200          1         0             0               0         5.0     3072       0  ########################
 250          1         0             0               0         5.0     1792   -1280  ##############
 300          1         0             2               8         6.0     3840   +2048  ##############################
 350          2         0             0               8         4.3     1536   -2304  ############
 400          1         0             6               0         5.0     3072   +1536  ########################
 450          1         0             0               0         3.7     2048   -1024  ################
 500          1         0             0               0         2.3     1024   -1024  ########
 522          1         0             0               0         1.0        0   -1024

         writes  mean wait  pauses  ticks paused  ticks merging  installed  rejected  abandoned  answers rejected
owner 1    3072        0.0       0             0              0          3         0          0                 0
owner 2    3072        0.0       1             6              0          3         0          0                 0
owner 3    3072        0.3       1             2              0          3         0          0                 0

The run ended at tick 522. Deletion markers dropped: 0.
Messages sent: 213. Lost: 0. Repeated: 0.
Reads checked: 1569. Wrong answers: 0.
