# mergefarm

Simulates database nodes (*owners*) that send the merging of their sorted files to idle *helpers*,
while writes keep arriving. An owner divides a large merge by key range, and checks the results
against its table as it is when they return. Helpers crash, stall and answer after being replaced,
and the network delays, loses and repeats messages.

    stet build -o mergefarm
    ./mergefarm                              # 2 owners and 4 unreliable helpers
    ./mergefarm -q --helpers 0               # merging takes its time from the customers
    ./mergefarm -q --helpers 1 --writes 8    # the backlog grows, and writers are paused
    ./mergefarm -v --stalls 60 --seed 7      # every plan, and who is given each part
    ./mergefarm --help

It prints each install, rejection, pause and fault as it happens. These lines are from the first run:

      1249  owner 2    released the inputs of merge 7, which is overdue
      1299  owner 2    REJECTED merge 8: another merge has replaced its inputs
      1535  owner 1    PAUSED writers: level 0 has 8 files
      1547  owner 1    installed merge 10 in level 1: 6 parts, 14 -> 17 files, 3491 -> 3382 entries, 9 markers dropped
      1547  owner 1    resumed writers after 12 ticks

Then come a timeline for all of the owners together, and each one's totals:

    tick  installed  rejected  ticks paused  writes waiting  files/read  backlog  change
    1500          4         0             0               0         6.2     1792    -768  ##################
    1600          2         0            12               0         5.3     2575    +783  ##########################
    1700         10         1             0               0         4.3     1024   -1551  ##########

The first three counts are since the row above, and `rejected` includes both whole merges and single
answers. `backlog` is the number of entries that are due to be merged down a level. `mean wait`, in
the totals, is the ticks that a write waited to be taken.

The exit code is 2 for a bad option. It's 1 if a simulated customer got a wrong answer, which would
be a bug. A run of 1.6 million writes over a million keys takes about 20 seconds.

## What's proved
For every table, and every choice of files to merge:
- A read gives the last write to its key as of now or as of its snapshot, and a flush changes no
  answer.
- Installing a merge changes no answer for a current reader or an open snapshot. Nor does anything
  else that an owner does when a message arrives or time passes.
- If an install drops a deletion marker that any of those readers relies on, no older value of that
  key is left in the table.
- An install succeeds only if all of its inputs are still in the table. It then removes exactly
  those, and adds the outputs of all of its parts. A rejected one changes nothing.
- Once an attempt at a part has been given up, that part never accepts its answer. An owner is left
  unchanged by any answer but the one from the part's current attempt.

These rest on a result being made by the real merge code, which its type ensures here. A helper that
forged one isn't simulated.

## What's only tested
- That a merge which fits is accepted, and that it does remove hidden entries and spent markers.
- The choice and division of merges, and when helpers are replaced and writers are paused.
- That every write is taken and the backlog clears, even if no helper or message ever works.
- The network, the faults, the report, and that a seed repeats its run.

Every run also checks the customers' reads against their own record of what they wrote: one key in
each tick, and every key at the end.

## Where things are in src/
| | |
|-|-|
| The data | runs, tables, merges, install_proof |
| An owner's rules | owners, jobs, parts, plans |
| A helper's rules | helpers, work |
| What nodes say | messages, events |
| The simulated world | clusters, network, machines, customers |
| The command | main, narration, reports |
