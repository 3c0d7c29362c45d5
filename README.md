# mergefarm

A busy database piles up sorted files, and has to merge them to keep its reads fast. But merging
takes time from its customers. This program simulates database nodes that send that work to other,
idle nodes, while writes keep arriving. Those helpers crash, stall and answer too late, and the
network delays, loses and repeats messages. A run shows which results were installed or rejected,
whether the merging kept up, and how long writers had to wait.

## How it works
Time is simulated, and passes in steps called *ticks*.

Each database node is the *owner* of one table. A write makes an *entry*, which is either a key's
new value or a *deletion marker*. A reader sees the newest entries, or else holds a *snapshot* and
sees the table as it was when that was opened.

An owner keeps new entries in memory, and then *flushes* them to a sorted file. Files are arranged
in levels, and new ones go in *level 0*, where a read may have to search them all. A *merge*
combines some files, its *inputs*, into new ones in the next level down, and leaves out the entries
that no reader needs. If level 0 fills up first, the owner pauses its writers.

The owner divides a large merge by key range into *parts*, and gives each to a *helper* that has
offered itself. As a last resort it does a part itself, and takes fewer writes meanwhile. When all
of the answers are back, it checks them against the table as it is then. If they still fit, it
*installs* the merge, which replaces all of the inputs at once. Otherwise it rejects the merge.

## Running it
This builds the program, and runs one busy owner with four helpers that often stall:

    stet build -o mergefarm
    ./mergefarm --owners 1 --writes 8 --ticks 260 --stalls 50 --helpers 4 --seed 464

The same options always give the same run, so it prints:

      tick  node       event
       135  helper 1   stalled in silence until tick 527
       140  helper 4   stalled until tick 378, but still sends heartbeats
       153  owner 1    took merge 1 part 1 back from helper 1, having heard nothing of it
       167  helper 3   stalled until tick 433, but still sends heartbeats
       249  owner 1    released the inputs of merge 1, which is overdue
       255  owner 1    PAUSED writers: level 0 has 8 files
       274  helper 2   stalled until tick 389, but still sends heartbeats
       370  owner 1    released the inputs of merge 2, which is overdue
       391  owner 1    installed merge 2 in level 1: 3 parts (2 by itself), 7 -> 9 files, 1792 -> 1686 entries, 2 markers dropped
       391  owner 1    resumed writers after 136 ticks
       391  owner 1    abandoned merge 3: another merge has replaced its inputs
       443  owner 1    REJECTED merge 1: another merge has replaced its inputs

    tick  installed  rejected  ticks paused  writes waiting  files/read  backlog  change
      50          0         0             0               0         1.0        0       0
     100          0         0             0               0         3.0        0       0
     150          0         0             0               0         4.0     1024   +1024  ###############
     200          0         0             0               0         5.9     1536    +512  #######################
     250          0         0             0               0         6.9     1792    +256  ###########################
     300          0         0            45              32         7.9     2048    +256  ##############################
     350          0         0            50              32         7.9     2048       0  ##############################
     400          1         0            41               0         2.0        0   -2048
     444          0         1             0               0         2.0        0       0

             writes  mean wait  pauses  ticks paused  ticks merging  installed  rejected  abandoned  answers rejected
    owner 1    2080        2.1       1           136             71          1         1          1                 0

    The run ended at tick 444. Deletion markers dropped: 2.
    Messages sent: 305. Lost: 4. Repeated: 4.
    Reads checked: 6954. Wrong answers: 0.

**The events** come first. Here merge 1 is held up by stalled helpers. Once it's overdue, the owner
lets another merge use the same files, and that happens to merge 2 as well. Meanwhile level 0 fills
up, so writers are paused. Merge 2 finishes first and is installed, which ends the pause. Merges 3
and 1 have lost their inputs, so one is abandoned, and the other is rejected when it returns.

**The timeline** is for all of the owners together. Its first three counts are since the row above,
and `rejected` includes both whole merges and single answers. `files/read` is how many files a read
has to search, on average. `backlog` is the number of entries that are due to be merged down a
level, and the bar draws it. Writes stop arriving at tick 260, and the run goes on until they've all
been taken and no merge is left.

**The totals** have a row for each owner. `mean wait` is the ticks that a write waited to be taken,
and `ticks merging` is the time that the owner spent doing parts itself. In the last line, the
simulated customers have checked their reads against what they wrote. No number in the output has a
separator.

## Options
`./mergefarm --help` lists them all. With none, there are 2 owners and 4 unreliable helpers. `-q`
leaves out the events, and `-v` adds each plan, and who is given each part.

### Pausing writers
`--pause N` pauses an owner's writers while its level 0 has N files. N is from 1 to 100, and is 8 by
default. A higher limit makes writes wait less, and a lower one leaves a read fewer files to search.
Raising it doesn't put off merging, since level 0 is still due to be merged at 4 files. With a limit
below 4, it's due at N files, or else writers would be paused for good.

### Backing up late parts
With `--backup N`, a part that has overrun by more than N ticks is also given to another helper, or
to the owner itself. Up to three can have it at once. The first answer is kept, and the losers are
told to stop. Backups are off without this option.

### Counting the costs
`--costs` adds two last lines, and changes nothing else. For example, with
`-q --ticks 20000 --helpers 32 --stalls 40`, adding `--backup 10` cuts the ticks paused from 19826
to 45, and `--costs` shows the price:

    Helper ticks used: 39842. Wasted: 27445. Down: 263936. Idle: 314121.
    Backups: 944. Won: 491.

A helper's tick is *used* if it went into an answer that was installed, *wasted* if it went into any
other merging, *down* during a crash or a stall, and otherwise *idle*. A backup has *won* if its
answer was kept.

### Sharing helpers among owners
An owner gives a helper a part by sending it an *order*, which says what to merge. A helper serves
the first order to arrive, so owners take turns at being first. They stand in a queue, and each
tick's messages go onto the network in its order. When two or more have sent an order, the one of
those that's nearest the front moves to the back.

One run can still be unlucky for an owner, so average over seeds. For
`-q --owners 8 --ticks 20000 --delay 1`, over seeds 1 to 20, each owner's mean wait averages between
399 and 461 ticks.

## Limits
The queue has a known limit. With one key, no faults and a perfect network, owners can fall into a
cycle that keeps some of them worse off:

    ./mergefarm -q --owners 4 --helpers 1 --writes 7 --ticks 30000 --keys 1 \
      --crashes 0 --stalls 0 --delay 1 --loss 0 --repeats 0

Over seeds 1 to 20, those four owners merge by themselves for an average of 2561, 458, 913 and 1820
ticks. The default `--keys` or `--loss` evens that out.

An owner takes a part back after more than 20 ticks of silence, however slow the network is. So from
`--delay 9` up, parts can be taken back from healthy helpers.

Owners times helpers may be at most 1000000, since each idle helper sends an offer to every owner.
More is a bad option. A very long `--delay` takes more memory, since messages are held until they
arrive. Memory also grows with the writes and snapshots of all of the owners together, and nothing
limits those: `--owners 65535 --helpers 15 --ticks 100` takes about 4 GB.

A run of 1.6 million writes over a million keys takes about 8 seconds. Planning and installing a
merge go through the table's list of files, which shows once a table has millions of keys: 4 million
in one table take about a minute.

## Exit codes
The exit code is 0 after a normal run, and 2 for a bad option. It's 1 if a simulated customer got a
wrong answer, which would be a bug. It's 101 if the output can't be written, except that a closed
pipe, as with `| head`, gives 141.

## What's proved
`stet prove` shows that these hold of each owner and of their queue, for any table, any choice of
files to merge, and any order in which writes, messages and ticks arrive.

A *worker* is a helper or the owner itself. Each time that a worker is given a part of a merge, it
gets an order and a *ticket*, which names that attempt. It *has* the part until the owner ends the
attempt, though a replaced helper may go on merging after that. A *stop* is the message that tells a
helper to drop an attempt.

**Reads**
- A read gives the last write to its key, as of now or as of its snapshot. Closing a snapshot leaves
  every other one open.
- Nothing else that an owner does changes an answer for a current reader or an open snapshot. That
  includes a flush and an install.
- If an install drops a deletion marker that any of those readers relies on, no older value of that
  key is left in the table.

**Installs**
- An owner's files change in just two ways: a write adds one file to level 0, or the last answer to
  a merge installs the whole of it. That needs all of its inputs to be still in the table. It
  removes exactly those, and adds the outputs of all of its parts. A rejected merge changes no file.
- An owner keeps each answer that it was waiting for, for as long as that merge lasts.
- It abandons a merge only if one of the inputs has been replaced. That's proved of writes,
  snapshots and each of the timed rules. That a merge isn't thrown away as a message arrives, or as
  the owner finishes a part itself, is only tested.
- A merge that fits is installed as soon as its last answer arrives. It fits if its inputs are
  current, its parts cover every key once, and it allowed for every open snapshot and for every file
  that might need a marker which it dropped.
- The parts and orders that an owner gives out meet those conditions while the inputs are current.
  No later write, flush or snapshot makes a result stop fitting. Only an install can.

**Helpers that are replaced**
- A ticket is given to just one worker, with the order for the part that it names. It's never used
  again, for other work or another worker.
- Once an attempt has answered or been taken back, or its merge is over, it stays ended. An answer
  with that ticket changes nothing in the owner but the events that it reports.
- An owner stops work on its own part of a merge that it abandons.

**Backups and stops**
- At most three workers have a part at once, and none has it twice. With backups off, only one
  does.
- The first answer from a worker that still has the part is kept, and no other takes its place.
  Every other attempt at the part ends then, so a loser's answer is never used.
- At that moment the owner drops its own work on the part, and sends a stop to each losing helper,
  with that helper's own ticket. It sends no other stops.
- When a helper acts on a stop, it drops its part just if the stop has that part's owner and ticket.
  Any other stop leaves it unchanged.

**Pauses**
- Writers are paused just while level 0 has as many files as the owner's limit, and it never has
  more.
- Whatever the limit, an owner whose writers are paused has a merge planned or under way. That it
  gets done, and that the pause ends, are only tested.

**Turns**
- The queue starts in order of number, and always has each owner just once. It lines up all of their
  messages in its order, and each owner's keep their own order.
- If two or more owners sent an order, the foremost of those moves to the back. Otherwise the queue
  stays as it is. Telling an order from a stop is only tested.
- An owner whose order went out behind another's moves up one place, and one that sent no order
  never moves back.

### Where the proofs stop
- They're about one node or the queue, and about calls that return. The rest of a helper's rules,
  the network and the loop that joins them are only tested, including that a helper answers with its
  own ticket and that order's result. An owner knows an answer by its ticket, and not by its sender.
- They rest on a result being made by the real merge code, which its type ensures here. A helper
  that forged one isn't simulated.
- They don't say that a merge is planned before writers are paused, or that an answer ever arrives.

## What's only tested
`stet test --scripts` tries these on many runs, but they aren't proved.

- That every write is taken and the backlog clears, even if no message ever arrives, or if any
  number of helpers ignore, refuse or hang on every order.
- That in a whole cluster, a merge is only rejected after another has been installed.
- That a merge does remove hidden entries and spent markers.
- The choice of merges, the sizes of their parts, who is given each, and when helpers are replaced.
- When a part is backed up, and on whom. That each loser is sent only one stop, when it acts on it,
  and that in a whole cluster no stop ends work that's still wanted.
- That the network gets the messages as the queue lined them up, and that owners with the same
  workload fare about the same.
- The counts that `--costs` prints.
- That `--pause` and `--backup` reach every owner, and that backups are off without `--backup`.
- That a run without `--pause` is the same as one with `--pause 8`.
- That certain whole runs, including the example above, print exactly what they're expected to.
- That a write costs at most 6 times as much in a run of 160,000 ticks as in one of 10,000.
- The network, the faults, the customers, and that a seed repeats its run.
- The options, the exit code, and the events and numbers that are printed.

## What's checked as it runs
Every run checks the customers' reads against their own record of what they wrote: one key in each
tick, and every key that was written at the end. It would panic on a write while writers are paused,
on closing a snapshot that isn't open, or on a ticket for a part that its merge doesn't have.

## Where things are
NOTES.md has the rules that must always hold, and the finer ones that this page leaves out. These
modules are in src/, each with any tests of its own beside it:

| | |
|-|-|
| The data | runs, tables, shelves, merges, install_proof |
| An owner's rules | owners (with the files in owner/), jobs, parts, plans |
| A helper's rules | helpers, work |
| What nodes say | messages, events |
| The simulated world | clusters, turns, network, machines, customers, chances |
| The command | main, narration, statistics |
| What the tests share | samples, printouts, and the expected outputs in golden/ |

The scripts in test/ run the built program, and their own expected outputs are in test/golden/.
