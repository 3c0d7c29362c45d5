# mergefarm

Simulates database nodes (*owners*) that send the merging of their sorted files to idle *helpers*,
while writes keep arriving. An owner divides a large merge by key range, and checks the results
against its table as it is when they return. Helpers crash, stall and answer after being replaced,
and the network delays, loses and repeats messages.

    stet build -o mergefarm
    ./mergefarm                              # 2 owners and 4 unreliable helpers
    ./mergefarm -q --helpers 0               # merging takes its time from the customers
    ./mergefarm -q --helpers 1 --writes 8    # the backlog grows, and writers are paused
    ./mergefarm -v --stalls 60 --seed 7      # every plan, and who is given each part
    ./mergefarm --backup 10 --costs          # late parts are raced, and helpers' time is added up
    ./mergefarm -q --pause 6                 # writers are paused at 6 files in level 0
    ./mergefarm --help

It prints each install, rejection, pause and fault as it happens. These lines are from `--pause 6`:

      1407  owner 1    PAUSED writers: level 0 has 6 files
      1430  owner 1    released the inputs of merge 9, which is overdue
      1536  owner 1    installed merge 10 in level 1: 6 parts (2 by itself), 14 -> 17 files, 3484 -> 3395 entries
      1536  owner 1    resumed writers after 129 ticks
      1624  owner 1    REJECTED merge 9: another merge has replaced its inputs

Then come a timeline for all of the owners together, and each one's totals:

    tick  installed  rejected  ticks paused  writes waiting  files/read  backlog  change
    1500          0         0            93             368         5.7     1536    +256  ##################
    1600          5         0            36             256         4.8     1822    +286  ######################
    1700          3         1            37             144         6.3     2560    +738  ##############################

The first three counts are since the row above, and `rejected` includes both whole merges and single
answers. `backlog` is the number of entries that are due to be merged down a level. `mean wait`, in
the totals, is the ticks that a write waited to be taken. No number in the output has a separator.

A helper serves the first order to arrive, so owners take turns at being first. They stand in a
queue, and each tick's messages go onto the network in its order. When two or more have sent an
order, the one of those that's nearest the front moves to the back. One run can still be unlucky for
an owner, so average over seeds. For `-q --owners 8 --ticks 20000 --delay 1`, over seeds 1 to 20,
each owner's mean wait averages between 399 and 461 ticks.

The queue has a known limit. With one key, no faults and a perfect network, owners can fall into a
cycle that keeps some of them worse off:

    ./mergefarm -q --owners 4 --helpers 1 --writes 7 --ticks 30000 --keys 1 \
      --crashes 0 --stalls 0 --delay 1 --loss 0 --repeats 0

Over seeds 1 to 20, those four owners merge by themselves for an average of 2561, 458, 913 and 1820
ticks. The default `--keys` or `--loss` evens that out.

`--pause N` pauses an owner's writers while its level 0 has N files. N is from 1 to 100, and is 8 by
default. A higher limit makes writes wait less, and a lower one leaves a read fewer files to search.
Raising it doesn't put off merging, since level 0 is still due at 4 files. With a limit below 4,
it's due at N files, or else writers would be paused for good.

With `--backup N`, a part that has overrun by more than N ticks is also given to another worker, up
to three at once. The first answer is kept, and the losers are told to stop. `--costs` adds two last
lines. For `-q --ticks 20000 --helpers 32 --stalls 40`, `--backup 10` cuts the ticks paused from
19826 to 45, and they read:

    Helper ticks used: 39842. Wasted: 27445. Down: 263936. Idle: 314121.
    Backups: 944. Won: 491.

A helper's tick is *used* if it went into an answer that was installed, *wasted* if it went into any
other merging, and *down* during a crash or a stall. A backup has *won* if its answer was kept.
NOTES.md has the exact rules.

An owner takes a part back after more than 20 ticks of silence, however slow the network is. So from
`--delay 9` up, parts can be taken back from healthy helpers.

Owners times helpers may be at most 1000000, since each idle helper sends an offer to every owner.
More is a bad option. A very long `--delay` takes more memory, since messages are held until they
arrive. Memory also grows with the writes and snapshots of all of the owners together, and nothing
limits those: `--owners 65535 --helpers 15 --ticks 100` takes about 4 GB.

The exit code is 2 for a bad option. It's 1 if a simulated customer got a wrong answer, which would
be a bug. It's 101 if the output can't be written, except that a closed pipe, as with `| head`,
gives 141.

A run of 1.6 million writes over a million keys takes about 8 seconds. Planning and installing a
merge still go through the table's list of files, which shows once a table has millions of keys: 4
million in one table take about a minute.

## What's proved
These hold of each owner and of their queue, for any table, any choice of files to merge, and any
order in which writes, messages and ticks arrive.

A *worker* is a helper or the owner itself. Each time that a worker is given a part of a merge, it
gets an *order*, which says what to merge, and a *ticket*, which names that attempt. It *has* the
part until the owner ends the attempt, though a replaced helper may go on merging after that.

**Reads**
- A read gives the last write to its key, as of now or as of its snapshot. Closing a snapshot leaves
  every other one open.
- Nothing else that an owner does changes an answer for a current reader or an open snapshot. That
  includes a flush and an install.
- If an install drops a deletion marker that any of those readers relies on, no older value of that
  key is left in the table.

**Installs**
- An owner's files change in just two ways: a write adds one file to level 0, or the last answer to
  a merge installs the whole of it. That needs all of its inputs to be still in the table. It
  removes exactly those, and adds the outputs of all of its parts. A rejected merge changes no file.
- An owner keeps each answer that it was waiting for, for as long as that merge lasts.
- It abandons a merge only if one of the inputs has been replaced. That's proved of writes,
  snapshots and each of the timed rules. That a merge isn't thrown away as a message arrives, or as
  the owner finishes a part itself, is only tested.
- A merge that fits is installed as soon as its last answer arrives. It fits if its inputs are
  current, its parts cover every key once, and it allowed for every open snapshot and for every file
  that might need a marker which it dropped.
- The parts and orders that an owner gives out meet those conditions while the inputs are current.
  No later write, flush or snapshot makes a result stop fitting. Only an install can.

**Helpers that are replaced**
- A ticket is given to just one worker, with the order for the part that it names. It's never used
  again, for other work or another worker.
- Once an attempt has answered or been taken back, or its merge is over, it stays ended. An answer
  with that ticket leaves the owner unchanged.
- An owner stops work on its own part of a merge that it abandons.

**Backups and stops**
- At most three workers have a part at once, and none has it twice. With backups off, only one
  does.
- The first answer from a worker that still has the part is kept, and no other takes its place.
  Every other attempt at the part ends then, so a loser's answer is never used.
- At that moment the owner drops its own work on the part, and sends a stop to each losing helper,
  with that helper's own ticket. It sends no other stops.
- When a helper acts on a stop, it drops its part just if the stop has that part's owner and ticket.
  Any other stop leaves it unchanged.

**Pauses**
- Writers are paused just while level 0 has as many files as the owner's limit, and it never has
  more.
- Whatever the limit, an owner whose writers are paused has a merge planned or under way. That it
  gets done, and that the pause ends, are only tested.

**Turns**
- The queue starts in order of number, and always has each owner just once. It lines up all of their
  messages in its order, and each owner's keep their own order.
- If two or more owners sent an order, the foremost of those moves to the back. Otherwise the queue
  stays as it is. Telling an order from a stop is only tested.
- An owner whose order went out behind another's moves up one place, and one that sent no order
  never moves back.

### Where the proofs stop
- They're about one node or the queue, and about calls that return. The rest of a helper's rules,
  the network and the loop that joins them are only tested, including that a helper answers with its
  own ticket and that order's result. An owner knows an answer by its ticket, and not by its sender.
- They rest on a result being made by the real merge code, which its type ensures here. A helper
  that forged one isn't simulated.
- They don't say that a merge is planned before writers are paused, or that an answer ever arrives.

## What's only tested
- That every write is taken and the backlog clears, even if no message ever arrives, or if any
  number of helpers ignore, refuse or hang on every order.
- That in a whole cluster, a merge is only rejected after another has been installed.
- That a merge does remove hidden entries and spent markers.
- The choice of merges, the sizes of their parts, who is given each, and when helpers are replaced.
- When a part is backed up, and on whom. That each loser is sent only one stop, when it acts on it,
  and that in a whole cluster no stop ends work that's still wanted.
- That the network gets the messages as the queue lined them up, and that owners with the same
  workload fare about the same.
- The counts that `--costs` prints.
- That `--pause` and `--backup` reach every owner, and that backups are off without `--backup`.
- That a run without `--pause` is the same as one with `--pause 8`.
- That runs with one owner or no helpers are as they were before `--backup`, `--pause` and turns.
- That a write costs at most 6 times as much in a run of 160,000 ticks as in one of 10,000.
- The network, the faults, the customers, and that a seed repeats its run.
- The options, the exit code, and the events and numbers that are printed.

## What's checked as it runs
Every run checks the customers' reads against their own record of what they wrote: one key in each
tick, and every key that was written at the end. It would panic on a write while writers are paused,
on closing a snapshot that isn't open, or on a ticket for a part that its merge doesn't have.

## Where things are in src/
| | |
|-|-|
| The data | runs, tables, shelves, merges, install_proof |
| An owner's rules | owners, owner_terms, jobs, parts, plans |
| A helper's rules | helpers, work |
| What nodes say | messages, events |
| The simulated world | clusters, turns, network, machines, customers |
| The command | main, narration, reports |
