# Reviews

## 2027-01-09, after `--pause`
**No bug found.**

### What I tried
- The 16 given cases, and README.md's sample output. All match.
- 5,000 runs of mixed options, including their edges: `--pause` 1 to 100, with and without backups,
  1 to 4294967295 keys, every write a deletion, every helper failing, every message lost or
  repeated, and long delays. A separate script replayed each `--verbose` log. No file was replaced
  twice, each rejection's reason fitted the log, every pause ended, every write was taken, and the
  backlog ended at 0. The timeline and totals agreed with the events, and the costs added up.
- Bad and extreme values for the options, and runs with no ticks or no writes.
- The most helpers and snapshots, 1,000 owners, one busy key, and long overloads.
- Limits compared on the same seeds. A higher one cuts the wait on average, though not on every
  seed: `--seed 22` waits longer at `--pause 8` than at 6.

### For the owner to decide
README.md or NOTES.md gives the rule behind each of these, so I don't count them as bugs.
- **`--pause` below 4 also merges sooner.** Level 0 is then due at N files, so comparing 1, 2 or 3
  with a higher limit changes two things at once. This is the open question in NOTES.md.
- **A slow network looks like failing helpers.** The 20 ticks of silence don't grow with `--delay`.
  With `--delay 25 --crashes 0 --stalls 0 --loss 0 --repeats 0 --costs`, 166 parts are taken back
  from healthy helpers, and 1,511 of their 2,414 merging ticks are wasted.
- **Very large runs take minutes, and `-q` prints nothing meanwhile.** With several running at once,
  4 million writes to one table took 80 s. `--owners 1000 --helpers 1000` took 112 s and 1.2 GB, for
  222 million messages. `--snapshots 65535` took 263 s, for a billion checked reads.
- **It isn't proved that a merge survives an answer.** In a scratch copy, I had an owner throw away
  a current merge when an answer other than its last came in. All 195 claims were still proved, and
  a test caught it. The program as committed doesn't do this. Is a claim for it wanted?

## 2027-01-09, a second look
**No bug found.**

### What I tried
- NOTES.md's rules for owners and helpers, tick by tick, in 1,040 runs of mixed options. A scratch
  copy also printed each message and the table's files, and its other output matched the committed
  program's. From the plans, faults and arriving messages, a separate script worked out each
  hand-out, backup, stop, take-back, overdue or abandoned merge, rejected answer and heartbeat. All
  agreed, and the runs reached each of the reasons for an owner to do a part itself.
- In those runs, each of the six numbers of `--costs`, the writes taken in each tick, `mean wait`
  and `ticks merging`, and in 1,000 of them `backlog` and `writes waiting`. Files never overlapped
  within a level deeper than 0, and no level ended over its share.
- 1,000 more sets of options, against builds from before `--backup` and before `--pause`. The output
  was the same, byte for byte. `--backup 4294967295` changed nothing, and `-q` and `--costs` only
  left out or added their lines.
- Oddly written, repeated and unfinished options, the extreme seeds, a terminal, an empty
  environment and one processor. A full or closed output gives a message and exit code 101.
- Time and memory while changing one option at a time, up to 65,535 owners.

### For the owner to decide
No rule forbids either of these, so I don't count them as bugs.
- **Owners with low numbers get more of the helpers.** A helper serves "the first to ask", and of
  the orders that are sent and arrive together, that's always the lowest-numbered owner's. So owners
  with the same workload fare differently, and README.md and NOTES.md don't warn of it. With
  `-q --owners 8 --ticks 20000 --delay 1`, owner 1's mean wait is 14.2 ticks and owner 8's is
  1181.3. With the default delay, over seeds 1 to 20, they average 312 and 695, and owner 8 waits
  longer on 19 of the seeds. Should ties be drawn by lot? That would change today's runs.
- **Options that are allowed can need more memory than a machine has.** Each idle helper sends an
  offer to every owner, and a message is held until it arrives. `--owners 2000 --helpers 2000
  --ticks 1` takes 1.2 GB, so 10,000 of each would take about 30 GB, which I didn't run.
  `--owners 1 --helpers 1000 --ticks 50000 --keys 4294967295 --delay 4294967295` takes 4 GB.
