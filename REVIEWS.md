# Reviews

## 2027-01-09, after `--pause`
**No bug found.**

### What I tried
- The 16 given cases, and README.md's sample output. All match.
- 5,000 runs of mixed options, including their edges: `--pause` 1 to 100, with and without backups,
  1 to 4294967295 keys, every write a deletion, every helper failing, every message lost or
  repeated, and long delays. A separate script replayed each `--verbose` log. No file was replaced
  twice, each rejection's reason fitted the log, every pause ended, every write was taken, and the
  backlog ended at 0. The timeline and totals agreed with the events, and the costs added up.
- Bad and extreme values for the options, and runs with no ticks or no writes.
- The most helpers and snapshots, 1,000 owners, one busy key, and long overloads.
- Limits compared on the same seeds. A higher one cuts the wait on average, though not on every
  seed: `--seed 22` waits longer at `--pause 8` than at 6.

### For the owner to decide
README.md or NOTES.md gives the rule behind each of these, so I don't count them as bugs.
- **`--pause` below 4 also merges sooner.** Level 0 is then due at N files, so comparing 1, 2 or 3
  with a higher limit changes two things at once. This is the open question in NOTES.md.
- **A slow network looks like failing helpers.** The 20 ticks of silence don't grow with `--delay`.
  With `--delay 25 --crashes 0 --stalls 0 --loss 0 --repeats 0 --costs`, 166 parts are taken back
  from healthy helpers, and 1,511 of their 2,414 merging ticks are wasted.
- **Very large runs take minutes, and `-q` prints nothing meanwhile.** With several running at once,
  4 million writes to one table took 80 s. `--owners 1000 --helpers 1000` took 112 s and 1.2 GB, for
  222 million messages. `--snapshots 65535` took 263 s, for a billion checked reads.
- **It isn't proved that a merge survives an answer.** In a scratch copy, I had an owner throw away
  a current merge when an answer other than its last came in. All 195 claims were still proved, and
  a test caught it. The program as committed doesn't do this. Is a claim for it wanted?
