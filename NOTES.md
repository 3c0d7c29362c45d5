# Notes

## Open questions about the spec
- Is the queue enough for rule 13 when nothing is left to chance? With one key, no faults and a
  perfect network, owners can fall into a cycle that keeps some of them worse off. Take
  `--owners 4 --helpers 1 --writes 7 --ticks 30000 --keys 1 --delay 1`, with `--crashes`,
  `--stalls`, `--loss` and `--repeats` at 0. Over seeds 1 to 20, the owners merge by themselves for
  2561, 458, 913 and 1820 ticks. The default `--keys` or `--loss` evens that out. The queue's rule
  was given exactly, so it's followed here too.

## Rules that must always hold
1. A read finds the last thing that was written to its key, as of now or as of its snapshot.
2. Installing a merge changes no answer for a current reader or an open snapshot.
3. What I deleted stays deleted: a deletion marker is dropped only when no older value could
   resurface.
4. A divided merge replaces its inputs all at once, and only if they are still current. A rejected
   one changes nothing.
5. An answer from a helper that has been replaced is never used.
6. Writers may be paused, but never for good: whatever the helpers and the network do, every write
   is taken in the end, and the backlog clears.
7. The same options give the same run. A seed gives each owner the same writes, whatever the helpers
   and the network do.
8. However many workers race for a part, only one answer is kept, and a loser's is never used.
9. A stop, however late or repeated, ends only the attempt that it was sent for.
10. Without `--backup`, no part is backed up and no stop is sent. `--costs` only adds its lines,
    whose four counts add up to the helpers times the run's length.
11. Writers are paused just while level 0 has `--pause` files, and it never has more.
12. A run without `--pause` is the same as one with `--pause 8`.
13. Owners take turns: no owner gets more of the helpers because of its number.
14. Taking turns changes no run that has one owner, or no helpers.

## Other rules
- Owners don't crash, and save nothing. Helpers neither lie nor hang for ever, so rules 5, 6 and 8
  are about honest ones, and an owner doesn't check the entries in a result.
- A replaced helper's answer is rejected even if it would fit.
- Every 256 writes make a file in level 0. It's due to be merged at 4 files, or at `--pause` files
  if that's fewer, and counts as backlog from then. All of its files go down together.
- A paused writer's writes wait, and none is refused. The line for a pause gives the limit, as in
  "has 12 files" or "has 1 file".
- Level 1's share is 2,048 entries, and each deeper level's is 4 times the last. A level that's over
  its share sends down the file with the oldest entry. Nothing is merged into a level that has more
  than twice its share.
- A merge has one part for each 512 entries. One key's entries are never split between parts or
  files.
- Any node merges 25 entries in a tick, and does one part at a time. Every node can read every file,
  so a message takes no longer for a large part.
- Helpers offer themselves to every owner, and serve the first to ask. They report every 5 ticks.
- An owner takes a part back after hearing nothing of it for more than 20 ticks, whatever `--delay`
  is. So a lost order or a lost answer costs the same as a crash, and the part is done again.
- An owner does a part itself if no helper is idle 150 ticks after the merge was planned, or if none
  is idle while writers are paused. It also does one that has been taken back 3 times after a
  silence, one that has been sent out 50 times in all, and every part if there are no helpers.
- A merge reserves its inputs until one helper has had a part of it for more than 120 ticks. After
  that another merge may use them, and the first to finish is installed. The other is rejected when
  its last part returns, or abandoned if it has a part that nobody is working on.
- An owner does a whole merge itself if 3 earlier merges that move some of the same files to the
  same level are overdue.
- Whether another file may hold an older value is judged by its key range and its oldest entry,
  without reading it. So a marker is sometimes kept, or a merge rejected and planned again, when
  there was no such value. A marker that's kept waits for its file's next merge.
- A crash or a stall lasts 30 to 400 ticks. Half of the stalls are silent, and in the rest the
  helper still sends heartbeats.
- Keys are chosen evenly. A snapshot lasts up to 600 ticks, and then another is opened.
- After `--ticks`, the run goes on, faults and all, until every write is taken and no merge is due
  or under way.

### Taking turns
- The queue starts in order of number. Each owner's own messages keep their order, and the helpers'
  messages follow all of the owners'.
- The queue changes only after a tick in which two or more owners sent an order. It makes no
  difference which helpers were asked, or whether the orders arrive. A backup's order counts, and a
  stop doesn't.
- Events and totals are printed by owner number, whatever the queue's order.

### With `--backup N`
- A part is late when only helpers have it, and each has had it for more than N ticks plus the ticks
  that merging it takes.
- A late part is also given to the idle helper with the newest offer, of those that don't have it.
  If no helper can be asked and writers are paused, the owner takes it, unless it's already merging.
- At most three workers have a part at once. A merge whose inputs have been replaced gets no
  backups.
- In each tick, parts that nobody has are handed out first. Backups follow, oldest merge first, in
  the order of its parts.
- A silent or busy helper loses the part, and the others carry on. The limits of 3 silences, 50
  attempts and 3 overdue tries count backups and apply to them. Any one helper can make a merge
  overdue.
- The first answer from a worker that still has the part is kept, and the others are replaced at
  that moment. "It had already been received" is only for a repeat of the answer that was kept.
- In that tick, the owner drops its own losing work, and sends one stop to each losing helper, in
  the order that they were given the part. No other stops are sent, not even for an abandoned merge.
  The network treats a stop like any message.
- A helper acts on a stop after that tick's merging, or if it's stalled, in its first tick after the
  stall. It drops the part and any fault still to come in it, and offers itself at once. It ignores
  a stop for work that it doesn't have.
- A helper takes stops and orders in the order that they arrived. So an order that's ahead of a stop
  is turned down, and a stop that has overtaken its own order is ignored.

### With `--costs`
- A helper's tick is down if it's crashed or stalled. Otherwise it's used if spent merging an answer
  that was installed, and wasted if spent on any other merging. The rest are idle, including the
  tick in which an idle helper takes an order.
- If a repeated order makes a helper merge a part twice, at most one of those counts as used.
- Backups counts those given out, the owners' own included. Won counts those whose answer was kept,
  whatever then became of the merge.
