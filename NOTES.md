# Notes

## Rules that must always hold
1. A read finds the last thing that was written to its key, as of now or as of its snapshot.
2. Installing a merge changes no answer for a current reader or an open snapshot.
3. What I deleted stays deleted: a deletion marker is dropped only when no older value could
   resurface.
4. A divided merge replaces its inputs all at once, and only if they are still current. A rejected
   one changes nothing.
5. However many workers race for a part, only one answer is kept. An answer from one that has lost
   the race or been replaced is never used, even if it would fit.
6. A stop, however late or repeated, ends only the attempt that it was sent for.
7. Writers are paused just while level 0 has `--pause` files, and it never has more. They're never
   paused for good: whatever the helpers and the network do, every write is taken in the end, and
   the backlog clears.
8. Owners take turns: no owner gets more of the helpers because of its number. The exception is the
   cycle with one key, no faults and a perfect network, which README.md gives as a known limit.
9. The same options give the same run. A seed gives each owner the same writes, whatever the helpers
   and the network do.
10. The four counts of helper ticks that `--costs` prints add up to the helpers times the run's
    length.

## Other rules
README.md explains the terms, and its rules aren't repeated here.

### Writes and merges
- Every 256 writes make a file in level 0. Those files count as backlog once they're due, and they
  all go down together.
- A paused writer's writes wait, and none is refused. The line for a pause gives the limit, as in
  "has 12 files" or "has 1 file".
- Level 1's share is 2,048 entries, and each deeper level's is 4 times the last. A level that's over
  its share sends down the file with the oldest entry. Nothing is merged into a level that has more
  than twice its share.
- A merge has one part for each 512 entries. One key's entries are never split between parts or
  files.
- Whether another file may hold an older value is judged by its key range and its oldest entry,
  without reading it. So a marker is sometimes kept, or a merge rejected and planned again, when
  there was no such value. A marker that's kept waits for its file's next merge.

### Who does a part
- Any node merges 25 entries in a tick, and does one part at a time. Every node can read every file,
  so a message takes no longer for a large part.
- Helpers report every 5 ticks, and an idle one offers itself to every owner. A lost order or a lost
  answer costs the same as a crash: the part is taken back, and done again.
- An owner does a part itself if no helper is idle 150 ticks after the merge was planned, or if none
  is idle while writers are paused. It also does one that has been taken back 3 times after a
  silence, one that has been sent out 50 times in all, and every part if there are no helpers.
- A merge reserves its inputs until one helper has had a part of it for more than 120 ticks. After
  that another merge may use them, and the first to finish is installed. The other is rejected when
  its last part returns, or abandoned if it has a part that nobody is working on.
- An owner does a whole merge itself if 3 earlier merges that move some of the same files to the
  same level are overdue.

### The simulated world
- Owners don't crash, and save nothing. Helpers neither lie nor hang for ever, so rules 5 and 7 are
  about honest ones, and an owner doesn't check the entries in a result.
- A crash or a stall lasts 30 to 400 ticks. Half of the stalls are silent, and in the rest the
  helper still sends heartbeats.
- Keys are chosen evenly. A snapshot lasts up to 600 ticks, and then another is opened.
- After `--ticks`, the run goes on, faults and all, until every write is taken and no merge is due
  or under way.

### Taking turns
- In each tick, the helpers' messages go onto the network after all of the owners'.
- When the queue moves, it makes no difference which helpers were asked, or whether the orders
  arrive. A backup's order counts as an order, and a stop doesn't.
- Events and totals are printed by owner number, whatever the queue's order.

### With `--backup N`
- A part is late when only helpers have it, and each has had it for more than N ticks plus the ticks
  that merging it takes.
- A late part is also given to the idle helper with the newest offer, of those that don't have it.
  If no helper can be asked and writers are paused, the owner takes it, unless it's already merging.
- A merge whose inputs have been replaced gets no backups.
- In each tick, parts that nobody has are handed out first. Backups follow, oldest merge first, in
  the order of its parts.
- A silent or busy helper loses the part, and the others carry on. The limits of 3 silences, 50
  attempts and 3 overdue tries count backups and apply to them. Any one helper can make a merge
  overdue.
- A loser counts as replaced from the moment that another's answer is kept. "It had already been
  received" is only for a repeat of the answer that was kept.
- Losing helpers are sent their stops in the order that they were given the part. None is sent for
  an abandoned merge. The network treats a stop like any message.
- A helper acts on a stop after that tick's merging, or if it's stalled, in its first tick after the
  stall. It drops any fault that's still to come in the part, and offers itself at once.
- A helper takes stops and orders in the order that they arrived. So an order that's ahead of a stop
  is turned down, and a stop that has overtaken its own order is ignored.

### With `--costs`
- The tick in which an idle helper takes an order counts as idle.
- If a repeated order makes a helper merge a part twice, at most one of those counts as used.
- The count of backups includes the owners' own. A backup that has won stays counted, whatever then
  becomes of its merge.
