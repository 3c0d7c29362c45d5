# Notes

## Open questions about the spec
- The spec has helpers fail, but not owners. So an owner never crashes here, and saves nothing.
- Helpers stall, crash and answer late, but are taken not to lie. An owner checks that a result fits
  its table, and doesn't redo the merge to check the entries in it. Should it guard against helpers
  that do lie? Today a replaced helper that quotes its stand-in's ticket has its answer used, a
  ticket for a part that doesn't exist makes the owner panic, and helpers that always answer with
  another order's result keep writers paused. So rules 5 and 6 hold only of honest helpers.
- Should an owner give up on a helper that hangs for ever? Its merge is done again, but the first
  try is remembered while its heartbeats last, so the run wouldn't end. No simulated fault lasts so
  long.
- Is it all right that a sound merge is sometimes rejected, over a marker that wasn't needed (see
  "Other rules")? In long runs, 1 or 2 merges in 100 are done again for a marker. To avoid that, an
  owner would have to read the other files.
- The spec doesn't say whether a late answer may be used if it would still fit. It's rejected.
- The spec doesn't say how long an owner should go on asking helpers that turn out to be busy, or
  that hang. Rule 6 needs some limits, and they're 50 attempts at a part and 3 overdue tries at a
  merge.

## Rules that must always hold
1. A read finds the last thing that was written to its key, as of now or as of its snapshot.
2. Installing a merge changes no answer for a current reader or an open snapshot.
3. What I deleted stays deleted: a deletion marker is dropped only when no older value could
   resurface.
4. A divided merge replaces its inputs all at once, and only if they are still current. A rejected
   one changes nothing.
5. An answer from a helper that has been replaced is never used.
6. Writers may be paused, but never for good: whatever the helpers and the network do, every write
   is taken in the end, and the backlog clears.
7. The same options give the same run.

## Other rules
- Every 256 writes make a file in level 0, which is due to be merged at 4 files. Writers are paused
  while it has 8. Their writes wait, and none is refused.
- Level 1's share is 2,048 entries, and each deeper level's is 4 times the last. A level that's over
  its share sends down the file with the oldest entry. Nothing is merged into a level that has more
  than twice its share.
- A merge has one part for each 512 entries. One key's entries are never split between parts or files.
- Any node merges 25 entries in a tick, and does one part at a time. Every node can read every file,
  so a message takes no longer for a large part.
- Helpers offer themselves to every owner, and serve the first to ask. They report every 5 ticks.
- An owner takes a part back after hearing nothing of it for more than 20 ticks. So a lost order or
  a lost answer costs the same as a crash, and the part is done again.
- An owner does a part itself if no helper is idle 150 ticks after the merge was planned, or if none
  is idle while writers are paused. It also does one that has been taken back 3 times after a
  silence, one that has been sent out 50 times in all, and every part if there are no helpers.
- A merge reserves its inputs until one helper has had a part of it for more than 120 ticks. After
  that another merge may use them, and the first to finish is installed. The other is rejected when
  its last part returns, or abandoned if it has a part that nobody is working on.
- An owner does a whole merge itself if 3 earlier merges that move some of the same files to the
  same level are overdue.
- Whether another file may hold an older value is judged by its key range and its oldest entry,
  without reading it. So a marker is sometimes kept, or a merge rejected and planned again, when
  there was no such value. A marker that's kept waits for its file's next merge.
- A crash or a stall lasts 30 to 400 ticks. Half of the stalls are silent, and in the rest the
  helper still sends heartbeats.
- Keys are chosen evenly. A snapshot lasts up to 600 ticks, and then another is opened.
- After `--ticks`, the run goes on, faults and all, until every write is taken and no merge is due
  or under way.
- A seed gives each owner the same writes, whatever the helpers and the network do.
