# Notes

## Open questions about the spec
- The spec has helpers fail, but not owners. So an owner never crashes here, and saves nothing.
- Helpers stall, crash and answer late, but are taken not to lie. An owner checks that a result
  fits its table, and doesn't redo the merge to check the entries in it.
- The spec doesn't say whether a late answer may be used if it would still fit. It's rejected.

## Rules that must always hold
1. A read finds the last thing that was written to its key, as of now or as of its snapshot.
2. Installing a merge changes no answer for a current reader or an open snapshot.
3. What I deleted stays deleted: a deletion marker is dropped only when no older value could
   resurface.
4. A divided merge replaces its inputs all at once, and only if they are still current. A rejected
   one changes nothing.
5. An answer from a helper that has been replaced is never used.
6. Writers may be paused, but never for good: whatever the helpers and the network do, every write
   is taken in the end, and the backlog clears.
7. The same options give the same run.
