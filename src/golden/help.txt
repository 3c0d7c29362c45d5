usage: mergefarm [options]
Simulates database nodes that send the merging of their sorted files to unreliable helpers.
  --seed N       the same seed and options give the same run (1 by default)
  --owners N     nodes that each own a table (1 to 65535) (2 by default)
  --helpers N    nodes that merge for them; owners times helpers may be at most 1000000 (4 by default)
  --ticks N      how long new writes keep arriving (2000 by default)
  --writes N     writes for each owner in each tick; it can take 8, or 3 while it merges (4 by default)
  --keys N       different keys in each table (1 to 4294967295) (10000 by default)
  --deletes N    percent of writes that delete their key (0 to 100) (20 by default)
  --snapshots N  snapshots that are open on each table at a time (2 by default)
  --crashes N    percent of parts during which the helper crashes (0 to 100) (5 by default)
  --stalls N     percent of the other parts during which it stalls (0 to 100) (10 by default)
  --delay N      the most ticks that a message can take (1 to 4294967295) (3 by default)
  --loss N       percent of messages that are lost (0 to 100) (2 by default)
  --repeats N    percent of the other messages that arrive twice (0 to 100) (2 by default)
  --pause N      pause writers while level 0 has N files (1 to 100) (8 by default)
  --backup N     also give a part to another worker once it has overrun by more than N ticks
  --costs        also show what the helpers' time bought, and how many backups won
  -v, --verbose  also show each plan, and who is given each part
  -q, --quiet    leave out the events, and show only the tables
  -h, --help
