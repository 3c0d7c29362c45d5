// Watches a run, and makes the tables that show how the backlog went and how each owner fared.
import unicode
import ./clusters { Cluster, Event, Site }
import ./customers { KeyCount }
import ./events { OwnerEvent }
import ./messages { Tick }
import ./narration

const first_row_ticks = 50
const max_rows = 32
const bar_width = 30
const sampled_keys = 100

data Tally {
  installed: Int = 0,
  merges_rejected: Int = 0,
  merges_abandoned: Int = 0,
  answers_rejected: Int = 0,
  markers_dropped: Int = 0,
  pauses: Int = 0,
  ticks_paused: Int = 0,
  ticks_merging: Int = 0,
  helper_ticks_used: Int = 0,
}

// All of the owners at one moment. The last three are totals since the start.
data Sample {
  tick: Tick = 0,
  backlog: Int = 0,
  files_per_read: F64 = 0.0,
  waiting: Int = 0,
  installed: Int = 0,
  rejected: Int = 0,
  ticks_paused: Int = 0,
}

pub type Statistics {
  keys: KeyCount,
  tallies: List<Tally>,
  samples: List<Sample> = [],
  row_ticks: Int = first_row_ticks,
}

pub fn Statistics.new(owner_count: Size, keys: KeyCount) -> Statistics {
  Statistics { keys, tallies: List.filled(owner_count, Tally {}) }
}

// Call this after each step, with that step's events.
pub fn Statistics.watch(edit self, cluster: Cluster, happened: [Event]) {
  for event in happened {
    if event is :owner(id, owner_event) { @tallies[Int(id)].count(owner_event) }
  }

  for id, site in cluster.sites {
    if site.owner.paused_since is not none { @tallies[id].ticks_paused += 1 }
    if site.owner.own_work is not none { @tallies[id].ticks_merging += 1 }
  }

  if cluster.now % @row_ticks == 0 or cluster.is_finished() { @samples.push(@sample(cluster)) }

  // Nobody knows how long the run will be, so the rows are thinned as it goes on.
  if @samples.size > max_rows {
    @row_ticks *= 2
    @samples.retain(
      sample => sample.tick % @row_ticks == 0
        or (sample.tick == cluster.now and cluster.is_finished())
    )
  }
}

fn Tally.count(edit self, event: OwnerEvent) {
  match event {
    :installed(merge) => {
      @installed += 1
      @markers_dropped += merge.markers_dropped
      @helper_ticks_used += merge.helper_ticks
    }
    :merge_rejected(_, _) => @merges_rejected += 1
    :abandoned(_) => @merges_abandoned += 1
    :answer_rejected(_, _, _) => @answers_rejected += 1
    :paused(_) => @pauses += 1
    :planned(_)
      | :assigned(_, _)
      | :backed_up(_, _)
      | :helper_lost(_, _)
      | :overdue(_)
      | :resumed(_) => {}
  }
}

fn Statistics.sample(self, cluster: Cluster) -> Sample {
  var files_searched = 0
  for at in 0..sampled_keys {
    files_searched += cluster.sites.sum(site => site.owner.db.read_cost(at * @keys / sampled_keys))
  }

  Sample {
    tick: cluster.now,
    backlog: cluster.sites.sum(site => site.owner.backlog()),
    files_per_read: F64(files_searched) / F64(sampled_keys * cluster.sites.size),
    waiting: cluster.sites.sum(site => site.customers.counts.waiting),
    installed: @tallies.sum(tally => tally.installed),
    rejected: @tallies.sum(tally => tally.merges_rejected + tally.answers_rejected),
    ticks_paused: @tallies.sum(tally => tally.ticks_paused),
  }
}

pub fn Statistics.timeline(self) -> Text {
  var rows: List<List<Text>> = [
    [
      "tick", "installed", "rejected", "ticks paused", "writes waiting", "files/read", "backlog",
      "change",
    ],
  ]

  peak = @samples.map(sample => sample.backlog).max() else 0
  var before = Sample {}
  for sample in @samples {
    change = sample.backlog - before.backlog
    rows.push([
      "{sample.tick}",
      "{sample.installed - before.installed}",
      "{sample.rejected - before.rejected}",
      "{sample.ticks_paused - before.ticks_paused}",
      "{sample.waiting}",
      sample.files_per_read.to_fixed(1),
      "{sample.backlog}",
      if change > 0 { "+{change}" } else { "{change}" },
      if peak > 0 { "#".repeat((sample.backlog * bar_width).ceil_div(peak)) } else { "" },
    ])

    before = sample
  }

  unicode.format_table(rows, List.filled(rows[0].size, unicode.Align.right))
}

pub fn Statistics.totals(self, cluster: Cluster) -> Text {
  var rows: List<List<Text>> = [
    [
      "", "writes", "mean wait", "pauses", "ticks paused", "ticks merging", "installed", "rejected",
      "abandoned", "answers rejected",
    ],
  ]

  for id, site in cluster.sites {
    tally = @tallies[id]
    rows.push([
      narration.owner_name(site.owner.id),
      "{site.customers.counts.writes}",
      mean_wait(site),
      "{tally.pauses}",
      "{tally.ticks_paused}",
      "{tally.ticks_merging}",
      "{tally.installed}",
      "{tally.merges_rejected}",
      "{tally.merges_abandoned}",
      "{tally.answers_rejected}",
    ])
  }

  unicode.format_table(rows, List.filled(rows[0].size, unicode.Align.right))
}

fn mean_wait(site: Site) -> Text {
  counts = site.customers.counts
  if counts.writes == 0 { "-" } else { (F64(counts.ticks_waited) / F64(counts.writes)).to_fixed(1) }
}

pub fn Statistics.conclusion(self, cluster: Cluster) -> Text {
  network = cluster.network
  markers = @tallies.sum(tally => tally.markers_dropped)
  reads = cluster.sites.sum(site => site.customers.counts.reads)
  """
    The run ended at tick {cluster.now}. Deletion markers dropped: {markers}.
    Messages sent: {network.sent}. Lost: {network.lost}. Repeated: {network.repeated}.
    Reads checked: {reads}. Wrong answers: {cluster.wrong_answers()}.
    """
}

// Nobody knows that merging was of use until it's installed, so the waste is what's left at the
// end.
pub fn Statistics.costs(self, cluster: Cluster) -> Text {
  used = @tallies.sum(tally => tally.helper_ticks_used)
  wasted = cluster.machines.sum(machine => machine.time.merging) - used
  down = cluster.machines.sum(machine => machine.time.down)
  idle = cluster.machines.sum(machine => machine.time.idle)
  backups = cluster.sites.sum(site => site.owner.backup_counts.given)
  won = cluster.sites.sum(site => site.owner.backup_counts.won)
  """
    Helper ticks used: {used}. Wasted: {wasted}. Down: {down}. Idle: {idle}.
    Backups: {backups}. Won: {won}.
    """
}
