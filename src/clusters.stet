// The whole simulation: owners with their customers, helpers on their machines, and the network.
import random
import ./customers { Customers, Workload }
import ./events { OwnerEvent }
import ./machines { Delivery, Machine, Risks, Trouble }
import ./messages { HelperId, OwnerId, Tick }
import ./network { Conditions, Network }
import ./owners { Backups, Outbox, Owner }
import ./plans { PauseFiles }
import ./turns { Queue }

// The most that owners times helpers may be. Each idle helper sends an offer to every owner, so
// every such pair takes memory.
pub const max_pairs = 1_000_000

pub data Scenario {
  seed: Int,
  owner_count: Size,
  helper_count: Size,
  write_ticks: Tick,  // New writes arrive for this long.
  workload: Workload,
  risks: Risks,
  conditions: Conditions,
  backups: Backups,
  pause_files: PauseFiles,
}

pub type Event = owner(OwnerId, OwnerEvent) | helper(HelperId, Trouble)

pub data Site { owner: Owner, customers: Customers }

pub type Cluster {
  pub readonly now: Tick = 0,
  pub readonly sites: List<Site>,
  pub readonly network: Network,
  pub readonly machines: List<Machine>,
  queue: Queue,
  write_ticks: Tick,
}

// Everything random has a generator of its own, so that the same seed gives the same writes
// whatever the helpers and the network do.
pub fn Cluster.new(scenario: Scenario) -> Cluster {
  proved require scenario.owner_count * scenario.helper_count <= max_pairs

  Scenario {
    seed,
    owner_count,
    helper_count,
    write_ticks,
    workload,
    risks,
    conditions,
    backups,
    pause_files,
  } = scenario

  Cluster {
    sites: List.filled_by(owner_count, id => Site {
      owner: Owner(OwnerId(id), helper_count > 0, backups, pause_files),
      customers: Customers(workload, random.stream(seed, 2 * id + 1)),
    }),
    machines: List.filled_by(helper_count, id => {
      Machine(HelperId(id), owner_count, risks, random.stream(seed, 2 * id + 2))
    }),
    network: Network(conditions, random.stream(seed, 0)),
    queue: Queue(owner_count),
    write_ticks,
  }
}

// After the last write arrives, a run goes on until it's been taken and no merge is left to do.
pub fn Cluster.is_finished(self) -> Bool {
  @now >= @write_ticks
    and @sites.all(site => site.customers.counts.waiting == 0 and site.owner.is_settled())
}

// Runs every node for one tick, and returns what happened.
pub fn Cluster.step(edit self) -> List<Event> {
  var happened = List<Event>()
  for message in take @network.deliver(@now) {
    match take message {
      :to_helper(helper, owner, request) =>
        @machines[Int(helper)].deliver(Delivery { owner, request })
      :to_owner(owner, helper, report) => @sites[Int(owner)].owner.receive(helper, report, @now)
    }
  }

  var outboxes = List<Outbox>()
  for id, edit site in @sites {
    if @now < @write_ticks { site.customers.bring_writes() }
    site.owner.tick(@now)
    site.customers.tick(edit site.owner, @now)
    var outbox = site.owner.take_outbox()
    for event in outbox.events.take() { happened.push(:owner(OwnerId(id), event)) }
    outboxes.push(outbox)
  }

  var outgoing = @queue.line_up(outboxes)
  for id, edit machine in @machines {
    if machine.tick(@now, edit outgoing) is some(trouble) {
      happened.push(:helper(HelperId(id), trouble))
    }
  }

  for message in take outgoing { @network.send(message, @now) }
  @now += 1
  happened
}

// Has the customers read back every key that they've written.
pub fn Cluster.check_all(edit self) {
  for edit site in @sites { site.customers.check_all(site.owner.db) }
}

pub fn Cluster.wrong_answers(self) -> Int {
  @sites.sum(site => site.customers.counts.wrong_answers)
}
