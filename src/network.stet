// A simulated network that delays, reorders, loses and repeats messages.
import random
import ./chances { Percent, happens }
import ./messages { Message, Tick }

pub type Delay = Int where 1 <= it <= 4_294_967_295

pub data Conditions { max_delay: Delay, loss: Percent, repeats: Percent }

pub type Network {
  conditions: Conditions,
  rng: random.Rng,
  arrivals: Map<Tick, List<Message>> = Map(),
  pub readonly sent: Int = 0,
  pub readonly lost: Int = 0,
  pub readonly repeated: Int = 0,
}

pub fn Network.new(conditions: Conditions, rng: random.Rng) -> Network {
  Network { conditions, rng }
}

pub fn Network.send(edit self, take message: Message, now: Tick) {
  @sent += 1
  if happens(edit @rng, @conditions.loss) {
    @lost += 1
    return
  }

  if happens(edit @rng, @conditions.repeats) {
    @repeated += 1
    @schedule(message, now)
  }

  @schedule(message, now)
}

fn Network.schedule(edit self, take message: Message, now: Tick) {
  delay = @rng.between(1, @conditions.max_delay)
  @arrivals.get_or_insert(now + delay, []).push(message)
}

// Returns the messages that arrive at this tick. It has to be called for every tick.
pub fn Network.deliver(edit self, now: Tick) -> List<Message> { @arrivals.swap_remove(now) else [] }
