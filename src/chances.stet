// How likely something is, such as a deletion, a crash or a lost message.
import random

pub type Percent = Int where 0 <= it <= 100

pub fn happens(edit rng: random.Rng, chance: Percent) -> Bool { rng.below(100) < chance }
