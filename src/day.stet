// One day at the roadside, a tick at a time.
import random { Rng }
import ./cash { Cash }
import ./till { Till }
import ./traffic { Traffic }

const morning_pouch = Cash { counts: [4, 5, 2, 1, 0, 0] }

pub type Day { rng: Rng, pub readonly traffic: Traffic, pub readonly till: Till }

pub fn Day.new(seed: Int) -> Day {
  var rng = random.new(seed)
  traffic = Traffic.new(edit rng)
  Day { rng, traffic, till: Till.new(morning_pouch) }
}

pub fn Day.is_over(self) -> Bool { @traffic.light is :dusk }

pub fn Day.tick(edit self) { @traffic.tick(edit @rng) }
