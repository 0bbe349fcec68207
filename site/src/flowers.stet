// The potted flowers, which have wilted in the heat and bloom as they're watered.
import ./geometry { Point, distance }
import ./yard

const thirst_milliliters = 400

// Leaves catch the drops that fall this far outside the pot.
const overhang = 12.0

pub type Flowers { drunk: List<Int> }

pub fn Flowers.new() -> Flowers { Flowers { drunk: List.filled(yard.pots.size, 0) } }

pub fn Flowers.splash(edit self, landing: Point) {
  for i, pot in yard.pots {
    if distance(landing, pot.center) < pot.radius + overhang { @drunk[i] += 1 }
  }
}

// How far a pot has come back to life, from 0 to 1.
pub fn Flowers.bloom(self, pot: Int) -> F64 { min(F64(@drunk[pot]) / F64(thirst_milliliters), 1.0) }

pub fn Flowers.count_in_bloom(self) -> Int { @drunk.count(drunk => drunk >= thirst_milliliters) }
