// Chooses where the trees and sheep go, clear of the tracks and the buildings.
import random
import ./plan { Plan, Spot }

pub type Growth = oak | maple | pine | sheep | flowers

pub data Planting { growth: Growth, spot: Spot, size: F64, turn: Int }

// The buildings stand beside the lead, where a yard of any size has room.
pub const station = Spot { along: -230.0, across: -112.0 }
pub const signal_box = Spot { along: -26.0, across: 104.0 }
pub const pond = Spot { along: -260.0, across: 160.0 }

// The countryside goes on this far beyond the plan, for windows of another shape.
const margin = 520.0

const mix: List<Growth> = [
  :oak, :oak, :oak, :pine, :pine, :maple, :flowers, :flowers, :flowers, :sheep,
]

pub fn plant(plan: Plan, seed: Int) -> List<Planting> {
  var rng = random.new(seed), planted = List<Planting>()
  for _ in 0..420 {
    spot = Spot {
      along: plan.start() - margin + rng.float() * (plan.end() - plan.start() + 2.0 * margin),
      across: (2.0 * rng.float() - 1.0) * (plan.half_breadth() + margin),
    }

    if is_built_on(plan, spot) or planted.any(it => distance(it.spot, spot) < 56.0) { continue }
    growth = mix[rng.below(mix.size)]
    planted.push(Planting { growth, spot, size: 0.75 + 0.55 * rng.float(), turn: rng.below(360) })
  }

  planted
}

fn distance(a: Spot, b: Spot) -> F64 { (a.along - b.along).hypot(a.across - b.across) }

fn is_built_on(plan: Plan, spot: Spot) -> Bool {
  (first, last) =
    (plan.spot(0, spot.along + 40.0), plan.spot(plan.lengths.size - 1, spot.along + 40.0))
  is_in_yard =
    spot.along < plan.end() + 40.0 and first.across - 104.0 < spot.across < last.across + 108.0
  is_in_yard
    or distance(spot, station) < 165.0
    or distance(spot, pond) < 150.0
    or distance(spot, signal_box) < 85.0
}
