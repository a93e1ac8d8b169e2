// How a skater gains and loses speed.
//
// Speed is counted as energy, which is its square, in thousandths of m²/s². Friction takes the same
// energy from each meter at any speed, and whole numbers keep the rule for pushes exact.
import ./course { Leg }

// She can't hold an edge below 2 m/s, and a push brings her up to 4.5 m/s.
pub const least_energy = 4_000
pub const pushed_energy = 20_250

const drag_per_radian = 250.0
const drag_per_turn = 1_500.0

pub table Ice | label: Str | drag_per_meter: F64 {
  fresh       | "Fresh"    | 400.0
  worn        | "Worn"     | 900.0
  pond        | "Pond"     | 1_800.0
}

// The energy that a leg takes, with the turn at its end.
pub fn drag_of(leg: Leg, ice: Ice) -> Int {
  claim result >= 0

  // She pays in full, but for the fraction.
  claim if 0.0 <= leg.arc.length <= 2.0 {
    per_meter = match ice {
      :fresh => 400.0
      :worn => 900.0
      :pond => 1_800.0
    }

    owed = per_meter * leg.arc.length + 250.0 * (leg.arc.length / leg.arc.radius)
    (F64(result) - owed - (if leg.corner is none { 0.0 } else { 1_500.0 })).abs() <= 1.001
  }

  // The most is on a pond, round the tightest arc.
  claim if 0.0 <= leg.arc.length <= 2.0 {
    F64(result) <= 6_801.0 * leg.arc.length + (if leg.corner is none { 0.001 } else { 1_500.001 })
  }

  gliding = ice.drag_per_meter * leg.arc.length + drag_per_radian * leg.arc.sweep()
  turning = if leg.corner is none { 0.0 } else { drag_per_turn }
  (gliding + turning).to_int_clamped(0)
}

pub fn meters_per_second(energy: Int) -> F64 { (F64(energy) / 1000.0).sqrt() }

expect meters_per_second(least_energy) == 2.0 and meters_per_second(pushed_energy) == 4.5
