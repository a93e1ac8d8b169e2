// How a skater gains and loses speed.
//
// Speed is counted as energy, which is its square, in thousandths of m²/s². Friction takes the same
// energy from each meter at any speed, and whole numbers keep the rule for pushes exact.
import ./course { Leg }

// She can't hold an edge below 2 m/s, and a push brings her up to 4.5 m/s.
pub const least_energy = 4_000
pub const pushed_energy = 20_250

const drag_per_radian = 250.0
const drag_per_turn = 1_500.0

// One push has to carry her to the next place where she may push, on the roughest ice. The proof of
// that goes by these steps, whose numbers are written out in the claims that are named.
//
// 1. A meter takes at most 6_801 (`drag_of`). That's the pond's 1_800, and 5_000 for the 20 radians
//    in a meter of the tightest arc, and 1 for rounding.
// 2. She has no place to push for at most 0.602 m after a turn (`course.is_exit`, and
//    `routine.is_modest`). That takes at most 6_810 a meter, or 4_100 (`routine.reserve_before`).
// 3. The leg before may be 1.501 m long, and its turn takes 1_500, which makes 11_709.
// 4. The two come to 15_809, and a push gives her 16_250 to spend (`routine.reserves_of`).
//
// For an ice that's rougher than the pond, give its drag in `drag_of`'s claim too, and raise 6_801
// and 6_810 by the difference. Then keep `reserve_before`'s 4_200 above 0.602 times the second.
// Step 4 holds up to a drag of about 2_000. Beyond that she needs shorter legs or a stronger push.
pub table Ice | label: Str | drag_per_meter: F64 {
  fresh       | "Fresh"    | 400.0
  worn        | "Worn"     | 900.0
  pond        | "Pond"     | 1_800.0
}

// The energy that a leg takes, with the turn at its end.
pub fn drag_of(leg: Leg, ice: Ice) -> Int {
  claim result >= 0

  // She pays in full, but for the fraction.
  claim if 0.0 <= leg.arc.length <= 2.0 {
    per_meter = match ice {
      :fresh => 400.0
      :worn => 900.0
      :pond => 1_800.0
    }

    owed = per_meter * leg.arc.length + 250.0 * (leg.arc.length / leg.arc.radius)
    (F64(result) - owed - (if leg.corner is none { 0.0 } else { 1_500.0 })).abs() <= 1.001
  }

  // The most is on a pond, round the tightest arc. The comment on `Ice` says what depends on this.
  claim if 0.0 <= leg.arc.length <= 2.0 {
    F64(result) <= 6_801.0 * leg.arc.length + (if leg.corner is none { 0.001 } else { 1_500.001 })
  }

  gliding = ice.drag_per_meter * leg.arc.length + drag_per_radian * leg.arc.sweep()
  turning = if leg.corner is none { 0.0 } else { drag_per_turn }
  (gliding + turning).to_int_clamped(0)
}

pub fn meters_per_second(energy: Int) -> F64 { (F64(energy) / 1000.0).sqrt() }

expect meters_per_second(least_energy) == 2.0 and meters_per_second(pushed_energy) == 4.5
