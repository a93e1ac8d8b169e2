// The skater's joints in a pose.
import math { pi }
import ./edge { Side }
import ./motion { Pose, eased }
import ./vector { Vector }

// She's larger than life, so that her lean can be seen from the stands.
pub const stature = 1.6

// A point in the air, `height` meters over `place`.
pub data Joint { place: Vector, height: F64 }

pub data Limb { root: Joint, bend: Joint, end: Joint }
pub data Skate { leg: Limb, heel: Joint, toe: Joint }

pub data Body {
  skating: Skate,
  free: Skate,
  arms: List<Limb>,
  hem: List<Joint>,
  waist: Joint,
  chest: Joint,
  head: Joint,
  face: Joint,
  bun: Joint,
}

pub fn body_in(pose: Pose) -> Body {
  // She sinks into her knee for a push, and stands tall at the end.
  crouch = (0.07 + 0.11 * (pi * pose.push).sin()) * (1.0 - pose.finish)
  hips = 0.97 - crouch

  // She bends forward only while her blade is in line, so that it never takes her out of the
  // circle.
  stoop = crouch * 1.6 * max(1.0 - 1.4 * pose.gather, 0.0)
  Body {
    skating: skate(pose, hips, Vector {}, 0.0, crouch * 1.5),
    free: free_skate(pose, hips),
    arms: Side.all.map(side => arm(pose, side, stoop, hips + 0.43)),
    hem: hem(pose, hips),
    waist: joint(pose, stoop * 0.3, 0.0, hips + 0.12),
    chest: joint(pose, stoop, 0.0, hips + 0.38),
    head: joint(pose, stoop * 1.2, 0.0, hips + 0.68),
    face: joint(pose, stoop * 1.2 + 0.035, 0.0, hips + 0.65),
    bun: joint(pose, stoop * 1.2 - 0.08, 0.0, hips + 0.79),
  }
}

pub fn Body.joints(self) -> List<Joint> {
  limbs = @arms + [@skating.leg, @free.leg]
  blades = [@skating.heel, @skating.toe, @free.heel, @free.toe]
  trunk = [@waist, @chest, @head, @face, @bun]
  limbs.flat_map(limb => [limb.root, limb.bend, limb.end]) + blades + trunk + @hem
}

// Places a point that's given from her own view, as if she stood upright, and tips it into her
// lean.
fn joint(pose: Pose, ahead: F64, left: F64, up: F64) -> Joint {
  forward = Vector.toward(pose.facing)
  height = up * stature / (1.0 + pose.lean.dot(pose.lean)).sqrt()
  upright = pose.position + (forward * ahead + forward.turned_left() * left) * stature
  Joint { place: upright + pose.lean * height, height }
}

// `foot` is how far ahead of her and to her left the blade is, and `lift` is how high.
fn skate(pose: Pose, hips: F64, foot: Vector, lift: F64, knee_bend: F64) -> Skate {
  ankle = lift + 0.15
  leg = Limb {
    root: joint(pose, 0.0, foot.y * 0.25, hips),
    bend: joint(pose, foot.x / 2.0 + knee_bend, foot.y * 0.6, (hips + ankle) / 2.0),
    end: joint(pose, foot.x, foot.y, ankle),
  }

  Skate {
    leg,
    heel: joint(pose, foot.x - 0.09, foot.y, lift),
    toe: joint(pose, foot.x + 0.15, foot.y, lift),
  }
}

// The free foot thrusts out to its side, rises behind her, and comes back in when she'll need it.
fn free_skate(pose: Pose, hips: F64) -> Skate {
  side = pose.edge.foot.other().sign
  stretch = eased(pose.push * 1.6) * (1.0 - pose.gather) * (1.0 - 0.6 * pose.finish)
  thrust = (pi * pose.push).sin() * (1.0 - pose.gather)
  foot = Vector { x: -0.72 * stretch, y: side * (0.1 + 0.36 * thrust) }
  lift = 0.42 * stretch * eased(pose.push * 2.0 - 1.0) * (1.0 - pose.finish)
  skate(pose, hips, foot, lift, 0.12 * (1.0 - stretch))
}

// Her arms are held wide, drawn in for a turn, and raised at the end.
fn arm(pose: Pose, side: Side, stoop: F64, shoulders: F64) -> Limb {
  spread = side.sign * (1.0 - 0.35 * max(pose.gather, pose.finish))
  swing = -0.2 * side.sign * pose.edge.foot.sign * eased(pose.push) * (1.0 - pose.gather)
  raised = 0.62 * pose.finish - 0.06
  Limb {
    root: joint(pose, stoop, side.sign * 0.13, shoulders),
    bend: joint(pose, stoop + swing * 0.4, spread * 0.42, shoulders + raised * 0.5 - 0.06),
    end: joint(pose, stoop + swing + 0.06, spread * 0.7, shoulders + raised),
  }
}

// The skirt trails behind her line of travel, whichever way she faces.
fn hem(pose: Pose, hips: F64) -> List<Joint> {
  trail = -0.02 * pose.speed * pose.edge.travel.sign * (1.0 - pose.finish)
  flare = 0.21 + 0.05 * pose.gather
  List.filled_by(16, i => {
    angle = pi * F64(i) / 8.0
    flutter = 0.025 * (4.0 * angle + 3.0 * (pose.position.x + pose.position.y)).sin()
    joint(pose, trail + flare * angle.cos(), flare * angle.sin(), hips - 0.1 + flutter)
  })
}
