// The skater, and her reflection in the ice.
import browser
import ../body { Body, Joint, Limb, Skate }
import ../camera { Camera }
import ../vector { Vector }
import ./brush
import ./scenery

const skin = "#f2c9a8"
const tights = "#dcab8b"
const dress = "#ee4266"
const skirt = "#ff6b88"
const hair = "#6b3a24"

// `upward` is 1 for the skater herself, and negative for her reflection.
type Easel { context: CanvasRenderingContext2D, eye: Camera, upward: F64 }

pub fn paint(context: CanvasRenderingContext2D, eye: Camera, skater: Body) {
  // The boards reflect nothing. A path keeps its place in the picture through a `restore`.
  brush.lay_on_ice(context, eye)
  scenery.trace_boards(context)
  context.restore()
  context.save()
  context.clip()
  context.global_alpha = 0.1
  Easel { context, eye, upward: camera.reflected }.paint_body(skater)
  context.restore()

  Easel { context, eye, upward: 1.0 }.paint_body(skater)
}

// Whatever is further up the rink is further from the eye, and is painted first.
fn Easel.paint_body(self, skater: Body) {
  for skate in [skater.skating, skater.free].sorted_by(skate => -skate.leg.bend.place.y) {
    @paint_skate(skate)
  }

  for arm in skater.arms {
    if arm.end.place.y >= skater.chest.place.y { @paint_arm(arm) }
  }

  @paint_dress(skater)
  @paint_head(skater)
  for arm in skater.arms {
    if arm.end.place.y < skater.chest.place.y { @paint_arm(arm) }
  }
}

fn Easel.paint_skate(self, skate: Skate) {
  leg = skate.leg
  @stick([leg.root, leg.bend], 0.115, tights)
  @stick([leg.bend, leg.end], 0.08, tights)
  sole = [skate.heel, skate.toe].map(end => Joint {
    place: end.place.mix(leg.end.place, 0.3),
    height: end.height + 0.11,
  })

  @stick([leg.end, sole[0], sole[1], leg.end], 0.075, "#ffffff")
  @stick([skate.heel, skate.toe], 0.02, "#b9cbe0")
}

fn Easel.paint_arm(self, arm: Limb) {
  @stick([arm.bend, arm.end], 0.05, skin)
  @stick([arm.root, arm.bend], 0.068, dress)
}

fn Easel.paint_dress(self, skater: Body) {
  for i, corner in skater.hem {
    pleat = if i % 2 == 0 { skirt } else { dress }
    @stick([skater.waist, corner, skater.hem[(i + 1) % skater.hem.size]], 0.015, pleat)
    @context.fill_style = pleat
    @context.fill()
  }

  @stick([skater.waist, skater.chest], 0.17, dress)
  @stick([skater.waist] + skater.arms.map(arm => arm.root) + [skater.waist], 0.08, dress)
}

fn Easel.paint_head(self, skater: Body) {
  collar = Joint { ..skater.chest, height: skater.chest.height + 0.12 }
  @stick([collar, skater.head], 0.06, skin)
  parts = [(skater.head, 0.1, hair), (skater.bun, 0.055, hair), (skater.face, 0.085, skin)]
  for (center, radius, color) in parts.sorted_by(part => -part.0.place.y) {
    brush.disc(@context, @spot(center), @size(radius), color)
  }
}

fn Easel.stick(self, joints: [Joint], thickness: F64, color: Str) {
  brush.line(@context, joints.map(joint => @spot(joint)), @size(thickness), color)
}

fn Easel.spot(self, joint: Joint) -> Vector {
  @eye.project(joint.place, above: joint.height * @upward)
}

fn Easel.size(self, meters: F64) -> F64 { meters * body.stature * @eye.scale() }
