// What a saved picture of a figure takes in.
import ./body
import ./bounds { Bounds }
import ./camera { Camera }
import ./figure { Figure }
import ./motion
import ./vector { Vector }

pub const pixels_across = 2_400

// These are in meters. The margin also covers the thickness of her limbs and of the marks.
const least_across = 8.0
const margin = 0.6
const probe_spacing = 0.1

pub type Height = Int where 1 <= it <= pixels_across

// The picture is as wide as the camera's, in the camera's units.
pub data Frame { eye: Camera, pixels_down: Height }

pub fn around(shown: Figure) -> Frame {
  whole = Camera {}
  seen = Bounds.around(spots_in(shown, whole))
  needed = seen.extent() + Vector { x: margin, y: margin } * (2.0 * whole.scale())
  across = max(max(needed.x, needed.y), least_across * whole.scale())
  corner = seen.center() - Vector { x: across, y: needed.y } / 2.0
  pixels_down = (F64(pixels_across) * (needed.y / across)).ceil().to_int_clamped(1, pixels_across)
  Frame { eye: whole.closed_in(corner, across), pixels_down }
}

// Where the finished tracing, her closing pose and its reflection are seen.
fn spots_in(shown: Figure, eye: Camera) -> List<Vector> {
  var spots = List<Vector>()
  for mark in shown.marks {
    for cut in mark.cuts {
      steps = (cut.arc.length / probe_spacing).ceil().to_int_clamped(1)
      for step in 0..=steps {
        spots.push(eye.project(cut.arc.point_at(cut.arc.length * F64(step) / F64(steps))))
      }
    }
  }

  for joint in body.body_in(motion.pose_at(shown.track, shown.track.length)).joints() {
    for upward in [1.0, camera.reflected] {
      spots.push(eye.project(joint.place, above: joint.height * upward))
    }
  }

  spots
}
