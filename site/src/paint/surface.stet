// How each ice looks. Call `brush.lay_on_ice` before any of these.
import browser
import math { tau }
import random
import ../rink { half_length, half_width }
import ../speed { Ice }
import ../vector { Vector }
import ./brush

// These run from the middle to the boards. Faint scuffs can't be seen on a phone, so each ice has
// its own color, and all are dark enough for a silver tracing.
table tints_of(ice: Ice) -> (Str, Str, Str) {
  :fresh => ("#0f5aa8", "#0a4790", "#072f68")
  :worn  => ("#22496e", "#173554", "#0e2039")
  :pond  => ("#33474b", "#27393c", "#182628")
}

pub fn sheen_of(context: CanvasRenderingContext2D, ice: Ice) -> CanvasGradient {
  (middle, between, rim) = tints_of(ice)
  sheen = context.create_radial_gradient(-3, 3, 0, 0, 0, half_length * 1.15)
  sheen.add_color_stop(0, middle)
  sheen.add_color_stop(0.55, between)
  sheen.add_color_stop(1, rim)
  sheen
}

pub fn paint_wear(context: CanvasRenderingContext2D, ice: Ice) {
  match ice {
    :fresh => {}
    :worn => paint_scuffs(context)
    :pond => paint_roughness(context)
  }
}

// The faint curves that other skaters have left.
fn paint_scuffs(context: CanvasRenderingContext2D) {
  var rng = random.new(1908)
  for _ in 0..140 {
    (x, y, angle) = (rng.normal() * 8.0, rng.normal() * 5.0, rng.float() * tau)
    context.begin_path()
    context.arc(x, y, 1.5 + rng.float() * 7.0, angle, angle + 0.15 + rng.float() * 0.6)
    brush.outline(context, 0.018, "rgb(190 220 255 / {0.025 + rng.float() * 0.06})")
  }
}

const frost = "200 225 225"

// Some short curves, each up to `length` meters long.
data Layer { count: Int, length: F64, width: F64, color: Text }

// Ruts, scuffs and chips. None is bright enough to be taken for her tracing.
const pond_layers = [
  Layer { count: 180, length: 3.6, width: 0.06, color: "rgb(4 12 14 / 0.3)" },
  Layer { count: 420, length: 4.0, width: 0.04, color: "rgb({frost} / 0.12)" },
  Layer { count: 500, length: 0.12, width: 0.06, color: "rgb({frost} / 0.16)" },
]

fn paint_roughness(context: CanvasRenderingContext2D) {
  var rng = random.new(1908)
  for _ in 0..40 {
    brush.glow(context, anywhere(edit rng), 0.8 + 1.6 * rng.float(), frost, 0.12)
  }

  for layer in pond_layers {
    for _ in 0..layer.count {
      (radius, angle) = (1.5 + rng.float() * 7.0, rng.float() * tau)
      center = anywhere(edit rng) - Vector.toward(angle) * radius
      context.begin_path()
      context.arc(center.x, center.y, radius, angle, angle + layer.length * rng.float() / radius)
      brush.outline(context, layer.width, layer.color)
    }
  }
}

fn anywhere(edit rng: random.Rng) -> Vector {
  Vector { x: (2.0 * rng.float() - 1.0) * half_length, y: (2.0 * rng.float() - 1.0) * half_width }
}
