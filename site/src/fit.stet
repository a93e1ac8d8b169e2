// Refits a smooth run of points as a chain of arcs, each of which leaves along the heading that the
// one before it ended on.
//
// Once its heading is given, only one arc joins two points. So the search is for the points to stop
// at, and it's a search for a cheapest path. A chain pays for each arc, for each change of bend,
// and for straying from the run.
import ./arc { Arc }
import ./repairs
import ./runs { side_span, spacing }
import ./vector { Vector, turn_between }

const arc_price = 1.0
const bend_change_price = 3.0
const stray_price = 150.0
const skew_price = 12.0

// No saving elsewhere makes up for being more than `tolerance` meters from any one point.
const tolerance = 0.2
const excess_price = 10_000.0

// A turn is named by the bends on its two sides, so no wiggle at its tip should change them.
const tip_bend_change_price = 1_000_000.0

// Arcs that cut across a curl are shorter than the line, so they hold their bend for this many
// meters of their own too.
const shortest_tip_bend = 0.35

// A run's last step is a hook if it's this many radians off the half meter that leads to it.
const hook_angle = 0.5

// An arc isn't stretched any further once it strays this many meters, unless it may still be
// stepping over a small jog in the line.
const hopeless_stray = 0.3
const jog_span = 12

// A chain that gets this many meters from every point has lost its run.
const lost_stray = 0.28

// A shallow arc can only stand in for a straight line over this many points.
const longest_span = 80

// Even a run that ends where it began takes this many meters, so that no move is over as it begins.
pub const shortest_arc = 0.1

// Chains that reach a point on different headings have different futures, so each point keeps the
// cheapest chain in each of several lanes. A lane is a range of headings, in radians.
const lanes = 5
const lane_width = 0.1

// `arc` is the chain's last, and `parent` is the slot that holds the rest. The chain is `length`
// meters long, and its bend last changed after `last_change` of them.
type Chain { arc: Arc, cost: F64, parent: Int?, length: F64, last_change: F64? }
  claim has_fair_length(@arc)

pub spec fn has_fair_length(one: Arc) -> Bool { 0.1 <= one.length <= 9.0 }

// `tangents` has the run's heading at each point, and `slots` an entry for each lane of each point.
type Search {
  run: [Vector],
  starts_sharp: Bool,
  ends_sharp: Bool,
  tangents: List<F64>,
  slots: List<Chain?>,
}

pub fn arcs_along(
  drawn: [Vector],
  starts_sharp: Bool = false,
  ends_sharp: Bool = false,
) -> List<Arc> {
  require drawn.size >= 2
  claim result.all(has_fair_length)

  run = repairs.without_spurs(drawn)
  arcs = chain_along(run, starts_sharp, ends_sharp)
  if stays_beside(arcs, run) { return arcs }

  // A line that shuttles in step with the run's spacing gives a run that stands still. She has to
  // keep moving for as long as it does, which can take her right off the rink.
  chain_along(repairs.without_lingering(run), starts_sharp, ends_sharp)
}

fn stays_beside(arcs: [Arc], run: [Vector]) -> Bool {
  var reached = 0
  for one in arcs {
    steps = (one.length / spacing).ceil().to_int_clamped(1)
    for step in 1..=steps {
      probe = one.point_at(one.length * F64(step) / F64(steps))
      if run[reached..].find_where(point => point.distance(probe) <= lost_stray) is some(ahead) {
        reached += ahead
      } else {
        reached = run.find_where(point => point.distance(probe) <= lost_stray) else return false
      }
    }
  }

  true
}

fn chain_along(run: [Vector], starts_sharp: Bool, ends_sharp: Bool) -> List<Arc> {
  claim result.all(has_fair_length)

  tangents = List.filled_by(run.size, i => tangent(run, i, ends_sharp))
  slots: List<Chain?> = List.filled(run.size * lanes, none)
  var search = Search { run, starts_sharp, ends_sharp, tangents, slots }
  for heading in opening_headings(run) { search.branch_out(0, run[0], heading, none) }

  for slot in lanes..(run.size - 1) * lanes {
    chain = search.slots[slot] else continue
    search.branch_out(slot / lanes, chain.arc.end(), chain.arc.end_heading(), slot)
  }

  search.cheapest_chain()
}

// A run's first few points may hook the wrong way, so its heading is judged over several spans,
// both as a line and as the circle through three points.
fn opening_headings(run: [Vector]) -> List<F64> {
  var headings = List<F64>()
  for span in [2, 6, 12, 24] {
    end = min(span, run.size - 1)
    (first, middle, last) = (run[0], run[end / 2], run[end])
    chord = (last - first).angle()
    headings.extend([chord, chord + (middle - first).angle() - (last - middle).angle()])
  }

  headings
}

// Tries longer and longer arcs from the point `from`.
fn Search.branch_out(edit self, from: Int, start: Vector, heading: F64, parent: Int?) {
  last = @run.size - 1
  for to in from + 1..=min(from + longest_span, last) {
    // Stopping only at every other point fits as well, for a quarter of the work.
    if to % 2 == 1 and to != last { continue }
    var candidate = Arc.through(start, heading, @run[to])

    // An arc that's much longer than the line that it stands for would be a loop, so it stops
    // short.
    longest = F64(to - from) * spacing + tolerance
    candidate.length = if candidate.length < longest {
      max(candidate.length, shortest_arc)
    } else {
      longest
    }

    stray = stray_from(candidate, @run[from..to + 1])
    @offer(from, to, candidate, stray, parent)
    if stray > hopeless_stray and to - from >= jog_span { return }
  }
}

fn Search.offer(edit self, from: Int, to: Int, candidate: Arc, stray: F64, parent: Int?) {
  proved require has_fair_length(candidate)

  skew = turn_between(@tangents[to], candidate.end_heading())
  var cost = arc_price + skew_price * skew * skew
  cost += stray_price * stray * stray * max(candidate.length, 1.0)
  var length = candidate.length, last_change: F64? = none
  if @chain_in(parent) is some(before) {
    is_change = before.arc.bend != candidate.bend
    change = if @is_near_tip(from) { tip_bend_change_price } else { bend_change_price }
    cost += before.cost + (if is_change { change } else { 0.0 })
    length += before.length
    last_change = if is_change { some(before.length) } else { before.last_change }
  }

  if last_change is some(at) and @is_tip_bend_short(to, at, length - at) {
    cost += tip_bend_change_price
  }

  lane = (skew / lane_width + F64(lanes) / 2.0).to_int_clamped(0, lanes - 1)
  edit best = @slots[to * lanes + lane]
  to_beat = best?.cost else F64.infinity()

  // Looking at every point is slow, so it's left for an arc that may win.
  if cost >= to_beat { return }
  cost += excess_price * max(worst_stray(candidate, @run[from..to + 1]) - tolerance, 0.0)
  if cost < to_beat {
    best = Chain { arc: candidate, cost, parent, length, last_change }
  }
}

fn Search.chain_in(self, slot: Int?) -> Chain? { @slots[try slot] }

// A chain that has reached the point `to` has this many meters before and after a change of bend.
fn Search.is_tip_bend_short(self, to: Int, before: F64, after: F64) -> Bool {
  (@starts_sharp and before < shortest_tip_bend)
    or (@ends_sharp and to == @run.size - 1 and after < shortest_tip_bend)
}

fn Search.is_near_tip(self, i: Int) -> Bool {
  (@starts_sharp and @is_beside(i, 0)) or (@ends_sharp and @is_beside(i, @run.size - 1))
}

// A hook takes steps without getting anywhere, so the half meter is measured straight across.
fn Search.is_beside(self, i: Int, tip: Int) -> Bool {
  (i - tip).abs() < 2 * side_span and @run[i].distance(@run[tip]) < F64(side_span) * spacing
}

// Where a line doubles back on itself, its sharp point may be found a step past the tip. The run
// then ends in a hook, which the last arc shouldn't curl round to follow.
fn tangent(run: [Vector], i: Int, ends_sharp: Bool) -> F64 {
  heading = (run[min(i + 1, run.size - 1)] - run[max(i - 1, 0)]).angle()
  if not ends_sharp or i < run.size - 1 { return heading }
  approach = (run[i] - run[max(i - side_span, 0)]).angle()
  if turn_between(approach, heading).abs() > hook_angle { approach } else { heading }
}

fn Search.cheapest_chain(self) -> List<Arc> {
  claim result.all(has_fair_length)

  var arcs = List<Arc>()
  var next = @slots[@slots.size - lanes..].filter_map(chain => chain).min_by(chain => chain.cost)
  while next is some(chain) {
    arcs.push(chain.arc)
    next = @chain_in(chain.parent)
  }

  arcs.reversed()
}

// The typical distance between an arc and the points that it stands for, from a few probes.
fn stray_from(candidate: Arc, points: [Vector]) -> F64 {
  (probes, span) = (5, points.size - 1)
  center = candidate.center()
  step = candidate.length / F64(span)
  var total = 0.0
  for probe in 1..=probes {
    i = (span * probe).ceil_div(probes + 1)
    on_arc = center - candidate.inward_at(step * F64(i)) * candidate.radius
    gap = on_arc - points[i]
    total += gap.dot(gap)
  }

  (total / F64(probes)).sqrt()
}

// The farthest that any point is from its own place on the arc.
fn worst_stray(candidate: Arc, points: [Vector]) -> F64 {
  center = candidate.center()
  step = Vector.toward(candidate.bend.sign * candidate.sweep() / F64(points.size - 1))
  var spoke = candidate.start - center, worst_squared = 0.0
  for point in points[1..] {
    spoke = spoke * step.x + spoke.turned_left() * step.y
    gap = center + spoke - point
    if gap.dot(gap) > worst_squared { worst_squared = gap.dot(gap) }
  }

  worst_squared.sqrt()
}
