// Decides how a course is skated: on which foot and edge, facing which way, and with which pushes.
import ./course { Leg }
import ./edge { Edge }
import ./speed { Ice, least_energy, pushed_energy }

// She slows into her closing pose over this many meters, and may coast there.
pub const stopping_distance = 2.5

// One leg as it's skated. `arrival` is the energy that she brings to it, before any push.
// `reserve` is what she'll spend after it, before the next place where she may push.
pub data Stride { leg: Leg, edge: Edge, has_push: Bool, arrival: Int, drag: Int, reserve: Int }

pub fn Stride.departure(self) -> Int {
  (if @has_push { pushed_energy } else { @arrival }) - @drag
}

pub type Routine { pub readonly strides: List<Stride> }
  // She's always on an edge that bends the way her arc does.
  claim every stride in @strides { stride.edge.bend() == stride.leg.arc.bend }
  // She pushes just where gliding on to the next place for a push would leave her too slow, unless
  // she could coast to the end.
  claim every i, stride in @strides {
    is_too_slow = stride.arrival - stride.drag - stride.reserve < least_energy
    stride.has_push == (is_too_slow and not could_coast(@strides[i..]))
  }
  claim if @strides.last() is some(last) { last.reserve == 0 }
  // She never stalls, and never goes faster than a push can send her.
  claim every stride in @strides { 0 < stride.departure() <= pushed_energy }
  // A push brings her to 4.5 m/s, she pays all of each leg's drag, and she's left with 2 m/s or
  // more, except in her closing coast. This is in plain numbers, so that a slip in `departure` or a
  // constant can't change it too.
  claim every i, stride in @strides {
    brought = if stride.has_push { 20_250 } else { stride.arrival }
    stride.departure() == brought - stride.drag
      and (stride.departure() >= 4_000 or could_coast(@strides[i..]))
  }
  // Nor does she ever push while she could keep to 2 m/s without it.
  claim every stride in @strides {
    not stride.has_push or stride.arrival - stride.drag - stride.reserve < 4_000
  }
  // She never pushes in order to stop.
  claim every i, stride in @strides { not (stride.has_push and could_coast(@strides[i..])) }
  // Once she's below 2 m/s, she stays so, and on the same foot.
  claim every i in 1..@strides.size {
    (before, after) = (@strides[i - 1], @strides[i])
    before.departure() >= 4_000
      or (after.departure() < 4_000 and after.edge.foot == before.edge.foot)
  }
  // She starts from rest, facing forward.
  claim if @strides.first() is some(first) { first.arrival == 0 and first.edge.travel == :forward }
  claim every i in 1..@strides.size { follows(@strides[i - 1], @strides[i]) }
  // She leaves every turn on the foot that she entered it on.
  claim every i in 1..@strides.size {
    @strides[i - 1].leg.corner is none or @strides[i].edge.foot == @strides[i - 1].edge.foot
  }

// `rest` is all that's left to skate. That's 2.5 meters or less, it has no turn, and she brings
// enough to it to pay for all of it and still be moving.
spec fn could_coast(rest: [Stride]) -> Bool {
  is_closing(rest.map(stride => stride.leg)) and rest[0].arrival > rest.sum(stride => stride.drag)
}

// The same, for legs that aren't strides yet.
spec fn is_coast(rest: [Leg], ice: Ice, energy: Int) -> Bool {
  is_closing(rest) and energy > rest.sum(leg => speed.drag_of(leg, ice))
}

spec fn is_closing(rest: [Leg]) -> Bool {
  meters_in(rest) <= 2.5 and rest.all(leg => leg.corner is none)
}

spec fn meters_in(legs: [Leg]) -> F64 {
  if legs.is_empty() { 0.0 } else { legs[0].arc.length + meters_in(legs[1..]) }
}

// Her speed carries over. She switches between forward and backward at each sharp point and nowhere
// else, and changes feet at each push and nowhere else. Where she may not push she doesn't, and
// only there does she need a reserve.
spec fn follows(before: Stride, after: Stride) -> Bool {
  after.arrival == before.departure()
    and (after.edge.travel != before.edge.travel) == (before.leg.corner is not none)
    and (after.edge.foot != before.edge.foot) == after.has_push
    and if before.leg.allows_push_after() {
      before.reserve == 0
    } else {
      not after.has_push and before.reserve == after.drag + after.reserve
    }
}

pub fn Routine.new(legs: [Leg], ice: Ice) -> Routine {
  proved require course.has_places_to_push(legs)
  claim result.strides.size == legs.size
  claim every i, stride in result.strides {
    identical(stride.leg, legs[i]) and stride.drag == speed.drag_of(legs[i], ice)
  }

  reserves = reserves_of(legs, ice)
  var strides = List<Stride>()
  for i, leg in legs {
    invariant if strides.last() is some(last) { last.reserve == reserves[i - 1] }
    invariant every j in 1..strides.size { follows(strides[j - 1], strides[j]) }
    invariant every j, stride in strides {
      identical(stride.leg, legs[j]) and stride.drag == speed.drag_of(legs[j], ice)
    }

    invariant every j, stride in strides {
      coasts = is_coast(legs[j..], ice, stride.arrival)
      stride.has_push == (stride.arrival - stride.drag - stride.reserve < 4_000 and not coasts)
        and stride.departure() > 0
        and (stride.departure() >= 4_000 or coasts)
    }

    reserve = reserves[i]
    drag = speed.drag_of(leg, ice)
    stride = if strides.last() is some(last) {
      proof coast_goes_on(legs[i - 1..], ice, last.arrival)
      next_stride(last, legs[i..], ice, drag, reserve)
    } else {
      opening(leg, drag, reserve)
    }

    strides.push(stride)
  }

  prove every i, stride in strides {
    could_coast(strides[i..]) == is_coast(legs[i..], ice, stride.arrival)
  } by {
    coasts_alike(strides[i..], legs[i..], ice)
  }

  Routine { strides }
}

pub spec fn are_on_one_line(strides: [Stride], others: [Stride]) -> Bool {
  strides.size == others.size and every i, stride in strides {
    identical(stride.leg, others[i].leg) and stride.edge.travel == others[i].edge.travel
  }
}

// Which way she faces depends on the legs alone, and not on where she pushes.
pub proof fn legs_settle_the_line(one: Routine, other: Routine, count: Int) {
  require 0 <= count <= one.strides.size and one.strides.size == other.strides.size
  require every i, stride in one.strides { identical(stride.leg, other.strides[i].leg) }
  claim every i in 0..count { one.strides[i].edge.travel == other.strides[i].edge.travel }

  if count > 0 { legs_settle_the_line(one, other, count - 1) }
}

// A leg into a coast, she can still coast the rest.
proof fn coast_goes_on(rest: [Leg], ice: Ice, energy: Int) {
  require rest.size > 0 and rest[0].arc.length >= 0.0
  claim if is_coast(rest, ice, energy) {
    is_coast(rest[1..], ice, energy - speed.drag_of(rest[0], ice))
  }
}

// Strides have the lengths, turns and drags of the legs that they were made from.
proof fn coasts_alike(strides: [Stride], legs: [Leg], ice: Ice) {
  require strides.size == legs.size
  require every i, stride in strides {
    identical(stride.leg, legs[i]) and stride.drag == speed.drag_of(legs[i], ice)
  }

  claim identical(strides.map(stride => stride.leg), legs)
  claim strides.sum(stride => stride.drag) == legs.sum(leg => speed.drag_of(leg, ice))

  if legs.size > 0 { coasts_alike(strides[1..], legs[1..], ice) }
}

fn reserves_of(legs: [Leg], ice: Ice) -> List<Int> {
  proved require course.has_places_to_push(legs)
  claim result.size == legs.size
  claim if result.last() is some(last) { last == 0 }
  claim every i in 1..legs.size {
    result[i - 1]
      == (if legs[i - 1].allows_push_after() { 0 } else { speed.drag_of(legs[i], ice) + result[i] })
  }

  // One push is always enough to reach the next place where she may push.
  claim every i, reserve in result {
    reserve >= 0 and speed.drag_of(legs[i], ice) + reserve <= pushed_energy - least_energy
  }

  var reserves: List<Int> = List.filled(legs.size, 0)
  for i in reverse 1..legs.size {
    invariant every j, reserve in reserves { is_modest(reserve, legs[j]) }

    reserves[i - 1] = reserve_before(legs, i, ice, reserves[i])
  }

  reserves
}

// A reserve is only for the meters that she has to stay on her foot. 6_810 is the 6_801 of
// `speed.drag_of`, and 0.102 is the 0.101 of `course.is_exit`, each with a little more for rounding
// as legs are added up. 5_000 is just a round number above the most that this comes to, which
// makes the proof quicker. The comment on `speed.Ice` has the whole sum.
spec fn is_modest(reserve: Int, leg: Leg) -> Bool {
  if leg.allows_push_after() { return reserve == 0 }
  0 <= reserve <= 5_000 and F64(reserve) <= 6_810.0 * (leg.held() + 0.102)
}

// If she may not push at the start of leg `i`, she has to bring enough for it and its `reserve`.
fn reserve_before(legs: [Leg], i: Int, ice: Ice, reserve: Int) -> Int {
  proved require course.has_places_to_push(legs) and 0 < i < legs.size
  proved require is_modest(reserve, legs[i])
  claim is_modest(result, legs[i - 1])

  if legs[i - 1].allows_push_after() { return 0 }
  drag = speed.drag_of(legs[i], ice)

  // She's held for 0.5 m at most, so 0.602 is that and 0.102, and 4_200 is above 6_810 times 0.602.
  prove 0.0 <= legs[i].arc.length <= 0.602 and legs[i].corner is none
  prove 0 <= drag <= 5_000
  prove F64(drag + reserve) <= F64(drag) + F64(reserve) + 0.001
  prove F64(drag + reserve) <= 4_200.0
  drag + reserve
}

// By custom a figure opens on a forward outside edge, which is the foot on the side of the bend.
fn opening(leg: Leg, drag: Int, reserve: Int) -> Stride {
  bend = leg.arc.bend
  Stride { leg, edge: Edge.round(bend, bend, :forward), has_push: true, arrival: 0, drag, reserve }
}

// This is for the first leg of `rest`, which is all that's left to skate.
fn next_stride(before: Stride, rest: [Leg], ice: Ice, drag: Int, reserve: Int) -> Stride {
  (leg, arrival) = (rest[0], before.departure())
  has_push = arrival < least_energy + drag + reserve and not can_coast(rest, ice, arrival)
  foot = if has_push { before.edge.foot.other() } else { before.edge.foot }
  travel = if before.leg.corner is none {
    before.edge.travel
  } else {
    before.edge.travel.reversed()
  }

  Stride { leg, edge: Edge.round(leg.arc.bend, foot, travel), has_push, arrival, drag, reserve }
}

// Whether `rest` is short and free of turns, and `energy` carries her to its end.
fn can_coast(rest: [Leg], ice: Ice, energy: Int) -> Bool {
  claim result == is_coast(rest, ice, energy)

  var meters = 0.0
  for i, leg in reverse rest {
    invariant identical(meters, meters_in(rest[i..]))

    meters = leg.arc.length + meters
  }

  meters <= stopping_distance
    and rest.all(leg => leg.corner is none)
    and energy > rest.sum(leg => speed.drag_of(leg, ice))
}
