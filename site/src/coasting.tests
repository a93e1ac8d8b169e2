// The closing coast, in which she does without a push.
import ./course { Leg }
import ./figure { Figure }
import ./figure_helpers { skated, written }
import ./routine { Routine }
import ./shapes { jerks, line, scribble }
import ./speed { Ice }

fn meters_after_last_push(shown: Figure) -> F64 {
  shown.track.length - shown.track.pushes[shown.track.pushes.size - 1]
}

test "she doesn't push in order to stop" {
  (name, summary, rows, title, meters) = each(
    ("Tom", "83 m · 17 edges · 8 turns · 6 pushes", 31, "Right forward inside", "6.2 m"),
    ("Sophia", "94 m · 22 edges · 11 turns · 7 pushes", 40, "Left backward inside", "5.0 m"),
  )
  shown = written(name)
  expect shown.summary() == summary and shown.marks.size == rows
  last = shown.marks[rows - 1]
  expect last.move.title() == title and shown.detail(last).starts_with(meters)

  // No slash lies on the last flourish.
  scrapes = shown.marks.flat_map(mark => mark.cuts.filter(cut => cut.grain == :scrape))
  expect scrapes.all(cut => cut.to < shown.track.length - 2.5)
}

test "a push that's more than 2.5 m from the end stays" {
  dorothy = written("Dorothy")
  expect dorothy.summary() == "101 m · 28 edges · 15 turns · 9 pushes"
  expect meters_after_last_push(dorothy).is_near(2.8, 0.05)
  expect written("Emma").summary() == "76 m · 17 edges · 6 turns · 6 pushes"
}

test "a push stays if a turn comes after it" {
  hook = skated(line([(-9.0, 0.0), (8.0, 0.0), (8.0, 1.0)]))
  expect hook.summary().ends_with("1 turn · 2 pushes") and meters_after_last_push(hook) <= 2.5
}

test "the shortest figures still begin with a push" {
  dash = skated(line([(0.0, 0.0), (2.0, 0.0)]))
  expect dash.summary() == "2 m · 1 edge · 0 turns · 1 push"
  expect dash.detail(dash.marks[0]) == "from rest"
}

// The legs that she'd push on if she had to keep to 2 m/s right to the end, each with the energy
// that she'd bring to it.
fn pushes_to_keep_speed(legs: [Leg], ice: Ice) -> List<(Int, Int)> {
  var pushes = List<(Int, Int)>(), energy = 0
  for i, leg in legs {
    until = legs[i..].find_where(ahead => ahead.allows_push_after()) else legs.size - 1 - i
    if energy - legs[i..i + until + 1].sum(ahead => speed.drag_of(ahead, ice)) < 4_000 {
      pushes.push((i, energy))
      energy = 20_250
    }

    energy -= speed.drag_of(leg, ice)
  }

  pushes
}

fn expect_only_needless_pushes_left_out(legs: [Leg], ice: Ice) {
  var expected = List<Int>()
  for (i, energy) in pushes_to_keep_speed(legs, ice) {
    is_near_end = legs[i..].sum(leg => leg.arc.length) <= 2.5
    has_turn = legs[i..].any(leg => leg.corner is not none)
    keeps_moving = energy > legs[i..].sum(leg => speed.drag_of(leg, ice))
    if not (is_near_end and not has_turn and keeps_moving) { expected.push(i) }
  }

  strides = Routine(legs, ice).strides
  expect List.filled_by(strides.size, i => Int(i)).filter(i => strides[i].has_push) == expected
}

// Each course is cut short at every place where one could end, so many end just after a push.
test "wherever a course ends, she leaves out just the push that she can coast without" (
  seed: u16,
  ice: Ice,
) {
  set_time_limit(120s)
  legs = course.legs_along(each(scribble(seed), jerks(seed)).points)
  for i, leg in legs {
    shortened = legs[..i + 1]
    if leg.allows_push_after() { expect_only_needless_pushes_left_out(shortened, ice) }
  }
}
