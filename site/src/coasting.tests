// The closing coast, in which she does without a push.
import ./figure { Figure, compose }
import ./lettering
import ./shapes { line }
import ./stroke { Stroke }

fn skated(drawn: Stroke) -> Figure { compose(drawn, :worn) else panic("it's too short") }

fn written(name: Str) -> Figure { skated(lettering.write(name)) }

fn meters_after_last_push(shown: Figure) -> F64 {
  shown.track.length - shown.track.pushes[shown.track.pushes.size - 1]
}

test "she doesn't push in order to stop" {
  (name, summary, rows, title, meters) = each(
    ("Tom", "83 m · 17 edges · 8 turns · 6 pushes", 31, "Right forward inside", "6.2 m"),
    ("Sophia", "94 m · 22 edges · 11 turns · 7 pushes", 40, "Left backward inside", "5.0 m"),
  )
  shown = written(name)
  expect shown.summary() == summary and shown.marks.size == rows
  last = shown.marks[rows - 1]
  expect last.move.title() == title and shown.detail(last).starts_with(meters)

  // No slash lies on the last flourish.
  scrapes = shown.marks.flat_map(mark => mark.cuts.filter(cut => cut.grain == :scrape))
  expect scrapes.all(cut => cut.to < shown.track.length - 2.5)
}

test "a push that's more than 2.5 m from the end stays" {
  dorothy = written("Dorothy")
  expect dorothy.summary() == "101 m · 28 edges · 15 turns · 9 pushes"
  expect meters_after_last_push(dorothy).is_near(2.8, 0.05)
  expect written("Emma").summary() == "76 m · 17 edges · 6 turns · 6 pushes"
}

test "a push stays if a turn comes after it" {
  hook = skated(Stroke.through(line([(-9.0, 0.0), (8.0, 0.0), (8.0, 1.0)])))
  expect hook.summary().ends_with("1 turn · 2 pushes") and meters_after_last_push(hook) <= 2.5
}

test "the shortest figures still begin with a push" {
  dash = skated(Stroke.through(line([(0.0, 0.0), (2.0, 0.0)])))
  expect dash.summary() == "2 m · 1 edge · 0 turns · 1 push"
  expect dash.detail(dash.marks[0]) == "from rest"
}
