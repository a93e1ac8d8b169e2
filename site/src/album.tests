import ./shapes { line }

// Each number has its own stroke.
fn numbered(number: Int) -> Stroke {
  Stroke.through(line([(0.0, 0.0), (2.0, F64(number) / 20.0)]))
}

type Step = make | go(Way)
type Steps = List<Step> where it.size <= 100

test "an album agrees with a count of all the figures that were made" (steps: Steps) {
  var album = Album(), made = 0, shown = 0
  for _ in 0..each(0, 9) {
    made += 1
    shown = made
    album.add(numbered(made))
  }

  for step in steps {
    match step {
      :make => {
        made += 1
        shown = made
        album.add(numbered(made))
      }
      :go(way) => {
        wanted = if way == :earlier { shown - 1 } else { shown + 1 }
        is_kept = max(made - 9, 1) <= wanted <= made
        expect album.can_go(way) == is_kept
        expect album.go(way) == is_kept
        if is_kept { shown = wanted }
      }
    }

    expect album.current() == (if made == 0 { Stroke() } else { numbered(shown) })
  }
}
