import ./shapes { line }

// Each number has its own stroke.
fn numbered(number: Int) -> Stroke {
  Stroke.through(line([(0.0, 0.0), (2.0, F64(number) / 20.0)]))
}

fn ice_of(number: Int) -> Ice { Ice.all[number % 3] }

// The clock may say anything.
type Step = make(i8) | go(Way) | choose(Ice)
type Steps = List<Step> where it.size <= 100

test "an album agrees with a count of all the figures that were made" (steps: Steps) {
  // This has the empty rink's ice, and then each figure's.
  var ices: List<Ice> = [:worn]
  var album = Album(), made = 0, shown = 0
  for _ in 0..each(0, 9) {
    made += 1
    shown = made
    ices.push(ice_of(made))
    album.add(numbered(made), ice_of(made), 100, 0)
  }

  for step in steps {
    match step {
      :make(now) => {
        made += 1
        shown = made
        ices.push(ice_of(made))
        album.add(numbered(made), ice_of(made), now, 0)
      }
      :choose(ice) => {
        expect album.choose_ice(ice) == (ice != ices[shown])
        ices[shown] = ice
      }
      :go(way) => {
        wanted = if way == :earlier { shown - 1 } else { shown + 1 }
        is_kept = max(made - 9, 1) <= wanted <= made
        expect album.can_go(way) == is_kept
        expect album.go(way) == is_kept
        if is_kept { shown = wanted }
      }
    }

    expect album.current() == (if made == 0 { Stroke() } else { numbered(shown) })
    expect album.ice == ices[shown]
    expect album.entries.map(entry => entry.ice) == ices[max(made - 9, 1)..]
  }
}

fn saved(numbers: [Int], ice: Ice = :worn) -> List<Entry> {
  numbers.map(number => Entry { number, stroke: numbered(number), ice, saved_on: ice })
}

fn numbers_in(album: Album) -> List<Int> { album.entries.map(entry => entry.number) }

test "what's saved joins what isn't, in order, and the newest ten are kept" {
  var album = Album()
  album.add(numbered(5), :worn, 5, 0)
  album.take_in(saved([12, 1, 7, 3, 2, 11, 4, 9, 10, 6, 8]))
  expect numbers_in(album) == [3, 4, 5, 6, 7, 8, 9, 10, 11, 12] and not album.is_saved()
  album.take_in(saved([5, 7]))
  expect numbers_in(album) == [5, 7] and album.is_saved()
}

test "a figure that another tab has dropped stays on the ice, between its neighbors" {
  var album = Album()
  album.take_in(saved([1, 2, 3]))
  expect album.current() == Stroke() and not album.can_go(:later)
  expect album.go(:earlier) and album.go(:earlier)
  album.take_in(saved([1, 3]))
  expect album.current() == numbered(2)
  (way, number) = each((Way.earlier, 1), (Way.later, 3))
  expect album.go(way) and album.current() == numbered(number)
}

test "a choice of ice waits to be saved, unless another tab makes a later one or forgets the figure" {
  (found, ice, is_saved) = each<(List<Entry>, Ice?, Bool)>(
    (saved([1]), :pond, false),
    (saved([1], ice: :pond), :pond, true),
    (saved([1], ice: :fresh), :fresh, true),
    (saved([]), none, true),
  )
  var album = Album()
  album.take_in(saved([1]))
  expect album.go(:earlier) and album.choose_ice(:pond) and not album.is_saved()
  album.take_in(found)
  expect album.entries.last()?.ice == ice and album.is_saved() == is_saved
  expect album.ice == :pond
}
