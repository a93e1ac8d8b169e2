import ./figure_helpers { figure_of }
import ./lettering
import ./motion
import ./shapes { along_the_boards, jumping, line, scribble }
import ./vector { Vector }

fn expect_read_back(drawn: Stroke, ice: Ice) {
  text = write(drawn, ice)
  expect text.size < 16_000
  expect text.bytes.all(byte => byte is 'a'..='z' | 'A'..='Z' | '0'..='9' | '-' | '_')
  expect points_in(text) == (if drawn.length >= 1.5 { some((drawn.points, ice)) } else { none })
}

fn points_in(text: Str) -> (List<Vector>, Ice)? {
  (drawn, ice) = try read(text)
  (drawn.points, ice)
}

test "a stroke and its ice are read back as they were written" (
  seed: u16,
  jumps: List<(i8, i8)>,
  ice: Ice,
) {
  expect_read_back(scribble(seed), ice)
  expect_read_back(along_the_boards(seed), ice)
  for scale in [0.001, 0.02, 0.2] { expect_read_back(jumping(jumps, scale), ice) }
}

test "a stroke that's read back gives the same figure, however long or short it is" {
  drawn = each(along_the_boards(1), Stroke.through(line([(0.001, -0.001), (-1.5, -0.001)])))
  ice = each(Ice.fresh, Ice.worn, Ice.pond)
  (again, its_ice) = read(write(drawn, ice)) else panic("it was refused")
  expect figure.compose(drawn, ice) is not none
  expect figure.compose(again, its_ice) == figure.compose(drawn, ice)
}

test "400 meters of the shortest steps that take two, three or four bytes fit in a link" {
  (x, y, steps) = each((0.08, 0.0, 5_000), (0.64, 0.0, 625), (0.65, 0.65, 436))
  drawn = Stroke.through(List.filled_by(6_000, i => Vector { x, y } * F64(i % 2)))
  expect drawn.is_full() and drawn.points.size > steps
  for ice in Ice.all {
    expect_read_back(drawn, ice)
    expect write(drawn, ice).size < 13_400
  }
}

// These were worked out apart from the code.
test "a link that has been sent can still be read" {
  (text, ice) = each(
    ("000c8HyoewDoBwp9a20b6919", Ice.worn),
    ("000e8HyoewDoBwp9AQ1bb9df36", Ice.fresh),
    ("000e8HyoewDoBwp9Agd4034aaf", Ice.pond),
  )
  expect points_in(text) == some((line([(-4.0, -6.0), (-4.0, 4.0), (-3.9, 3.97)]), ice))
}

test "a text that's cut short, or has one character changed or added, is refused" {
  text = write(lettering.write("Al"), each(Ice.fresh, Ice.worn, Ice.pond))
  for i in 0..text.size {
    expect read(text[..i]) is none and read(text[i + 1..]) is none
    for other in "Aa0f-_=#% é".chars {
      changed = "{text[..i]}{other}{text[i + 1..]}"
      expect changed == text or read(changed) is none
      expect read("{text[..i]}{other}{text[i..]}") is none
    }
  }
}

fn forged(bytes: [u8]) -> Text { seal.sealed(codec.base64_url(bytes)) }

fn can_read(corners: [(Int, Int)]) -> Bool {
  read(forged(packed(corners.map(((x, y)) => Spot { x, y })))) is not none
}

test "a well sealed line is refused if it's too short, too long or outside the boards" {
  expect not can_read([]) and not can_read([(0, 0)])
  expect can_read([(0, 0), (150, 0)]) and not can_read([(0, 0), (149, 0)])
  expect can_read([(0, 0), (1410, 0)]) and not can_read([(0, 0), (1411, 0)])
  expect can_read(List.filled_by(41, i => (i % 2 * 1000, 0)))
  expect not can_read(List.filled_by(41, i => (i % 2 * 1001, 0)))
}

test "steps that overflow, or stop halfway, are refused" {
  var bytes = List<u8>()
  for _ in 0..4 { leb128.put_signed(edit bytes, Int.max_value()) }
  expect read(forged(bytes)) is none
  expect read(forged(packed([Spot {}, Spot { x: 500 }]) + [9])) is none
}

test "an ice that there isn't is refused" {
  steps = packed([Spot {}, Spot { x: 500 }])
  for byte in 0..=255 {
    expect (read(forged(steps + [u8(byte)])) is none) == (byte is not 1 | 2)
  }
}

fn expect_skated(text: Str) {
  (drawn, ice) = read(text) else return
  shown = figure_of(drawn, ice: ice)
  for mark in shown.marks {
    expect motion.pose_at(shown.track, mark.start).edge == mark.move.edge
  }

  expect motion.pose_at(shown.track, shown.track.length).finish == 1.0
}

test "whatever is forged is either refused or skated" (bytes: [u8; 24]) {
  expect_skated(forged(bytes))
  expect_skated(forged(bytes.map(byte => byte % 128)))
}

// No hand is this regular, and the fit's evenly spaced points may fall on one another.
test "a line that goes round and round a few spots is either refused or skated" (
  spots: [(u8, u8); 4],
  ice: Ice,
) {
  set_time_limit(120s)
  (period, grid) = each((2, 0.1), (3, 0.05), (4, 0.03))
  cycle = spots.map(((x, y)) => Vector { x: F64(x % 8), y: F64(y % 8) } * grid)
  expect_skated(write(Stroke.through(List.filled_by(24, i => cycle[i % period])), ice))
}
