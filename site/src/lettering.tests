import ./figure_helpers { turn_count }

test "every letter can be skated" {
  for letter in "abcdefghijklmnopqrstuvwxyz".chars {
    expect turn_count(write("{letter}")) is not none
  }
}

test "loops take no turns, and each point of a letter takes one" {
  expect turn_count(write("elle")) == 0
    and turn_count(write("Lili")) == 2
    and turn_count(write("mum")) == 6
}

test "the widest name fits the rink" {
  expect write("mmmmmmmmmm").points.all(point => point.x.abs() <= 13.0)
}

test "a name that can't be written is refused" {
  expect write("  ") fails Refusal.empty
  expect write("Bartholomew") fails Refusal.too_long
  expect write("R2") fails Refusal.unknown('2')
}

test "a name of ten letters may have a space in it" { expect write("Anna Karina") succeeds }

type Letter = u8 where 'a' <= it <= 'z'
type Spaces = Int where 0 <= it <= 3

test "a name is written if it has one to ten letters, however it's spaced" (
  parts: [(Letter, Spaces); 12],
) {
  count = each(0..=12)
  name = parts[..count].map(((letter, spaces)) => "{Char(letter)}" + " ".repeat(spaces)).join("")
  match count {
    0 => expect write(name) fails Refusal.empty
    1..=10 => expect write(name).points.all(point => point.x.abs() <= 13.0 and point.y.abs() <= 7.5)
    else => expect write(name) fails Refusal.too_long
  }
}

test "several spaces take no more room than one" {
  expect write("a    b") == write("a b") and write("a b") != write("ab")
}
