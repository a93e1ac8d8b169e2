// The strokes of the visit's latest figures, and which of them is on the ice.
import ./stroke { Stroke }

const capacity = 10

pub table Way | label: Str | step: Int {
  earlier     | "Earlier"  | -1
  later       | "Later"    | 1
}

// The strokes are in the order that they were made.
pub type Album { strokes: List<Stroke> = [], position: Size = 0 }
  claim @strokes.size <= 10 and @position < max(@strokes.size, 1)

pub fn Album.new() -> Album { Album {} }

// This is a blank stroke until the first one is added.
pub fn Album.current(self) -> Stroke {
  claim @strokes.is_empty() or identical(result, @strokes[@position])

  if @strokes.is_empty() { Stroke() } else { @strokes[@position] }
}

pub fn Album.add(edit self, take line: Stroke) {
  // It goes after the newest, whichever was on the ice, and only an eleventh drops one, the oldest.
  spec dropped = if old @strokes.size == 10 { 1 } else { 0 }
  claim identical(@strokes, (old @strokes)[dropped..] + [line])
  claim @position == @strokes.size - 1

  if @strokes.size == capacity { _ = @strokes.remove(0) }
  @strokes.push(line)
  @position = @strokes.size - 1
}

pub fn Album.can_go(self, way: Way) -> Bool {
  claim result == (if way == :earlier { @position > 0 } else { @position < @strokes.size - 1 })

  0 <= @position + way.step < @strokes.size
}

// Returns false, and stays where it is, if there's no figure that way.
pub fn Album.go(edit self, way: Way) -> Bool {
  claim result == old @can_go(way)
  claim @position == old @position + (if not result { 0 } else if way == :earlier { -1 } else { 1 })

  // Looking through the figures never loses or changes one.
  claim identical(@strokes, old @strokes)

  if not @can_go(way) { return false }
  @position += way.step
  true
}
