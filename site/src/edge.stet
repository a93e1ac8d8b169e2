// A skater's words for how the blade meets the ice.

pub table Side | label: Str | letter: Str | sign: F64 {
  left         | "Left"     | "L"         | 1.0
  right        | "Right"    | "R"         | -1.0
}

pub table Travel | letter: Str | sign: F64 {
  forward        | "F"         | 1.0
  backward       | "B"         | -1.0
}

// A blade is ground hollow, so it has two rims. The inside one is nearer to the other foot.
pub table Rim | letter: Str {
  outside     | "O"
  inside      | "I"
}

pub fn Side.other(self) -> Side {
  if self == :left { :right } else { :left }
}

pub fn Travel.reversed(self) -> Travel {
  claim result != self

  if self == :forward { :backward } else { :forward }
}

pub data Edge { foot: Side, travel: Travel, rim: Rim }

// The side of her own body that the skater leans to.
pub fn Edge.lean(self) -> Side {
  if @rim == :outside { @foot } else { @foot.other() }
}

// The eight edges as a rule book lists them, with the way that each one's tracing bends. A bend to
// the left runs counterclockwise.
pub table bend_of(foot: Side, travel: Travel, rim: Rim) -> Side {
  :left  | :forward  | :outside => :left
  :left  | :forward  | :inside  => :right
  :left  | :backward | :outside => :right
  :left  | :backward | :inside  => :left
  :right | :forward  | :outside => :right
  :right | :forward  | :inside  => :left
  :right | :backward | :outside => :left
  :right | :backward | :inside  => :right
}

pub fn Edge.bend(self) -> Side { bend_of(@foot, @travel, @rim) }

// Chooses the rim that carries this foot round a bend.
pub fn Edge.round(bend: Side, foot: Side, travel: Travel) -> Edge {
  claim result.foot == foot and result.travel == travel and result.bend() == bend

  // The center of a bend to the left is on the left of someone who faces the way she's going, and
  // on the right of someone who doesn't.
  claim (result.lean() == bend) == (travel == :forward)

  center_side = if travel == :forward { bend } else { bend.other() }
  Edge { foot, travel, rim: if center_side == foot { :outside } else { :inside } }
}

pub fn Edge.code(self) -> Text { "{@foot.letter}{@travel.letter}{@rim.letter}" }
pub fn Edge.words(self) -> Text { "{@foot.label} {@travel.name} {@rim.name}" }
