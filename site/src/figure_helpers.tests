// Figures that several files' tests skate, and what they read back from them.
import ./figure { Figure, compose }
import ./lettering
import ./speed { Ice }
import ./stroke { Stroke }
import ./vector { Vector }

pub fn figure_of(drawn: Stroke, ice: Ice = :worn) -> Figure {
  compose(drawn, ice) else panic("it's too short")
}

pub fn skated(line: [Vector], ice: Ice = :worn) -> Figure {
  figure_of(Stroke.through(line), ice: ice)
}

pub fn written(name: Str) -> Figure { figure_of(lettering.write(name)) }

pub fn titles(shown: Figure) -> List<Text> { shown.marks.map(mark => mark.move.title()) }

pub fn turns(shown: Figure) -> List<Text> {
  shown.marks.filter(mark => mark.move.action is :turn(_)).map(mark => mark.move.title())
}

// This is none if the stroke is too short to skate.
pub fn turn_count(drawn: Stroke) -> Int? { compose(drawn, :worn)?.track.pivots.size }
