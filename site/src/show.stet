// The figure that's on the ice.
import ./figure { compose }
import ./speed { Ice }
import ./stroke { Stroke }

pub var drawn = Stroke()
pub var ice = Ice.worn

pub live current = compose(@drawn, @ice)

pub fn perform(take line: Stroke) { @drawn = line }
