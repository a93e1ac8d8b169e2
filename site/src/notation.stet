// A figure's stroke as text, for a link or for the browser to keep. Links outlast the page that
// made them, so what's been written this way has to stay readable.
//
// Each spot is its step from the one before, as two varints, and those are in base64, sealed. Most
// steps take two bytes, and one that takes more is eight times as long as the shortest. So the
// longest text is that of 5,000 short steps, which is under 13,400 characters.
import codec
import leb128
import ./figure
import ./seal
import ./stroke { Spot, Stroke }

pub fn write(drawn: Stroke) -> Text { seal.sealed(codec.base64_url(packed(drawn.spots()))) }

// This is none if the text is damaged, or if its line couldn't have been drawn.
pub fn read(text: [u8]) -> Stroke? {
  claim if result is some(drawn) {
    seal.opened(text) is not none and 1.5 <= drawn.length <= 400.0
  }

  bytes = try codec.from_base64_exact(try seal.opened(text), codec.base64_url_safe)
  drawn = try Stroke.retraced(try unpacked(bytes))
  if drawn.length >= figure.shortest { drawn } else { none }
}

fn packed(spots: [Spot]) -> List<u8> {
  var bytes = List<u8>(), last = Spot {}
  for spot in spots {
    leb128.put_signed(edit bytes, spot.x - last.x)
    leb128.put_signed(edit bytes, spot.y - last.y)
    last = spot
  }

  bytes
}

fn unpacked(bytes: [u8]) -> List<Spot>? {
  var spots = List<Spot>(), last = Spot {}, at = 0
  while at < bytes.size {
    x = try last.x.checked_add(try leb128.read_signed(bytes, edit at))
    y = try last.y.checked_add(try leb128.read_signed(bytes, edit at))
    last = Spot { x, y }
    spots.push(last)
  }

  spots
}
