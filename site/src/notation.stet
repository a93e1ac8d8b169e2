// A figure's stroke and ice as text, for a link or for the browser to keep. Links outlast the page
// that made them, so what's been written this way has to stay readable.
//
// Each spot is its step from the one before, as two varints, and those are in base64, sealed. Most
// steps take two bytes, and one that takes more is eight times as long as the shortest. So the
// longest text is that of 5,000 short steps, which is under 13,400 characters.
//
// A lone byte after the steps gives the ice. Worn ice has none, as in every text from before there
// was a choice.
import codec
import leb128
import ./figure
import ./seal
import ./speed { Ice }
import ./stroke { Spot, Stroke }

table ending_of(ice: Ice) -> List<u8> {
  :fresh => [1]
  :worn  => []
  :pond  => [2]
}

pub fn write(drawn: Stroke, ice: Ice) -> Text {
  seal.sealed(codec.base64_url(packed(drawn.spots()) + ending_of(ice)))
}

// This is none if the text is damaged, or if its line couldn't have been drawn.
pub fn read(text: [u8]) -> (Stroke, Ice)? {
  claim if result is some((drawn, _)) {
    seal.opened(text) is not none and 1.5 <= drawn.length <= 400.0
  }

  bytes = try codec.from_base64_exact(try seal.opened(text), codec.base64_url_safe)
  (spots, ice) = try unpacked(bytes)
  drawn = try Stroke.retraced(spots)
  if drawn.length >= figure.shortest { (drawn, ice) } else { none }
}

fn packed(spots: [Spot]) -> List<u8> {
  var bytes = List<u8>(), last = Spot {}
  for spot in spots {
    leb128.put_signed(edit bytes, spot.x - last.x)
    leb128.put_signed(edit bytes, spot.y - last.y)
    last = spot
  }

  bytes
}

fn unpacked(bytes: [u8]) -> (List<Spot>, Ice)? {
  var spots = List<Spot>(), last = Spot {}, at = 0
  while at < bytes.size - 1 {
    x = try last.x.checked_add(try leb128.read_signed(bytes, edit at))
    y = try last.y.checked_add(try leb128.read_signed(bytes, edit at))
    last = Spot { x, y }
    spots.push(last)
  }

  (spots, try Ice.all.first_where(ice => ending_of(ice) == bytes[at..]))
}
