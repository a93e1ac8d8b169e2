// Wraps a text in its size and its checksum, so that damage to it is noticed.
import codec
import crc

const head_size = 4
const tail_size = 8

pub fn sealed(body: Str) -> Text { "{head_for(body)}{body}{tail_for(body)}" }

// This is none unless `text` is just as it was sealed.
pub fn opened(text: [u8]) -> [u8]? {
  if text.size < head_size + tail_size { return none }
  end = text.size - tail_size
  body = text[head_size..end]
  if text[..head_size] != head_for(body).bytes { return none }
  if text[end..] != tail_for(body).bytes { return none }
  body
}

pub proof fn opens_to_its_body(body: Str) { claim opened(sealed(body)) == some(body.bytes) }

// The head has room for the size of any text that's shorter than this.
pub proof fn shows_a_cut(text: [u8], size: Int) {
  require opened(text) is not none and 0 <= size < text.size < 65_536
  claim opened(text[..size]) is none
}

pub proof fn shows_a_change(text: [u8], at: Int, byte: u8) {
  require opened(text) is not none and 0 <= at < text.size and byte != text[at]
  claim opened(text.with_item_at(at, byte)) is none

  end = text.size - tail_size
  if head_size <= at < end {
    crc.crc32_shows_change(0, text[head_size..end], at - head_size, byte)
  }
}

fn head_for(body: [u8]) -> Text { codec.hex(u16.wrap(body.size).be_bytes()) }

// This also keeps a link from ending in a dash, which an app that finds links might leave out.
fn tail_for(body: [u8]) -> Text { codec.hex(crc.crc32(0, body).be_bytes()) }
