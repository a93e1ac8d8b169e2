// Wraps a text in its size and its checksum, so that damage to it is noticed.
import codec
import crc

const head_size = 4
const tail_size = 8

pub fn sealed(body: Str) -> Text { "{head_for(body)}{body}{tail_for(body)}" }

// This is none unless `text` is just as it was sealed.
pub fn opened(text: [u8]) -> [u8]? {
  if text.size < head_size + tail_size { return none }
  end = text.size - tail_size
  body = text[head_size..end]
  if text[..head_size] != head_for(body).bytes { return none }
  if text[end..] != tail_for(body).bytes { return none }
  body
}

fn head_for(body: [u8]) -> Text { codec.hex(u16.wrap(body.size).be_bytes()) }

// This also keeps a link from ending in a dash, which an app that finds links might leave out.
fn tail_for(body: [u8]) -> Text { codec.hex(crc.crc32(0, body).be_bytes()) }
