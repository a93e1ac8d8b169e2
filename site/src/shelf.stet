// What the browser keeps. Each figure has its own key, so that no tab's save can undo another's.
import ./album { Entry }
import ./notation

const prefix = "figure/"

// No clock gives a number of more digits than this, and one of more could overflow.
const most_digits = 18

// All the keys that were found at one moment, and the figures that could be read from them.
pub type Reading { keys: List<Text>, pub readonly entries: List<Entry> }

pub fn Reading.has_unreadable(self) -> Bool { @entries.size < @keys.size }

pub fn read() -> Reading {
  texts = saved_texts()
  Reading { keys: texts.map(((key, _)) => key), entries: texts.filter_map(entry_in) }
}

// Only the next reading shows whether this worked.
pub fn write(entry: Entry) {
  _ = Storage.set(:local, key_of(entry.number), notation.write(entry.stroke, entry.ice))
}

// This leaves alone anything that another tab has saved since the reading.
pub fn clear(reading: Reading, except: [Entry]) {
  for key in reading.keys {
    if except.all(entry => key_of(entry.number) != key) { _ = Storage.set(:local, key, none) }
  }
}

// Returns false if it's still saved.
pub fn erase(number: Int) -> Bool {
  key = key_of(number)
  Storage.set(:local, key, none) or Storage.get(:local, key) is none
}

fn key_of(number: Int) -> Text { "{prefix}{number}" }

fn saved_texts() -> List<(Text, Text)> {
  keys = Storage.keys(:local).filter(key => key.starts_with(prefix))
  keys.filter_map(key => (key, try Storage.get(:local, key)))
}

fn entry_in(saved: (Text, Text)) -> Entry? {
  (key, text) = saved
  digits = try key.strip_prefix(prefix)
  number = try digits.parse_digits(10)
  if digits.size > most_digits or key != key_of(number) { return none }
  (stroke, ice) = try notation.read(text)
  Entry { number, stroke, ice, saved_on: ice }
}
