// What the browser keeps. Each figure has its own key, so that no tab's save can undo another's.
import ./album { Album, Entry }
import ./notation

const prefix = "figure/"

// No clock gives a number of more digits than this, and one of more could overflow.
const most_digits = 18

// Takes in what's saved now. Returns false if some of it can't be read.
pub fn load(edit kept: Album) -> Bool {
  texts = saved_texts()
  entries = texts.filter_map(entry_in)
  kept.take_in(entries)
  entries.size == texts.size
}

// Call `load` first, or a new ice could bring back a figure that another tab has forgotten.
pub fn save(edit kept: Album) {
  for entry in kept.entries {
    if entry.is_saved() { continue }

    // Reading it back shows whether this worked.
    _ = Storage.set(:local, key_of(entry.number), notation.write(entry.stroke, entry.ice))
  }

  texts = saved_texts()
  kept.take_in(texts.filter_map(entry_in))
  if not kept.is_saved() { return }

  // Whatever else was read has ten newer figures saved, or is no figure.
  for (key, _) in texts {
    if kept.entries.all(entry => key_of(entry.number) != key) { _ = Storage.set(:local, key, none) }
  }
}

// Returns false if it's still saved.
pub fn erase(number: Int) -> Bool {
  key = key_of(number)
  Storage.set(:local, key, none) or Storage.get(:local, key) is none
}

fn key_of(number: Int) -> Text { "{prefix}{number}" }

fn saved_texts() -> List<(Text, Text)> {
  keys = Storage.keys(:local).filter(key => key.starts_with(prefix))
  keys.filter_map(key => (key, try Storage.get(:local, key)))
}

fn entry_in(saved: (Text, Text)) -> Entry? {
  (key, text) = saved
  digits = try key.strip_prefix(prefix)
  number = try digits.parse_digits(10)
  if digits.size > most_digits or key != key_of(number) { return none }
  (stroke, ice) = try notation.read(text)
  Entry { number, stroke, ice, saved_on: ice }
}
