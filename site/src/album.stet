// The latest figures, each a stroke and its ice, and the one that's on this tab's rink.
import ./speed { Ice }
import ./stroke { Stroke }

const capacity = 10

pub table Way | label: Str {
  earlier     | "Earlier"
  later       | "Later"
}

// A later figure has a higher number, whichever tab it was made in.
// `saved_on` is the ice that the browser has it on, if it has it at all.
pub data Entry { number: Int, stroke: Stroke, ice: Ice, saved_on: Ice? = none }

pub fn Entry.is_saved(self) -> Bool { @saved_on == @ice }

// `shown` needn't be among the entries, since another tab may have dropped it.
pub type Album {
  pub readonly entries: List<Entry> = [],
  pub readonly shown: Entry? = none,
  pub readonly ice: Ice = :worn,
}
  // The rink always has the ice of the figure that's on it.
  claim if @shown is some(entry) { entry.ice == @ice }
  claim @entries.size <= 10
  claim every later in 0..@entries.size {
    every earlier in 0..later { @entries[earlier].number < @entries[later].number }
  }

pub fn Album.new() -> Album { Album {} }

// This is a blank stroke on an empty rink.
pub fn Album.current(self) -> Stroke {
  claim if @shown is some(entry) { identical(result, entry.stroke) }

  @shown?.stroke else Stroke()
}

pub fn Album.has(self, number: Int) -> Bool { @entries.any(entry => entry.number == number) }
pub fn Album.is_saved(self) -> Bool { @entries.all(entry => entry.is_saved()) }

// It's numbered by the clock's `now`, unless that has been set back. `jitter` keeps apart two tabs
// that each add one before they've heard of the other's.
pub fn Album.add(edit self, take line: Stroke, ice: Ice, now: Int, jitter: Size) {
  // It goes after the newest, whichever was on the ice, and only an eleventh drops one, the oldest.
  spec dropped = if old @entries.size == 10 { 1 } else { 0 }
  claim @shown is some(added)
    and identical(added.stroke, line)
    and added.ice == ice
    and added.saved_on is none
    and identical(@entries, (old @entries)[dropped..] + [added])

  number = max(now, (@entries.last()?.number else 0) + 1) + jitter
  entry = Entry { number, stroke: line, ice }
  if @entries.size == capacity { _ = @entries.remove(0) }
  @entries.push(entry)
  @show(entry)
}

fn Album.show(edit self, take entry: Entry) {
  @ice = entry.ice
  @shown = entry
}

// Changes the rink's ice, and that of any figure on it. Returns false if the rink had it already.
pub fn Album.choose_ice(edit self, ice: Ice) -> Bool {
  claim @ice == ice and result == (old @ice != ice)
  claim if not result { identical(self, old self) }
  claim if old @shown is some(entry) {
    identical(@shown, some(Entry { ..entry, ice }))
  } else {
    @shown is none
  }

  // No figure is added, lost or moved, and nothing changes but that one's ice.
  claim @entries.size == old @entries.size
  claim every i, entry in old @entries {
    is_chosen_for = result and (old @shown)?.number == entry.number
    identical(@entries[i], if is_chosen_for { Entry { ..entry, ice } } else { entry })
  }

  if ice == @ice { return false }
  @ice = ice
  edit shown = @shown else return true
  shown.ice = ice
  if @entries.find_where(entry => entry.number == shown.number) is some(place) {
    @entries[place].ice = ice
  }

  true
}

// Shows the newest copy of this line on this ice, and returns false if there's none.
pub fn Album.go_to_copy(edit self, line: Stroke, ice: Ice) -> Bool {
  claim result == @entries.any(entry => is_copy(entry, line, ice))
  claim if result {
    @shown is some(found)
      and is_copy(found, line, ice)
      and @entries.any(entry => identical(entry, found))
      and @entries.all(entry => entry.number <= found.number or not is_copy(entry, line, ice))
  }

  claim identical(@entries, old @entries)

  newest = @entries.last_where(entry => entry.ice == ice and entry.stroke.points == line.points)
    else return false
  @show(newest)
  true
}

spec fn is_copy(entry: Entry, line: Stroke, ice: Ice) -> Bool {
  entry.stroke.points == line.points and entry.ice == ice
}

// Joins all that the browser has saved, for any tab, with what only this tab has.
pub fn Album.take_in(edit self, saved: [Entry]) {
  // A figure that was saved and has gone isn't offered, even if its ice has been changed here.
  spec offered = saved.map(entry => (old self).as_chosen(entry))
    + (old @entries).filter(entry => entry.saved_on is none)

  // Only ten newer figures leave one out, and nothing else gets in.
  claim every entry in offered { @accounts_for(entry.number) }
  claim every entry in @entries { offered.any(other => identical(entry, other)) }

  // Another tab never changes what's on the ice.
  claim identical(@shown, old @shown) and @ice == old @ice

  all = saved.map(entry => @as_chosen(entry)) + @entries.filter(entry => entry.saved_on is none)
  @entries.clear()
  for entry in all { @insert(entry) }
}

// An ice that was chosen here and couldn't be saved stands, until another tab saves a later choice.
fn Album.as_chosen(self, saved: Entry) -> Entry {
  claim identical(result, Entry { ..saved, ice: result.ice })
  claim (result.ice != saved.ice) == @entries.any(
    own => own.number == saved.number and own.saved_on == saved.ice and not own.is_saved()
  )
  claim result.ice == saved.ice
    or @entries.any(own => own.number == saved.number and own.ice == result.ice)

  own = @entries.first_where(entry => entry.number == saved.number) else return saved
  if own.saved_on == saved.ice { Entry { ..saved, ice: own.ice } } else { saved }
}

spec fn Album.accounts_for(self, number: Int) -> Bool {
  @has(number) or (@entries.size == 10 and @entries.all(entry => entry.number > number))
}

fn Album.insert(edit self, entry: Entry) {
  if @has(entry.number) { return }
  place = @entries.find_where(other => other.number > entry.number) else @entries.size
  @entries.insert(place, entry)
  if @entries.size > capacity { _ = @entries.remove(0) }
}

// An empty rink counts as coming after the newest.
fn Album.neighbor(self, way: Way) -> read Entry? {
  here = @shown?.number else return if way == :earlier { @entries.last() } else { none }
  match way {
    :earlier => @entries.last_where(entry => entry.number < here)
    :later => @entries.first_where(entry => entry.number > here)
  }
}

pub fn Album.can_go(self, way: Way) -> Bool {
  claim result == @entries.any(entry => lies(way, entry, @shown))

  @neighbor(way) is not none
}

// Returns false, and stays where it is, if there's no figure that way.
pub fn Album.go(edit self, way: Way) -> Bool {
  claim result == old @can_go(way)
  claim if result { is_next(way, @shown, old self) } else { identical(@shown, old @shown) }

  // Looking through the figures never loses or changes one.
  claim identical(@entries, old @entries)

  @show(@neighbor(way) else return false)
  true
}

// Removes the figure that's on the ice.
pub fn Album.forget(edit self) {
  claim identical(@entries, (old @entries).filter(entry => (old @shown)?.number != entry.number))

  // The one before it takes its place, or else the one after it, or else none.
  claim if old @can_go(:earlier) {
    is_next(:earlier, @shown, old self)
  } else if old @can_go(:later) {
    is_next(:later, @shown, old self)
  } else {
    @shown is none and @entries.is_empty() and @ice == old @ice
  }

  number = @shown?.number
  if not @go(:earlier) and not @go(:later) { @shown = none }
  @entries.retain(entry => number != entry.number)
}

spec fn lies(way: Way, entry: Entry, from: Entry?) -> Bool {
  here = from else return way == :earlier
  if way == :earlier { entry.number < here.number } else { entry.number > here.number }
}

// It's one of the album's, it lies that way from the one on the ice, and none lies between them.
spec fn is_next(way: Way, reached: Entry?, album: Album) -> Bool {
  next = reached else return false
  album.entries.any(entry => identical(entry, next))
    and lies(way, next, album.shown)
    and not album.entries.any(entry => lies(way, entry, album.shown) and lies(way, next, entry))
}
