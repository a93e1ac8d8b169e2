// Keeps this tab's figures in step with the browser's storage. Only this file decides when they're
// read, saved, tried again and reported.
import widgets/toasts
import ./album { Album, Way }
import ./shelf { Reading }
import ./speed { Ice }
import ./stroke { Stroke }

pub var kept = Album()

// What a change leaves to be done.
type Next = save | nothing

// Every change is made to what's saved now, or a new ice could bring back a figure that another tab
// has forgotten. The page speaks up only when saving stops working.
fn update(change: fn(Reading) -> Next) {
  reading = catch_up()
  was_saved = @kept.is_saved()
  if change(reading) == :nothing { return }
  save()
  if was_saved and not @kept.is_saved() { say_unkept() }
}

fn catch_up() -> Reading {
  reading = shelf.read()
  @kept.take_in(reading.entries)
  reading
}

// This also tries again with whatever is waiting. Reading it back shows whether it worked.
fn save() {
  for entry in @kept.entries {
    if not entry.is_saved() { shelf.write(entry) }
  }

  clear_leftovers(catch_up())
}

// Whatever was read and isn't kept has ten newer figures, or is no figure. It stays until all
// that's kept is saved, so that a figure that's waiting costs none that was.
fn clear_leftovers(reading: Reading) {
  if @kept.is_saved() { shelf.clear(reading, except: @kept.entries) }
}

// This stays until it's dismissed, so going back and forth between two ices mustn't pile it up.
action say_unkept() {
  skip if running

  warning = "This browser won't save, so figures won't be kept."
  _ = await toasts.show_with_button(warning, "OK", kind: :warning, duration: 0s)
}

pub fn open() {
  if catch_up().has_unreadable() {
    toasts.show("A figure that was kept can't be read.", kind: :warning, duration: 0s)
  }
}

// A tab that's frozen misses other tabs' saves, so this also looks when it comes back.
task follow_other_tabs {
  loop {
    await Window.wait_for(["storage", "visibilitychange", "pageshow"])

    // One of them may have forgotten a figure, and so made room for one that's waiting.
    update(_ => if @kept.is_saved() { :nothing } else { :save })
  }
}

pub fn go(way: Way) -> Bool { @kept.go(way) }

// The functions that take `show` call it once another figure or ice is on the rink, and before that
// is saved. So a figure that panics as it's worked out is never kept.
pub fn add(line: Stroke, show: fn()) {
  update(_ => {
    add_newest(line, @kept.ice)
    show()
    :save
  })
}

// A figure that comes by a link isn't added if it's already kept.
pub fn receive(line: Stroke, ice: Ice, show: fn()) {
  update(_ => {
    is_new = not @kept.go_to_copy(line, ice)
    if is_new { add_newest(line, ice) }
    show()
    if is_new { :save } else { :nothing }
  })
}

fn add_newest(line: Stroke, ice: Ice) {
  @kept.add(line, ice, Clock.now().ms() * 1_000, Random.below(1_000))
}

pub fn choose_ice(ice: Ice, show: fn()) {
  update(_ => {
    if not @kept.choose_ice(ice) or @kept.shown is none { return :nothing }
    show()
    :save
  })
}

// This does nothing, and returns false, unless that figure is still on the ice.
pub fn forget(number: Int) -> Bool {
  if @kept.shown?.number != number { return false }
  var is_erased = false
  update(reading => {
    // Two tabs that saved at once may have left an eleventh, which mustn't come back.
    clear_leftovers(reading)
    is_erased = shelf.erase(number)
    if not is_erased { return :nothing }
    @kept.forget()
    :save
  })

  if not is_erased {
    toasts.show("This browser wouldn't forget the figure.", kind: :error)
  }

  is_erased
}
