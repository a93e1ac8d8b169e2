// What the page's tests do to the rink, and read back from it.
import test_tabs { BrowserTab, TestColor, css, open_blank_tab, open_tab }
import ./lettering
import ./notation
import ./shapes { line }
import ./speed { Ice }
import ./stroke { Stroke }
import ./vector { Vector }

pub const emma = "76 m · 17 edges · 6 turns · 6 pushes"
pub const emma_on_fresh = "76 m · 15 edges · 6 turns · 4 pushes"
pub const emma_on_pond = "76 m · 22 edges · 6 turns · 11 pushes"
pub const tom = "83 m · 17 edges · 8 turns · 6 pushes"

pub const unkept = "This browser won't save, so figures won't be kept."

pub fn open_rink(address: Str = "/", browser: Str = "tab") -> BrowserTab {
  tab = open_tab(address, browser: browser)
  tab.set_frame_rate(10)
  tab
}

pub fn open_phone(width: Int, height: Int) -> BrowserTab {
  tab = open_blank_tab()
  tab.add_touch_screen()
  tab.resize(width, height)
  tab.visit("/")
  tab.set_frame_rate(4)
  tab
}

// The canvas's pixel at a place on the ice, worked out apart from the page's camera.
pub fn pixel_of(tab: BrowserTab, place: Vector) -> Vector {
  share = tab.bounding_box(css("canvas")).width / 1200.0
  Vector { x: 600.0 + 37.5 * place.x, y: 380.0 - 33.0 * place.y } * share
}

// This leaves the button held down.
pub fn drag_along(tab: BrowserTab, places: [Vector]) {
  for i, place in places {
    pixel = pixel_of(tab, place)
    tab.point_at(css("canvas"), pixel.x, pixel.y)
    if i == 0 { tab.pointer_down() }
  }
}

pub fn draw(tab: BrowserTab, places: [Vector]) {
  drag_along(tab, places)
  tab.pointer_up()
}

// This leaves the finger down.
pub fn slide_along(tab: BrowserTab, places: [Vector]) {
  for i, place in places {
    pixel = pixel_of(tab, place)
    if i == 0 {
      tab.finger_down(css("canvas"), pixel.x, pixel.y)
    } else {
      tab.finger_move(css("canvas"), pixel.x, pixel.y)
    }
  }
}

pub fn draw_by_finger(tab: BrowserTab, places: [Vector]) {
  slide_along(tab, places)
  tab.finger_up()
}

// Each of these is just long enough to make a figure.
pub fn swipe_twice(tab: BrowserTab) {
  draw_by_finger(tab, line([(0.0, -4.0), (0.0, -6.0)]))
  draw_by_finger(tab, line([(5.0, -6.0), (7.0, -6.0)]))
}

pub fn draw_dash(tab: BrowserTab, meters: Int) {
  draw(tab, line([(-7.0, 0.0), (F64(meters) - 7.0, 0.0)]))
}

pub fn type_name(tab: BrowserTab, name: Str) {
  tab.type("A name to skate", name)
  tab.press("enter")
}

// This taps the button, where `type_name` presses Enter.
pub fn tap_in_name(tab: BrowserTab, name: Str) {
  tab.type("A name to skate", name)
  tab.tap("Skate it")
}

pub fn forget(tab: BrowserTab) {
  tab.click("Forget")
  tab.click("Forget it")
}

// This has one label, unless the control is broken.
pub fn chosen_ice(tab: BrowserTab) -> Text {
  ["Fresh", "Worn", "Pond"].filter(label => tab.is_checked(label)).join(" ")
}

// Whether a level stretch of the tracing passes within a few pixels of this place.
pub fn is_silver(tab: BrowserTab, x: F64, y: F64) -> Bool {
  colors_near(tab, x, y).any(color => color.r > 110 and color.b > color.r)
}

// A groove is thinner than one of a phone's pixels, so this looks between them too.
pub fn has_groove(tab: BrowserTab, x: F64, y: F64) -> Bool {
  [0.0, 0.03, 0.06, 0.09].any(nudge => is_silver(tab, x, y + nudge))
}

// The colors in a short column of pixels through this place.
pub fn colors_near(tab: BrowserTab, x: F64, y: F64) -> List<TestColor> {
  pixel = pixel_of(tab, Vector { x, y })
  List.filled_by(9, row => tab.color_at(css("canvas"), pixel.x, pixel.y + F64(row) - 4.0))
}

pub fn is_gold(tab: BrowserTab, x: F64, y: F64) -> Bool {
  colors_near(tab, x, y).any(color => color.r > 200 and color.b < 150)
}

pub fn current_title(tab: BrowserTab) -> Text { tab.texts(css("[aria-current] .title")).join("") }

pub fn summary(tab: BrowserTab) -> Text { tab.texts(css(".summary")).join("") }

// The row may stick out of the list by `slack` pixels.
pub fn is_row_in_sight(tab: BrowserTab, row: Str, slack: F64 = 1.0) -> Bool {
  (list, box) = (tab.bounding_box(css("ol")), tab.bounding_box(css(row)))
  list.y - slack <= box.y and box.y + box.height <= list.y + list.height + slack
}

// How many pixels of the list have gone off its top.
pub fn scrolled(tab: BrowserTab) -> F64 {
  tab.bounding_box(css("ol")).y - tab.bounding_box(css("li:first-child")).y
}

// She's at the end and no row is dimmed, but the list is at its start.
pub fn appears_finished(tab: BrowserTab) -> Bool {
  tab.is_visible("Skate again")
    and tab.count(css("li.ahead")) == 0
    and is_row_in_sight(tab, "li:first-child")
}

pub fn is_starting(tab: BrowserTab) -> Bool {
  tab.is_visible("Pause")
    and current_title(tab).starts_with("Push")
    and tab.count(css("li.ahead")) > 0
}

// The summary of each figure that "Earlier" reaches, beginning with the one on the ice.
pub fn summaries_back(tab: BrowserTab) -> List<Text> { read_back(tab, () => summary(tab)) }

// The meters of every figure that's kept, and its ice if that isn't worn, as in "14 on Pond, 3, 2".
// The newest has to be on the ice, and comes first.
pub fn kept_figures(tab: BrowserTab) -> Text {
  expect tab.is_disabled("Later")
  figures = read_back(tab, () => {
    (meters, ice) = (Text(summary(tab).cut(' ').0), chosen_ice(tab))
    if ice == "Worn" { meters } else { "{meters} on {ice}" }
  })

  figures.join(", ")
}

fn read_back(tab: BrowserTab, describe: fn() -> Text) -> List<Text> {
  var found: List<Text> = [describe()]
  while tab.is_enabled("Earlier") {
    tab.click("Earlier")
    found.push(describe())
  }

  found
}

// Presses "Copy link", and gives the address without its site.
pub fn copy_link(tab: BrowserTab) -> Text {
  tab.click("Copy link")
  whole = tab.copied() else panic("nothing was copied")
  expect whole.starts_with("http")
  "/{whole.cut_text("//").1?.cut('/').1 else panic("it has no path")}"
}

pub fn link_to(name: Str, ice: Ice = :worn) -> Text {
  "/#{notation.write(lettering.write(name), ice)}"
}

// What the browser keeps for a level line on worn ice.
pub fn dash_text(meters: F64) -> Text {
  notation.write(Stroke.through(line([(0.0, 0.0), (meters, 0.0)])), :worn)
}
