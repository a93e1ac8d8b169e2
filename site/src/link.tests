import test_tabs { BrowserTab, css, open_blank_tab, wait }
import ./figure
import ./gestures {
  appears_finished, colors_near, copy_link, draw, draw_dash, emma, emma_on_fresh, emma_on_pond,
  is_silver, is_starting, kept_figures, link_to, open_rink, summaries_back, summary, tom, type_name,
}
import ./shapes { line }
import ./vector { Vector }

with test_tabs

const damaged = "This link is damaged."
const dorothy = "101 m · 28 edges · 15 turns · 9 pushes"

test "a link from a wide screen is performed on a phone, and is taken once" {
  set_time_limit(120s)
  wide = open_rink()
  type_name(wide, "Dorothy")
  (address, rows) = (copy_link(wide), wide.texts(css("li")))
  expect wide.is_visible("Link copied.")
    and wide.is_visible("Pause")
    and wide.is_disabled("Earlier")
  expect address == link_to("Dorothy") and (wide.copied() else "").size < 2_000

  phone = open_blank_tab(browser: "phone")
  phone.resize(320, 568, pixel_ratio: 3.0)
  phone.set_frame_rate(4)
  phone.visit(address)
  expect is_starting(phone) and summary(phone) == dorothy and not phone.is_visible(damaged)
  expect rows.size == 52 and phone.texts(css("li")) == rows and phone.address() == "/"

  wait(2s)
  phone.visit(address)
  expect is_starting(phone) and phone.is_disabled("Earlier") and phone.is_disabled("Later")

  type_name(phone, "Ben")
  ben = summary(phone)
  phone.reload()
  expect appears_finished(phone) and summaries_back(phone) == [ben, dorothy]
}

// What the page says of a figure, and the colors along part of its line.
fn likeness_of(tab: BrowserTab, places: [Vector]) -> Text {
  colors = places.flat_map(place => colors_near(tab, place.x, place.y))
  "{summary(tab)} {tab.texts(css("ol")).join("")} {colors.map(color => "{color.r}").join(" ")}"
}

test "the longest and the shortest stroke come back the same, by a reload or a link" {
  set_time_limit(120s)
  is_long = each(true, false)
  corners = line([(-15.5, -10.0), (15.5, -10.0), (15.5, 10.0), (-15.5, 10.0)])
  places = if is_long { corners.repeat(6) } else { line([(0.0, 0.0), (1.52, 0.0)]) }
  probes = line([(0.7, 0.0), (3.0, 7.4), (3.0, -7.4)])
  tab = open_rink()
  tab.set_reduced_motion(true)
  draw(tab, places)
  expect summary(tab).starts_with(if is_long { "400 m" } else { "2 m" })
  expect probes.any(place => is_silver(tab, place.x, place.y))
  (drawn, address) = (likeness_of(tab, probes), copy_link(tab))
  tab.reload()
  expect likeness_of(tab, probes) == drawn

  other = open_blank_tab(browser: "other")
  other.set_reduced_motion(true)
  other.visit(address)
  expect appears_finished(other) and likeness_of(other, probes) == drawn
}

test "a damaged link is named as such, and changes nothing" {
  set_time_limit(120s)
  tab = open_rink()
  type_name(tab, "Emma")
  tab.close()
  whole = link_to("Dorothy")
  middle = whole.size / 2
  changed = "{whole[..middle]}{if whole[middle] == 'A' { "B" } else { "A" }}{whole[middle + 1..]}"
  too_short =
    notation.write(Stroke.through(line([(0.0, 0.0), (figure.shortest - 0.01, 0.0)])), :worn)
  for address in ["{whole[..whole.size - 1]}", changed, "/#{too_short}", "/#%é"] {
    opened = open_rink(address)
    expect opened.is_visible(damaged) and summary(opened) == emma and appears_finished(opened)
    expect opened.is_disabled("Earlier") and opened.is_disabled("Later")
    opened.reload()
    expect not opened.is_visible(damaged)
    opened.close()
  }
}

test "a link that's pasted into an open page is taken, and a damaged one doesn't stop her" {
  set_time_limit(120s)
  tab = open_rink()
  type_name(tab, "Emma")
  tab.visit(link_to("Tom"))

  // The field would be empty if the page had been loaded again.
  expect tab.value("A name to skate") == "Emma" and is_starting(tab) and summary(tab) == tom
  wait(3s)
  tab.visit(link_to("Emma") + "0")
  expect tab.is_visible(damaged) and tab.is_visible("Pause") and not is_starting(tab)
  tab.back()
  expect summaries_back(tab) == [tom, emma]
}

test "damaged links get one notice, which waits to be read and goes with a good link" {
  set_time_limit(120s)
  tab = open_rink("/#one")
  tab.visit("/#two")
  wait(1m)
  expect tab.count(css(".toast")) == 1 and tab.is_visible(damaged)
  tab.visit(link_to("Tom"))
  expect not tab.is_visible(damaged) and summary(tab) == tom
}

test "a link to a figure that's kept shows its newest copy, which keeps its place" {
  set_time_limit(120s)
  tab = open_rink()
  for name in ["Emma", "Tom", "Emma", "Dorothy"] { type_name(tab, name) }
  other = open_rink(link_to("Emma"))
  expect is_starting(other) and summaries_back(other) == [emma, tom, emma]
  other.reload()
  expect summaries_back(other) == [dorothy, emma, tom, emma]
}

test "a link that's opened with ten figures kept drops the oldest, without a notice" {
  set_time_limit(120s)
  tab = open_rink()
  for meters in 2..=11 { draw_dash(tab, meters) }
  tab.visit(link_to("Tom"))
  expect summary(tab) == tom and tab.count(css(".toast")) == 0
  tab.reload()
  expect summary(tab) == tom and kept_figures(tab) == "83, 11, 10, 9, 8, 7, 6, 5, 4, 3"
}

test "an address with nothing after its # is no link, and changes nothing" {
  set_time_limit(120s)
  tab = open_rink()
  type_name(tab, "Emma")
  tab.visit("/#")
  for _ in 0..2 {
    expect summary(tab) == emma and tab.count(css(".toast")) == 0
    expect tab.is_disabled("Earlier") and tab.is_disabled("Later")
    tab.reload()
  }
}

test "a link works even if the storage is full" {
  set_time_limit(120s)
  tab = open_rink()
  tab.set_storage_full(true)
  type_name(tab, "Emma")
  expect summary(open_rink(copy_link(tab), browser: "other")) == emma
}

test "a link has its own ice, and the same stroke on another ice is another figure" {
  set_time_limit(120s)
  tab = open_rink()
  type_name(tab, "Emma")
  for ice in [Ice.pond, Ice.fresh, Ice.pond] {
    tab.visit(link_to("Emma", ice: ice))
    expect is_starting(tab) and copy_link(tab) == link_to("Emma", ice: ice)
  }

  expect summaries_back(tab) == [emma_on_pond, emma]
  tab.reload()
  expect summaries_back(tab) == [emma_on_fresh, emma_on_pond, emma]
}

// This was sent when it had only one.
test "a link to a line that doubles back gets both turns, and so does the one that's then copied" {
  set_time_limit(120s)
  sent = "/#00980n6cfwcEBwQHBAcEBwQHBAcEBwQHBAcEBwQHBAcEBwQHBAcEBwQHBAcEBwQHBAcEBwQIBXl8eXx5fHh7eXx5fAcEBwQHBAcEBwQHBAcFBwQHBAcEBwQHBAcEBwQHBAcEBwQIBQcEBwQHBAcEBwQHBAcE238882e8"
  tab = open_rink(sent)
  expect not tab.is_visible(damaged) and summary(tab).contains(" 2 turns ")
  other = open_rink(copy_link(tab), browser: "other")
  expect summary(other) == summary(tab) and other.texts(css("li")) == tab.texts(css("li"))
}

// A link ends in the checksum of all the rest.
test "a name has the same figure and the same link as when links to it were first sent" {
  set_time_limit(120s)
  (name, checksum, expected) = each(
    ("Emma", "7d169a32", emma),
    ("Ben", "0d6ec7e2", "77 m · 11 edges · 2 turns · 5 pushes"),
    ("Dorothy", "492e485e", dorothy),
  )
  expect link_to(name).ends_with(checksum) and summary(open_rink(link_to(name))) == expected
}
