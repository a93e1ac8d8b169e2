import test_tabs { BrowserTab, TestFile, becomes_true, css, open_blank_tab, wait }
import ./gestures { open_rink, type_name }

with test_tabs

fn save_picture(tab: BrowserTab) -> TestFile {
  before = tab.downloads().size
  tab.click("Save picture")
  expect becomes_true(5s, () => tab.downloads().size == before + 1)
  tab.downloads()[before]
}

test "the picture is the same wherever she has got to, on any screen, and she skates on" {
  set_time_limit(120s)
  tab = open_rink()
  type_name(tab, "Emma")
  wait(5s)
  early = save_picture(tab)
  expect tab.is_visible("Pause") and tab.is_disabled("Earlier")
  expect early.name == "signature.png" and early.body[1..4] == "PNG".bytes
  expect early.body.be32(16) == 2_400 and 500 < (early.body.be32(20) else 0) < 800

  tab.reload()
  tab.hover(css("li:nth-child(2) button"))
  tab.press_in("Save picture", "enter")
  expect becomes_true(5s, () => tab.downloads().size == 2)
  is_same_when_lit = tab.downloads()[1] == early
  expect is_same_when_lit

  phone = open_blank_tab()
  phone.resize(320, 568, pixel_ratio: 3.0)
  phone.visit("/")
  phone.click(css("li:nth-child(2) button"))
  is_same_on_phone = save_picture(phone) == early
  expect is_same_on_phone
}

// There's no PNG reader here, but the more marks a picture has, the less it can be compressed.
test "the picture has the rink's ice" {
  set_time_limit(120s)
  tab = open_rink()
  tab.set_reduced_motion(true)
  type_name(tab, "Dorothy")
  pictures = ["Fresh", "Worn", "Pond"].map(label => {
    tab.click(label)
    save_picture(tab)
  })

  sizes = pictures.map(picture => picture.body.size)
  expect sizes[0] < sizes[1] < sizes[2]
  tab.reload()
  is_same_after_reload = save_picture(tab) == pictures[2]
  expect is_same_after_reload
}
