import test_tabs { css, role }
import ./gestures { open_rink, type_name }
import ./lettering
import ./notation

type RefusingCopier {}

RefusingCopier is Copier {
  fn write(self, _text: Str) -> Copier.write { :refused }
}

test "if the browser won't copy, the text is shown" with test_tabs, Copier = RefusingCopier {} {
  set_time_limit(120s)
  tab = open_rink()
  type_name(tab, "Emma")
  tab.press_in("Copy link", "enter")
  expect tab.is_focused(css("textarea")) and not tab.is_visible("Link copied.")
  expect tab.value(css("textarea")).ends_with("/#{notation.write(lettering.write("Emma"))}")
  tab.press("escape")
  expect not tab.is_visible(role(:dialog))
    and tab.is_focused("Copy link")
    and tab.is_visible("Pause")
}
