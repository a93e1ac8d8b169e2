// An address that holds a figure after its `#`, which a browser sends to no server.
import browser
import router
import widgets/toasts
import ./notation
import ./show
import ./speed { Ice }
import ./stroke { Stroke }

pub fn to(drawn: Stroke, ice: Ice) -> Text {
  "{window.location.origin}{window.location.pathname}#{notation.write(drawn, ice)}"
}

pub fn take_from(address: Str) {
  (page, some(written)) = address.cut('#') else return
  if written.is_empty() { return }

  // A link is taken once, so a reload mustn't find it.
  router.replace(Href.on_this_site(page) else "/")
  if notation.read(written) is some((line, ice)) {
    say_damaged.stop()
    show.receive(line, ice)
  } else {
    say_damaged()
  }
}

// A link may be opened in a tab that's looked at later, so this stays until it's dismissed, or
// until the next link.
action say_damaged() {
  restart if running

  _ = await toasts.show_with_button("This link is damaged.", "OK", kind: :warning, duration: 0s)
}
