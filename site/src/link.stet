// An address that holds a figure after its `#`, which a browser sends to no server.
import browser
import router
import widgets/toasts
import ./notation
import ./show
import ./stroke { Stroke }

pub fn to(drawn: Stroke) -> Text {
  "{window.location.origin}{window.location.pathname}#{notation.write(drawn)}"
}

pub fn take_from(address: Str) {
  (page, some(written)) = address.cut('#') else return
  if written.is_empty() { return }

  // A link is taken once, so a reload mustn't find it.
  router.replace(Href.on_this_site(page) else "/")
  if notation.read(written) is some(line) {
    show.receive(line)
  } else {
    toasts.show("This link is damaged.", kind: :warning, duration: 0s)
  }
}
