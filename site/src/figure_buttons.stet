// The buttons that act on the figure that's on the ice.
import browser
import widgets/dialog
import widgets/toasts
import ./copier { Copier }
import ./figure { Figure }
import ./keeping
import ./link
import ./picture
import ./show

table Copyable | noun: Str | done: Str {
  link         | "link"    | "Link copied."
  moves        | "moves"   | "Moves copied."
}

pub view FigureButtons() {
  // What the browser wouldn't copy.
  var refused: (Copyable, Text)? = none

  action copy_text(what: Copyable, text: Text) {
    overlap if running

    if await Copier.write(text) == :copied {
      toasts.show(what.done, kind: :success)
    } else {
      @refused = (what, text)
    }
  }

  action ask_to_forget() {
    skip if running

    if (await agreed_to_forget()) is some(number) { show.forget(number) }
  }

  // The question would seem to be about any figure that came onto the ice behind it.
  task withdraw_question {
    restart on show.showings

    ask_to_forget.stop()
  }

  <div class="figure-buttons" role="group" aria-label="This figure">
    <FigureButton label="Copy link" on.press={copy_text(:link, link.to(show.drawn, show.ice))}/>
    <FigureButton label="Save picture" on.press={picture.save(value, show.ice)}/>
    <FigureButton label="Copy moves" on.press={copy_text(:moves, value.lines().join("\n"))}/>
    <FigureButton label="Forget" on.press={ask_to_forget()}/>
  </div>
  if @refused is some((what, text)) {
    <CopyByHand what={what} text={text} on.close={@refused = none}/>
  }
}

// Asks about the figure that's on the ice, and gives its number if the answer is yes.
fn agreed_to_forget() -> Int? {
  number = try keeping.kept.shown?.number
  is_sure = await dialog.confirm(
    "Forget this figure?",
    detail: "It can't be brought back.",
    accept: "Forget it",
    decline: "Keep it",
    is_destructive: true,
  )
  if is_sure { number } else { none }
}

// As with "Earlier", `disabled` would cost a keyboard user their place.
view FigureButton(label: Str, on.press: Figure) {
  <button
    aria-disabled={show.current is none}
    on.click={if show.current is some(shown) { on.press(shown) }}
  >
    {label}
  </button>
}

view CopyByHand(what: Copyable, text: Str, on.close) {
  <dialog.Dialog class="copy-by-hand" aria-label="Copy by hand" on.close={on.close()}>
    <label>
      "This browser wouldn't copy the {what.noun}, so please copy this by hand."
      <textarea readonly autofocus value={text} on.mount={element.select()}></textarea>
    </label>
    <footer><button on.click={on.close()}>"Close"</button></footer>
  </dialog.Dialog>
}
