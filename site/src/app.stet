import router
import widgets/dialog
import widgets/toasts
import ./album { Way }
import ./copier { BrowserCopier, Copier }
import ./drawing
import ./figure_buttons { FigureButtons }
import ./ice_choice { IceChoice }
import ./keeping
import ./link
import ./move_list { MoveList }
import ./name_form { NameForm }
import ./shelf
import ./show
import ./stage { Stage }

// Nothing is forgotten unless the person has said yes, and then only what they were asked about.
claim before shelf.erase(_) { dialog.confirm returned true }
claim before shelf.erase(number) { figure_buttons.agreed_to_forget returned some(number) }
claim never uses Storage.set except [keeping.save, keeping.clear_leftovers, shelf.erase]

with Copier = BrowserCopier {}

var has_opened = false

// This is one task so that a link is taken after what's kept, and has the ice.
task open {
  restart on router.url

  if not @has_opened { show.open() }
  @has_opened = true
  link.take_from(router.url)
}

view Page() {
  <main class="dark" on.keydown.escape={drawing.abandon()}>
    <header>
      <hgroup>
        <h1>"Written by a Skater"</h1>
        <p>
          "Draw your signature on the ice in one stroke. Loops become edges, and sharp points become turns."
        </p>
      </hgroup>
      <NameForm/>
    </header>
    <section class="arena">
      <Stage/>
      <div class="controls">
        <StepButton way={:earlier}/>
        <PlayButton/>
        <StepButton way={:later}/>
      </div>
    </section>
    <div class="beside">
      <IceChoice/>
      <FigureButtons/>
      <MoveList/>
    </div>
    <dialog.ConfirmDialog/>
    <toasts.ToastList/>
  </main>
}

// This is there even on an empty rink, so that the rink doesn't move when a stroke is finished.
view PlayButton() {
  <button class="play" disabled={show.current is none} on.click={show.play_or_pause()}>
    if show.is_playing {
      "Pause"
    } else if show.is_over and show.current is not none {
      "Skate again"
    } else {
      "Skate on"
    }
  </button>
}

// A button that's `disabled` loses the focus, and a keyboard user their place.
view StepButton(way: Way) {
  <button aria-disabled={not keeping.kept.can_go(way)} on.click={show.bring_back(way)}>
    {way.label}
  </button>
}
