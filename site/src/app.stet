import widgets/toasts
import ./drawing
import ./move_list { MoveList }
import ./name_form { NameForm }
import ./show
import ./stage { Stage }

view Page() {
  <main class="dark" on.keydown.escape={drawing.abandon()}>
    <header>
      <hgroup>
        <h1>"Written by a Skater"</h1>
        <p>
          "Draw your signature on the ice in one stroke. Loops become edges, and sharp points become turns."
        </p>
      </hgroup>
      <NameForm/>
    </header>
    <section class="arena">
      <Stage/>
    </section>
    <MoveList/>
    <toasts.ToastList/>
  </main>
}
