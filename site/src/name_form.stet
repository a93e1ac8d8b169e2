import ./lettering
import ./show

pub view NameForm() {
  var name = ""
  var problem = ""

  fn submit() {
    line = lettering.write(@name) catch refusal {
      @problem = match refusal {
        :empty => "Type a name first."
        :too_long => "The rink has room for {lettering.most_letters} letters."
        :unknown(letter) => "She knows A to Z, but not “{letter}”. Try drawing it."
      }

      return
    }

    show.perform(line)
  }

  <form class="name-form" on.submit={submit()}>
    <input
      aria-label="A name to skate"
      placeholder="Or type a name"
      autocomplete="off"
      value={edit @name}
      on.input={@problem = ""}
    />
    <button class="primary">"Skate it"</button>
    if not @problem.is_empty() { <small role="alert">{@problem}</small> }
  </form>
}
