import ./show
import ./speed { Ice }

pub view IceChoice() {
  <div class="ice-choice" role="radiogroup" aria-labelledby="ice">
    <span id="ice">"Ice"</span>
    for ice in Ice.all {
      <label>
        <input type="radio" name="ice" checked={ice == show.ice} on.change={show.choose_ice(ice)}/>
        {ice.label}
      </label>
    }
  </div>
}
