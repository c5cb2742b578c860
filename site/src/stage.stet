// The counter's picture, with the controls that go round it.
import ./hand
import ./scene/scene { Scene }

pub view Stage() {
  var shows_all_paths = false

  <section id="stage" class="dark" aria-label="The counter">
    <Scene shows_all_paths={@shows_all_paths}/>
    <div class="controls">
      <label>
        <input type="checkbox" role="switch" checked={edit @shows_all_paths}/>
        "All spoon paths"
      </label>
    </div>
    if hand.held is some(thing) { <Prompt thing={thing}/> }
  </section>
}

view Prompt(thing: hand.Thing) {
  dish = thing.food()

  <p class="prompt" role="status">
    <span>"Choose a place in a {dish.heat.name} well for {dish.name}."</span>
    <button class="small" on.click={hand.let_go()}>"Put it back"</button>
  </p>
}
