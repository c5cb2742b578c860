// The counter's picture, with the controls that go round it.
import ./scene/scene { Scene }

pub view Stage() {
  var shows_all_paths = false

  <section id="stage" class="dark" aria-label="The counter">
    <Scene shows_all_paths={@shows_all_paths}/>
    <div class="controls">
      <label>
        <input type="checkbox" role="switch" checked={edit @shows_all_paths}/>
        "All spoon paths"
      </label>
    </div>
  </section>
}
