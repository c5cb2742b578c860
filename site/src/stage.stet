// The counter's picture, with the controls that go round it.
import icons { Icon }
import ./forms/counter_form { CounterForm }
import ./hand
import ./plan
import ./playback
import ./scene/scene { Scene }
import ./words

pub view Stage() {
  var shows_all_paths = false
  var editing: Text? = none

  <section id="stage" class="dark" aria-label="The counter">
    <Scene shows_all_paths={@shows_all_paths}/>
    <div class="controls">
      <Player/>
      <label>
        <input type="checkbox" role="switch" checked={edit @shows_all_paths}/>
        "All spoon paths"
      </label>
      <button class="small" on.click={@editing = plan.counter.id}>
        <Icon name={icons.settings_2}/>"Service settings"
      </button>
    </div>
    if hand.held is some(thing) { <Prompt thing={thing}/> }
  </section>
  if @editing is not none {
    <CounterForm id={@editing} on.close={@editing = none}/>
  }
}

view Player() {
  live now = words.clock(plan.counter.service, playback.minute)

  <div class="player">
    <button class="small" on.click={playback.toggle()}>
      if playback.is_playing {
        <Icon name={icons.pause}/>"Pause"
      } else {
        <Icon name={icons.play}/>"Play the service"
      }
    </button>
    <output aria-live="off">{@now}</output>
    <input
      type="range"
      aria-label="Time of day"
      aria-valuetext={@now}
      min="0"
      max={playback.length}
      value={playback.minute}
      on.input={playback.go_to(value)}
    />
  </div>
}

view Prompt(thing: hand.Thing) {
  dish = thing.food()

  <p class="prompt" role="status">
    <span>"Choose a place in a {dish.heat.name} well for {dish.name}."</span>
    <button class="small" on.click={hand.let_go()}>"Put it back"</button>
  </p>
}
