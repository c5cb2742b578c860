// A configurator for a dining hall's serving counters.
import icons { Icon }
import widgets/tabs
import ./flags { Flags }
import ./plan
import ./stage { Stage }

view Page() {
  <div class="app">
    <TopBar/>
    <main>
      <tabs.Panel id="counters">
        <Stage/>
        <div class="desk">
          <Flags/>
        </div>
      </tabs.Panel>
    </main>
  </div>
}

view TopBar() {
  live indexes: List<Size> = List.filled_by(plan.kitchen.counters.size, index => index)

  <header class="top-bar">
    <h1><Icon name={icons.cooking_pot}/>"Pan Setup"</h1>
    <tabs.Tabs
      id="counters"
      class="counters"
      aria-label="Counters"
      items={@indexes}
      selected={plan.counter_index}
      on.select={plan.choose_counter(value)}
    >
      view label(index) { {plan.kitchen.counters.get(index)?.name else ""} }
    </tabs.Tabs>
  </header>
}
