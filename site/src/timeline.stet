// A chart of each slot's pans through the service, under one of how busy the line is.
import ./plan
import ./playback
import ./rules/outlook { Outlook }
import ./rules/refills { Load }
import ./words

live service = plan.counter.service

fn percent(minutes: Int) -> F64 { 100.0 * F64(minutes) / F64(@service.length()) }

pub view Timeline() {
  <section id="timeline" class="panel">
    <header>
      <h2>"How the pans empty"</h2>
      <p class="muted">
        "Each block is one pan. A striped one reaches its holding time with food left."
      </p>
    </header>
    <div class="chart">
      <Crowd/>
      for outlook in plan.findings.outlooks key outlook.placed.place { <PanRow outlook={outlook}/> }
      <Hours/>
      <div class="cursor"><i style.left="{percent(playback.minute)}%"></i></div>
    </div>
  </section>
}

view Crowd() {
  crowds = @service.rush.crowds

  <span class="name muted">{@service.students.with_noun("student", "students")}</span>
  <div class="crowd" role="img" aria-label={@service.rush.label}>
    for index, crowd in crowds key index {
      <i style.height="{100 * Int(crowd) / (crowds.max() else 1)}%"></i>
    }
  </div>
}

view PanRow(outlook: Outlook) {
  placed = outlook.placed

  <span class="name" class.selected={plan.selection == placed.place}>
    <span class="muted">{placed.place.label()}</span> " {placed.pan.dish.name}"
  </span>
  <div
    class="track"
    data-place={placed.place.label()}
    role="img"
    aria-label={outlook.loads.size.with_noun("pan", "pans")}
    style.color={placed.pan.dish.color.paint}
  >
    // A pan that's gone within the minute, or by opening, has no width to draw.
    for load in outlook.loads.filter(it => it.minutes() > 0) key load.from {
      <i
        class="load {load.ending.name}"
        style.left="{percent(load.serves_from())}%"
        style.width="{percent(load.minutes())}%"
        data-tip={describe(load)}
      ></i>
    }
  </div>
}

fn describe(load: Load) -> Text {
  (from, until) = (words.clock(@service, load.serves_from()), words.clock(@service, load.until))
  "{from} to {until}: {words.portions(load.served)}"
}

view Hours() {
  <div class="hours muted">
    for quarter in 0..=4 {
      <span>{words.clock(@service, @service.length() * quarter / 4)}</span>
    }
  </div>
}
