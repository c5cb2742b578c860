// The dialog for a counter's name, service and fills, and the kitchen's holding times.
import page
import time { TimeOfDay }
import unicode
import widgets/dialog
import widgets/toasts
import ../plan
import ../rules/counter { Counter }
import ../rules/dish { Holding }
import ../rules/fills { FillRule }
import ../rules/service { MinuteOfDay, Rush }
import ../rules/spoon { Plate }
import ../rules/well { Well }
import ../words
import ./restart { RestartNotice, restarts }

fn blank_counter() -> Counter {
  Counter {
    name: "New counter",
    wells: [Well.covered(:hot), Well.covered(:hot), Well.covered(:cold)],
  }
}

// `id` is none for a new counter.
pub view CounterForm(id: Text?, on.close) {
  live original: Counter? = if id is none {
    blank_counter()
  } else {
    copy plan.kitchen.counters.first_where(it => it.id == id)
  }

  // The form doesn't show the wells, so a change to them is no reason to start over.
  live settings = @original.map(counter => Counter { ..counter, wells: blank_counter().wells })
  live restarted = restarts((@settings, plan.kitchen.holding))

  task close_if_gone {
    run while @original is none

    toasts.show(
      "Service settings was closed and nothing was saved, since its counter was deleted or replaced.",
      kind: :warning,
      duration: 0s,
    )

    on.close()
  }

  if @original is some(original) {
    <CounterDialog
      key={@restarted.count}
      original={original}
      is_new={id is none}
      restart_count={@restarted.count}
      on.close={on.close()}
    />
  }
}

view CounterDialog(original: Counter, is_new: Bool, restart_count: Int, on.close) {
  var draft = original
  var name: Text = @draft.name
  var holding = plan.kitchen.holding
  live trimmed: Text = unicode.trim(@name)

  fn save() {
    if @trimmed.is_blank() { return }

    // A new id is random, so that it's never one that a deleted counter had.
    id = if is_new { page.uuid() } else { copy original.id }
    index = plan.kitchen.find_counter(id) else plan.kitchen.counters.size

    // Rearrange or another tab may have moved the pans since the draft was made.
    wells = if is_new { @draft.wells } else { plan.kitchen.counters[index].wells }
    counter = Counter { ..@draft, id, name: @trimmed, wells }
    is_changed = plan.change_kitchen(kitchen => {
      if is_new { kitchen.add_counter(counter) } else { kitchen.set_counter(counter) }
      kitchen.holding = @holding
    }, then_show: index)

    if is_changed { on.close() }
  }

  fn delete() {
    if plan.change_kitchen(kitchen => kitchen.remove_counter(original.id), then_show: 0) {
      on.close()
    }
  }

  <dialog.AlertDialog aria-labelledby="counter-title" on.close={on.close()}>
    <form on.submit={save()}>
      <h2 id="counter-title">
        if is_new { "Add a counter" } else { "Counter and service" }
      </h2>
      <RestartNotice count={restart_count}/>
      <label>"Name" <input autofocus value={edit @name}/></label>
      if @trimmed.is_blank() {
        <p class="alert danger" role="alert">"Give the counter a name."</p>
      }
      <ServiceFields counter={edit @draft}/>
      <FillFields counter={edit @draft}/>
      <HoldingFields holding={edit @holding}/>
      <footer>
        if not is_new and plan.kitchen.counters.size > 1 {
          <button type="button" class="ghost danger" on.click={delete()}>"Delete counter"</button>
        }
        <button type="button" on.click={on.close()}>"Cancel"</button>
        <button class="primary">"Save"</button>
      </footer>
    </form>
  </dialog.AlertDialog>
}

view ServiceFields(edit counter: Counter) {
  <div class="fields">
    <TimeField label="Opens" minute={edit @counter.service.opens}/>
    <TimeField label="Closes" minute={edit @counter.service.closes}/>
    <label>
      "Students" <input inputmode="numeric" required value={edit @counter.service.students}/>
    </label>
    <label>
      "Crowd"
      <select value={edit @counter.service.rush}>
        for rush in Rush.all { <option value={rush.name}>{rush.label}</option> }
      </select>
    </label>
  </div>
  if @counter.service.closes <= @counter.service.opens {
    <p class="alert warning">
      "This closes the next day, after {words.duration(@counter.service.length())}."
    </p>
  }
  <div class="fields">
    <label>
      "Set out early (minutes)"
      <input inputmode="numeric" required value={edit @counter.service.set_out_early}/>
    </label>
    <label>
      "Students hold the plate"
      <select value={edit @counter.plate}>
        for plate in Plate.all { <option value={plate.name}>{plate.label}</option> }
      </select>
    </label>
  </div>
}

view FillFields(edit counter: Counter) {
  <div class="fields">
    <label>
      "Fill pans"
      <select value={edit @counter.fill_rule}>
        for rule in FillRule.all { <option value={rule.name}>{rule.label}</option> }
      </select>
    </label>
    <label>
      "Spare (% of a full pan)" <input inputmode="numeric" required value={edit @counter.spare}/>
    </label>
  </div>
}

view TimeField(label: Str, edit minute: MinuteOfDay) {
  var shown = TimeOfDay.from_ms_since_midnight(@minute * 60_000)

  <label>
    {label}
    <input
      type="time"
      required
      value={edit @shown}
      on.input={@minute = @shown.hour * 60 + @shown.minute}
    />
  </label>
}

view HoldingFields(edit holding: Holding) {
  <fieldset>
    <legend>"The kitchen's holding times and waits, for every counter"</legend>
    <div class="fields">
      <label>
        "Hot food (minutes)" <input inputmode="numeric" required value={edit @holding.hot}/>
      </label>
      <label>
        "Cold food (minutes)" <input inputmode="numeric" required value={edit @holding.cold}/>
      </label>
      <label>
        "Hot may wait (minutes)"
        <input inputmode="numeric" required value={edit @holding.hot_wait}/>
      </label>
      <label>
        "Cold may wait (minutes)"
        <input inputmode="numeric" required value={edit @holding.cold_wait}/>
      </label>
    </div>
    <small class="muted">"Made food may wait that long before it goes out."</small>
  </fieldset>
}
