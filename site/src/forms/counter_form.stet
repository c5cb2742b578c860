// The dialog for a counter's name, service and fills, and the kitchen's holding times.
import page
import time { TimeOfDay }
import unicode
import widgets/dialog
import widgets/toasts
import ../history
import ../plan
import ../rules/counter { Counter }
import ../rules/dish { Holding }
import ../rules/fills { FillRule }
import ../rules/service { MinuteOfDay, Rush }
import ../rules/spoon { Plate }
import ../rules/well { Well }
import ../words
import ./restart { RestartNotice, restarts }

fn blank_counter() -> Counter {
  Counter {
    name: "New counter",
    wells: [Well.covered(:hot), Well.covered(:hot), Well.covered(:cold)],
  }
}

// `id` is none for a new counter.
pub view CounterForm(id: Text?, on.close) {
  live original: Counter? = if id is some(known) {
    copy plan.kitchen.counter(known)
  } else {
    blank_counter()
  }

  // The form doesn't show the wells, so a change to them is no reason to start over.
  live settings = @original.map(counter => Counter { ..counter, wells: blank_counter().wells })
  live restarted = restarts((@settings, plan.kitchen.holding))

  task close_if_gone {
    run while @original is none

    toasts.show(
      "Service settings was closed and nothing was saved, since its counter was deleted or replaced.",
      kind: :warning,
      duration: 0s,
    )

    on.close()
  }

  if @original is some(original) {
    <CounterDialog
      key={@restarted.count}
      original={original}
      is_new={id is none}
      restart_count={@restarted.count}
      on.close={on.close()}
    />
  }
}

view CounterDialog(original: Counter, is_new: Bool, restart_count: Int, on.close) {
  var draft = original
  var name: Text = @draft.name
  var holding = plan.kitchen.holding
  live trimmed: Text = unicode.trim(@name)

  fn save() {
    if @trimmed.is_blank() { return }
    entered = Counter { ..@draft, name: @trimmed }
    is_saved = if is_new { add(entered, @holding) } else { update(entered, @holding) }
    if is_saved { on.close() }
  }

  <dialog.AlertDialog aria-labelledby="counter-title" on.close={on.close()}>
    <form on.submit={save()}>
      <h2 id="counter-title">
        if is_new { "Add a counter" } else { "Counter and service" }
      </h2>
      <RestartNotice count={restart_count}/>
      <label>"Name" <input autofocus value={edit @name}/></label>
      if @trimmed.is_blank() {
        <p class="alert danger" role="alert">"Give the counter a name."</p>
      }
      <ServiceFields counter={edit @draft}/>
      <FillFields counter={edit @draft}/>
      <HoldingFields holding={edit @holding}/>
      <footer>
        if not is_new and plan.kitchen.counters.size > 1 {
          <button
            type="button"
            class="ghost danger"
            on.click={if delete(original.id) { on.close() }}
          >
            "Delete counter"
          </button>
        }
        <button type="button" on.click={on.close()}>"Cancel"</button>
        <button class="primary">"Save"</button>
      </footer>
    </form>
  </dialog.AlertDialog>
}

// A new id is random, so that it's never one that a deleted counter had.
fn add(entered: Counter, holding: Holding) -> Bool {
  id = page.uuid()
  history.change_kitchen(kitchen => {
    kitchen.add_counter(Counter { ..entered, id })
    kitchen.holding = holding
  }, then_show: id)
}

// Rearrange or another tab may have moved the pans since the form opened, so those are kept.
fn update(entered: Counter, holding: Holding) -> Bool {
  wells = plan.kitchen.counter(entered.id)?.wells else panic("there's no such counter")
  history.change_kitchen(kitchen => {
    kitchen.set_counter(Counter { ..entered, wells })
    kitchen.holding = holding
  }, then_show: entered.id)
}

fn delete(id: Str) -> Bool {
  var kitchen = copy plan.kitchen
  kitchen.remove_counter(id)
  history.replace_kitchen(kitchen, then_show: kitchen.counters[0].id)
}

view ServiceFields(edit counter: Counter) {
  <div class="fields">
    <TimeField label="Opens" minute={edit @counter.service.opens}/>
    <TimeField label="Closes" minute={edit @counter.service.closes}/>
    <label>
      "Students" <input inputmode="numeric" required value={edit @counter.service.students}/>
    </label>
    <label>
      "Crowd"
      <select value={edit @counter.service.rush}>
        for rush in Rush.all { <option value={rush.name}>{rush.label}</option> }
      </select>
    </label>
  </div>
  if @counter.service.closes <= @counter.service.opens {
    <p class="alert warning">
      "This closes the next day, after {words.duration(@counter.service.length())}."
    </p>
  }
  <div class="fields">
    <label>
      "Set out early (minutes)"
      <input inputmode="numeric" required value={edit @counter.service.set_out_early}/>
    </label>
    <label>
      "Students hold the plate"
      <select value={edit @counter.plate}>
        for plate in Plate.all { <option value={plate.name}>{plate.label}</option> }
      </select>
    </label>
  </div>
}

view FillFields(edit counter: Counter) {
  <div class="fields">
    <label>
      "Fill pans"
      <select value={edit @counter.fill_rule}>
        for rule in FillRule.all { <option value={rule.name}>{rule.label}</option> }
      </select>
    </label>
    <label>
      "Spare (% of a full pan)" <input inputmode="numeric" required value={edit @counter.spare}/>
    </label>
  </div>
}

view TimeField(label: Str, edit minute: MinuteOfDay) {
  var shown = TimeOfDay.from_ms_since_midnight(@minute * 60_000)

  <label>
    {label}
    <input
      type="time"
      required
      value={edit @shown}
      on.input={@minute = @shown.hour * 60 + @shown.minute}
    />
  </label>
}

view HoldingFields(edit holding: Holding) {
  <fieldset>
    <legend>"The kitchen's holding times and waits, for every counter"</legend>
    <div class="fields">
      <label>
        "Hot food (minutes)" <input inputmode="numeric" required value={edit @holding.hot}/>
      </label>
      <label>
        "Cold food (minutes)" <input inputmode="numeric" required value={edit @holding.cold}/>
      </label>
      <label>
        "Hot may wait (minutes)"
        <input inputmode="numeric" required value={edit @holding.hot_wait}/>
      </label>
      <label>
        "Cold may wait (minutes)"
        <input inputmode="numeric" required value={edit @holding.cold_wait}/>
      </label>
    </div>
    <small class="muted">"Made food may wait that long before it goes out."</small>
  </fieldset>
}
