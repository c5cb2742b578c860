// A configurator for a dining hall's serving counters.
import icons { Icon }
import widgets/shortcuts
import widgets/tabs
import widgets/toasts
import widgets/tooltips
import ./copy_buttons { CopyButtons }
import ./flags { Flags }
import ./forms/counter_form { CounterForm }
import ./hand
import ./history
import ./inspector { Inspector }
import ./menu { DraggedDish, Menu }
import ./plan
import ./saving
import ./sheet/sheet { Sheet }
import ./stage { Stage }
import ./timeline { Timeline }
import ./words

type Command = undo | redo | put_down

const commands: List<shortcuts.Command<Command>> = [
  shortcuts.Command { id: :undo, label: "Undo", keys: "mod+z" },
  shortcuts.Command { id: :redo, label: "Redo", keys: "mod+shift+z" },
  shortcuts.Command { id: :put_down, label: "Put down", keys: "escape" },
]

fn run(command: Command) {
  match command {
    :undo => history.undo()
    :redo => history.redo()
    :put_down => if hand.held is none { plan.select(none) } else { hand.let_go() }
  }
}

view Page() {
  var listener = shortcuts.Listener()

  <div
    class="app"
    on.touchmove={if hand.is_dragging { event.prevent_default() }}
    on.keydown={if @listener.press(event, commands) is some(command) { run(command) }}
  >
    <TopBar/>
    if saving.is_unreadable {
      <p class="alert warning" role="alert">
        // What the browser refused to save may be a copy that was opened.
        if saving.is_unsaved {
          "The kitchen that was saved here couldn't be read."
        } else {
          "The kitchen that was saved here couldn't be read, so this is the sample one."
        }
      </p>
    }
    if saving.is_unsaved {
      <p class="alert danger unsaved" role="alert">
        "Your changes couldn't be saved on this device. Print the sheet before you leave."
      </p>
    }
    if not saving.mended_dishes.is_empty() { <MendingNotice/> }
    <main>
      <tabs.Panel id="counters">
        <Stage/>
        <div class="desk">
          <Menu/>
          <Inspector/>
          <Flags/>
          <Timeline/>
          <Sheet/>
        </div>
      </tabs.Panel>
    </main>
    <DraggedDish/>
    <toasts.ToastList/>
    <tooltips.Tooltips/>
  </div>
}

view MendingNotice() {
  <p class="alert warning" role="alert">
    <span>
      "The saved menu and pans disagreed about {words.listed(saving.mended_dishes)}. The pans now follow the menu, so check them and their allergens."
    </span>
    <button class="small" on.click={saving.accept_mending()}>"I've checked"</button>
  </p>
}

view TopBar() {
  var is_adding = false
  live ids = plan.kitchen.counters.map(counter => copy counter.id)

  <header class="top-bar">
    <h1><Icon name={icons.cooking_pot}/>"Pan Setup"</h1>
    <tabs.Tabs
      id="counters"
      class="counters"
      aria-label="Counters"
      items={@ids}
      selected={plan.counter.id}
      on.select={plan.show_counter(value)}
    >
      view label(id) { {plan.kitchen.counter(id)?.name else ""} }
    </tabs.Tabs>
    <button
      class="ghost icon new-counter"
      aria-label="New counter"
      data-tip="New counter"
      on.click={@is_adding = true}
    >
      <Icon name={icons.plus}/>
    </button>
    if @is_adding {
      <CounterForm id={none} on.close={@is_adding = false}/>
    }
    <div class="tools">
      <button
        class="ghost icon"
        aria-label="Undo"
        data-tip="Undo"
        disabled={not history.can_undo}
        on.click={history.undo()}
      >
        <Icon name={icons.undo_2}/>
      </button>
      <button
        class="ghost icon"
        aria-label="Redo"
        data-tip="Redo"
        disabled={not history.can_redo}
        on.click={history.redo()}
      >
        <Icon name={icons.redo_2}/>
      </button>
      <CopyButtons/>
      <button class="primary" aria-label="Print sheet" on.click={Window.print()}>
        <Icon name={icons.printer}/><span class="wide-only">"Print sheet"</span>
      </button>
    </div>
  </header>
}
