// The controls for keeping the kitchen in a file.
import browser
import icons { Icon }
import uploads
import widgets/toasts
import ./history
import ./plan
import ./rules/copies { CopyRefusal, read_copy, write_copy }
import ./words

pub view CopyButtons() {
  <button class="ghost" aria-label="Save a copy" on.click={save_copy()}>
    <Icon name={icons.download}/><span class="wide-only">"Save a copy"</span>
  </button>
  <uploads.FileButton
    class="ghost"
    aria-label="Open a copy"
    accept=".json,application/json"
    multiple={false}
    on.files={for file in value { open_copy(file) }}
  >
    <Icon name={icons.folder_open}/><span class="wide-only">"Open a copy"</span>
  </uploads.FileButton>
}

fn save_copy() {
  Files.download(File([write_copy(plan.kitchen)], "kitchen.json"))
}

action open_copy(file: File) {
  queue if running

  name = Files.name(file)
  contents = await Files.read_bytes(file) else return refuse(name, :unreadable)
  kitchen = read_copy(contents) catch refusal { return refuse(name, refusal) }
  if history.replace_kitchen(kitchen, then_show: kitchen.counters[0].id) {
    toasts.show(
      "Opened the copy in {name}. Undo brings back the kitchen that was here.",
      kind: :success,
    )
  }
}

fn refuse(name: Str, refusal: CopyRefusal) {
  reason = match refusal {
    :unreadable => "It can't be read as a kitchen, or breaks one of the rules."
    :mismatched(dishes) => "Its menu and pans disagree about {words.listed(dishes)}."
  }

  toasts.show("{name} wasn't opened, and nothing has changed. {reason}", kind: :warning)
}
