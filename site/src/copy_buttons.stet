// The controls for keeping the kitchen in a file.
import browser
import icons { Icon }
import ./plan
import ./rules/copies { write_copy }

pub view CopyButtons() {
  <button class="ghost" aria-label="Save a copy" on.click={save_copy()}>
    <Icon name={icons.download}/><span class="wide-only">"Save a copy"</span>
  </button>
}

fn save_copy() {
  Files.download(File([write_copy(plan.kitchen)], "kitchen.json"))
}
