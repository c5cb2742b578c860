import test_tabs { css, open_tab, wait }
import ./driving { open_copy, open_kitchen, press }
import ./reading { notices }
import ./rules/fixtures { counter_of, rice, well_of }
import ./rules/layout { layouts }

with test_tabs

test "a pan that gets its neighbor's dish doesn't have the neighbor reported as resized" {
  tab = open_tab("/")
  press(tab, ["1A Jasmine rice"])
  tab.type("Dish", "Peanut tofu")
  expect tab.texts(css(".toast")) == []
}

test "a pan that shrinks for another of its dish is reported" {
  tab = open_kitchen([rice], [counter_of([well_of([(rice, :third), (rice, :two_thirds)])])])
  press(tab, ["1A Rice", "Two-thirds pan"])
  expect tab.is_visible("To fit the well, Rice (1B) is now a 1/3 pan.")
}

test "a notice about the arrangement replaces the last, and leaves one about a file" {
  tab = open_tab("/")
  open_copy(tab, "")
  for (controls, notice) in [
    (["1A Jasmine rice", "Two-thirds pan"].map(it => "{it}"), "To fit the well"),
    (["Full pan"], "There isn't room"),
    (["Full pan"], "There isn't room"),
    (["Rearrange"], "Allergen drips went"),
    (["Rearrange"], "No one move helps"),
  ] {
    press(tab, controls)
    wait(500ms)
    shown = tab.texts(css(".toast"))
    expect shown.size == 2 and shown.any(text => text.starts_with(notice))
    expect shown.any(text => text.starts_with("lunch.json wasn't opened"))
  }

  wait(5s)
  expect tab.count(css(".toast")) == 0
}

// The page scrolls under the notices, so they have to keep out of the flags' whole column.
test "notices stay beside the flags" {
  set_time_limit(2m)
  tab = open_tab("/")
  tab.resize(each(1000, 1366, 1920), 768)
  open_copy(tab, "")
  press(tab, ["1A Jasmine rice", "Two-thirds pan"])
  (notices, panel) = (tab.bounding_boxes(css(".toast")), tab.bounding_box(css("#flags")))
  expect notices.size == 2 and notices.all(box => box.x >= 0.0 and box.x + box.width < panel.x)
}

// A sauce is the quickest to draw.
const gravy = Dish { ..rice, name: "Gravy", texture: :sauce }

type Step = add | resize(PanSize) | move(u8) | deepen

// Returns two wells in these layouts, where `dish_for` is given a different number for each pan.
fn filled(choices: [u8; 2], dish_for: fn(Int) -> Dish) -> Counter {
  counter_of(List.filled_by(2, well => {
    slots = layouts[choices[well] % layouts.size].slots
    well_of(List.filled_by(slots.size, slot => (dish_for(10 * well + slot), slots[slot].size)))
  }))
}

// The page's pans are all alike. The model's each have their own id, by which they're followed.
test "the notice names just the pans that got a size that nobody asked for" (
  choices: [u8; 2],
  number: u8,
  step: Step,
) {
  set_time_limit(2m)
  tab = open_kitchen([gravy], [filled(choices, _ => gravy)])
  var model = filled(choices, id => Dish { ..gravy, id })
  before = model.pans()
  picked = before[number % before.size]
  var asked = Map.of(before, it => (it.pan.dish.id, it.slot.size))
  button = "{picked.place.label()} Gravy"
  {
    match step {
      :add => {
        press(tab, ["Add Gravy", button])
        _ = model.add_dish(picked.place, Dish { ..gravy, id: -1 })
      }
      :resize(size) => {
        press(tab, [button, "{size.label} pan"])
        _ = model.resize(picked, size)
        asked[picked.pan.dish.id] = size
      }
      :move(target) => {
        to = before[target % before.size].place
        press(tab, [button, "Move", "{to.label()} Gravy"])
        _ = model.move(picked, to)
      }
      :deepen => press(tab, [button, "6 in deep", "4 in deep"])
    }
  } catch _ {}

  expected =
    model.pans().filter(it => (asked.get(it.pan.dish.id) else it.slot.size) != it.slot.size)
  notice = notices(tab)
  expect notice.split_text(" is now ").list().size == expected.size + 1
  expect expected.all(
    it => notice.contains("({it.place.label()}) is now a {it.slot.size.mark} pan")
  )
}
